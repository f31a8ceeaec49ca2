// Decides whether a file that has arrived becomes an upload. state_retries.stet says what a retry
// is.
import server/attachments { File }
import server/saved_state { Tx }
import ./state { Fingerprint, ReleaseName, State, Upload }

const max_bytes_per_lab = 1 << 40

// A file that has come whole, and what its lab sent it as.
pub data Arrival {
  lab: Text,
  release: ReleaseName,
  working_copy: Text,
  file: File,
  fingerprint: Fingerprint,
} where fingerprint.sha256 == file.sha256

// The first that applies is taken. Each id is an upload's. `own_file` means that the release that
// has this name was renamed to it, and that this is its file.
pub type Decision = retry(Text) | own_file(Text) | name_taken | no_room | new_upload(Text)

// Saves a new upload, or an alias for a release's own file. The other decisions change nothing.
pub fn decide(
  edit state: State,
  edit tx: Tx,
  arrival: Arrival,
  quota: Int = max_bytes_per_lab,
) -> Decision {
  spec sent = arrival.fingerprint
  spec is_retry = (old state).is_alias(arrival.lab, arrival.release, sent) or any id: Text {
    (old state).uploads.row(id) is some(earlier)
      and earlier.is_repeated_by(arrival.lab, arrival.release, sent)
  }

  spec is_own_file = any id: Text {
    (old state).uploads.row(id) is some(holder)
      and holder.holds_name(arrival.lab, arrival.release)
      and holder.is_file(sent)
  }

  spec is_taken = any id: Text {
    (old state).uploads.row(id) is some(earlier)
      and earlier.holds_name(arrival.lab, arrival.release)
  }

  // A retry is never refused, and saves nothing.
  claim if is_retry { result is :retry(_) and identical(state, old state) }

  // Nor is a renamed release's own file refused or taken in, and from then on it's a retry.
  claim if is_own_file and not is_retry {
    result is :own_file(_)
      and identical(state.uploads, (old state).uploads)
      and state.aliases_by_bytes.row((arrival.lab, arrival.release, sent.sha256)) is not none
  }

  // So is its text, however that's packed.
  claim if not is_retry and sent.text_sha256 is some(hash) {
    every id: Text {
      if (old state).uploads.row(id) is some(holder)
          and holder.holds_name(arrival.lab, arrival.release)
          and holder.text_sha256 == hash {
        state.aliases_by_text.row((arrival.lab, arrival.release, hash)) is not none
      }
    }
  }

  // Any other file is taken in, unless its name is taken or its lab has no room.
  claim if not is_retry and not is_own_file {
    if is_taken {
      result is :name_taken
    } else if arrival.file.blob.size + (old tx).files.bytes_used_by(arrival.lab) > quota {
      result is :no_room
    } else {
      result is :new_upload(_)
    }
  }

  claim if result is :name_taken | :no_room { identical(state, old state) }
  claim if result is :new_upload(id) {
    (old state).uploads.row(id) is none
      and state.uploads.row(id) is some(saved)
      and saved.lab == arrival.lab
      and saved.release == arrival.release
      and saved.sent_as() == arrival.release
      and saved.fingerprint() == sent
      and saved.status == :checking(arrival.file)
  }

  Arrival { lab, release, file, fingerprint, .. } = arrival
  if state.retried_upload(lab, release, fingerprint) is some(id) { return :retry(id) }

  if state.uploads.find(it => it.release, (lab, release)) is some((id, holder)) {
    if not holder.fingerprint().matches(fingerprint) { return :name_taken }

    // A release that's known only by its bytes stays so.
    known_by = Fingerprint { ..fingerprint, text_sha256: holder.text_sha256 }
    state.add_alias(lab, release, known_by, id)
    return :own_file(id)
  }

  if file.blob.size > quota - tx.files.bytes_used_by(lab) { return :no_room }

  id = tx.new_id()
  state.uploads.insert(id, arrival.as_upload(tx.now))
  :new_upload(id)
}

fn Arrival.as_upload(self, received_at: Moment) -> Upload {
  Upload {
    lab: @lab,
    release: @release,
    sha256: @fingerprint.sha256,
    text_sha256: @fingerprint.text_sha256,
    size: @file.blob.size,
    received_at,
    working_copy: @working_copy,
    status: :checking(@file),
  }
}
