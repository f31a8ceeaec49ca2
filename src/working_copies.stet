// A copy of each waiting upload's file, for its check to read. server/attachments keeps the
// original, but can only send it to a client.
//
// The folder may hold other people's files, and other services' copies. So each copy's name is in
// the store for as long as its file may exist, and nothing is removed for being in the folder.
import codec
import error
import io
import sha256
import tasks
import server/rules
import ./pausing { pause }
import ./state { database }

// The longest that a request may take to send a file and have it recorded.
pub const max_arrival_time = 4h

fn folder() -> Path { "{database.upload_folder().path}/working" }
fn path_of(name: Str) -> Path { "{folder()}/{name}" }

// Call this before serving. It removes the copies that a crash left without a waiting upload.
pub fn prepare() {
  io.make_folders(folder())
  for name in unclaimed() { remove(name) }
}

// Removes the copies that a failure leaves while the server runs. A copy that's still arriving is
// unclaimed too, so one goes only if it has stayed so for longer than that can take.
pub fn sweep() {
  loop {
    suspects = unclaimed()
    if tasks.sleep(max_arrival_time + 10m) is not :woke { return }

    for name in suspects.intersection(unclaimed()) { remove(name) }
  }
}

// The copies that no waiting upload has.
fn unclaimed() -> Set<Text> {
  state = database.state()
  names = Set.of(state.working_copies.all().keys())
  waiting = state.uploads.all_by(it => it.waiting_by_lab).values()
  names.difference(Set.of(waiting.map(upload => upload.working_copy)))
}

// Returns the copy's name once all of it is safely on disk. If `source` fails, none is made.
pub fn save(max_bytes: Int, source: fn() -> List<u8>? fails error.Error) -> Text {
  name = codec.hex(Random.bytes(16))
  database.change(rules.no_caller(), (state, tx) => {
    tx.allow_when_full()  // A retry is answered even then.
    state.working_copies.insert(name, ())
  })

  write(path_of(name), max_bytes, source) catch e {
    as_cleanup(() => remove(name))
    fail e
  }

  name
}

// This writes in place, since a crash in `io.save_with` would leave a file of an unknown name.
fn write(path: Path, max_bytes: Int, source: fn() -> List<u8>? fails error.Error) {
  var room = max_bytes
  {
    io.stage_with(path, at: path, add => {
      while source() is some(chunk) {
        if chunk.size > room { fail error.new(413, "the file is too large") }
        room -= chunk.size
        add(chunk)
      }
    })

    io.sync_parent(path)
  } catch io.Error(e) {
    fail e.no_effect_error()
  }
}

// A copy that stays behind is left to `sweep`.
pub fn remove(name: Str) {
  {
    io.remove(path_of(name))
    database.change(rules.no_caller(), (state, tx) => {
      tx.allow_when_full()
      state.working_copies.remove(name)
    })
  } catch e {
    Log.line("couldn't remove a working copy: {e}")
  }
}

pub fn open(name: Str) -> Reader {
  Reader { file: io.reader(path_of(name)) catch e { fail e.no_effect_error() } }
}

pub type Reader { file: io.Reader }

pub fn Reader.next(edit self) -> List<u8>? {
  pause()
  @file.next() catch e { fail e.no_effect_error() }
}

// Returns the next `count` bytes, or as many as are left. It uses none of them up.
pub fn Reader.peek(edit self, count: Size) -> List<u8> {
  _ = @file.fill(count) catch e { fail e.no_effect_error() }
  copy @file.buffered().first_items(count)
}

pub fn sha256_of(name: Str) -> Text {
  var reader = open(name), hash = sha256.Sha256.new()
  while reader.next() is some(chunk) { hash.add(chunk) }
  codec.hex(hash.digest())
}
