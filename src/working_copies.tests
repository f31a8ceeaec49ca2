import io
import server/scenarios {
  day, kill, power_loss, read_file, set_disk_fault, start, wait, write_file,
}
import ./samples { faulty_file, sound_file, two_batch_file }
import ./scenes { add_lab, is_conflict, lose_working_copies, Pipeline, with_server }

with scenarios

test "no working copy outlives its check, or a refusal" {
  with_server(() => {
    key = add_lab("ann").new_key()
    _ = key.submit("v1", sound_file())
    _ = key.submit("v2", faulty_file())
    expect key.upload("v1", sound_file()).status() == 200
    expect is_conflict(key.upload("v1", sound_file("g2")), "release_taken")
    wait(1s)
    expect io.list_names("data/working").is_empty()
  })
}

test "an upload that a disk error refused leaves no working copy" {
  with_server(() => {
    key = add_lab("ann").new_key()
    set_disk_fault(:error_after(each(1..4)))
    expect key.upload("v1", sound_file()).status() >= 500
    set_disk_fault(:ok)
    wait(day)
    expect key.upload_count() == 0 and io.list_names("data/working") == []
  })
}

test "whatever fails, no working copy is left a day later" {
  set_time_limit(5m)
  with_server(() => {
    key = add_lab("ann").new_key()
    _ = simulate(() => [key.upload("v1", sound_file()), key.upload("v1", sound_file())])
    wait(day)
    expect io.list_names("data/working") == []
  })
}

test "a sweep spares a file that takes nearly four hours to arrive" {
  set_time_limit(2m)
  with_server(() => {
    key = add_lab("ann").new_key()
    comments = List.filled(281, "# more to come\n")
    file = comments.join("") + sound_file()
    (head, ending) = key.raw_request("v1", file.size)

    wait(each(1m, 3h))
    _ = scenarios.write("slow", head, 0s)
    for piece in comments + [sound_file() + ending] {
      wait(50s)
      _ = scenarios.write("slow", piece, 0s)
    }

    wait(1m)
    retry = key.upload("v1", file)
    expect retry.status() == 200 and retry.text_at("status") == "accepted"
  })
}

test "a sweep spares the file of an upload that waits all day" {
  set_time_limit(2m)
  with_server(() => {
    key = add_lab("ann").new_key()
    _ = key.import_half(two_batch_file())
    for i in 0..150 {  // Each of these holds up the lab for some minutes.
      _ = key.upload("lost{i}", sound_file())
      lose_working_copies()
    }

    last = key.upload("last", sound_file())
    wait(9h, jumps: 1_000)
    expect key.status_of(last) == "checking"
    wait(day, jumps: 3_000)
    expect key.outcome_of(last).text_at("status") == "accepted"
  })
}

test "files that the service didn't make stay in its working folder" {
  names = ["r6.2.gff3", "0123456789abcdef0123456789abcdef", "notes/todo.txt"]
  with_server(() => {
    kill()
    for name in names { write_file("data/working/{name}", name) }
    start([])
    expect add_lab("ann").new_key().submit("v1", sound_file()).text_at("status") == "accepted"

    kill()
    start([])
    wait(day)
    for name in names { expect read_file("data/working/{name}") == name }
  })
}

type Step = send | send_half | add_files | kill | lose_power | wait_for_sweep
type Steps = List<Step> where it.size <= 12

// Begins an upload that never ends.
fn send_half(key: Pipeline, connection: Str) {
  (head, _) = key.raw_request("half", file_size: 9_999)
  _ = scenarios.write(connection, head + sound_file(), 0s)
  wait(1s)
}

// Names as like this one as can be, whatever the service calls its own files.
fn look_alikes(name: Str) -> List<Text> {
  ["{name}.bak", "{name.first_bytes(name.size - 4)}0000", "0000{name.last_bytes(name.size - 4)}"]
}

fn expect_only_others_files_stay(steps: [Step]) {
  with_server(() => {
    key = add_lab("ann").new_key()
    var others = Set<Text>()
    for at, step in steps {
      match step {
        :send => expect key.upload("v{at / 2}", sound_file()).status() is 200 | 202
        :send_half => send_half(key, "half {at}")
        :add_files => {
          own = io.list_names("data/working").filter(name => not others.has(name))
          for name in own.flat_map(it => look_alikes(it)) + ["file{at}.gff3"] {
            write_file("data/working/{name}", name)
            others.add(name)
          }
        }
        :kill | :lose_power => {
          if step is :kill { kill() } else { power_loss() }
          start([])
        }
        :wait_for_sweep => wait(9h)
      }
    }

    wait(day)
    expect Set.of(io.list_names("data/working")) == others
    for name in others { expect read_file("data/working/{name}") == name }
  })
}

test "whatever happens, all of the service's own files go, and no others" (steps: Steps) {
  set_time_limit(2m)
  expect_only_others_files_stay(steps)
}

test "a half-sent file goes, but not those that are named like it" {
  expect_only_others_files_stay([:send_half, :add_files, each(:kill, :lose_power, :wait_for_sweep)])
}

test "a copy that a crash left goes at the next start, and its name is then forgotten" {
  with_server(() => {
    send_half(add_lab("ann").new_key(), "half")
    kill()
    [name] = io.list_names("data/working") else panic("it isn't one file")
    start([])
    expect io.list_names("data/working").is_empty()

    kill()
    write_file("data/working/{name}", "another's")
    start([])
    expect io.list_names("data/working") == [name]
  })
}
