import server/scenarios { day, kill, read_file, start, wait, write_file }
import ./scenes { add_lab, adh_file, with_server }

with scenarios

test "files that the service didn't make stay in its working folder" {
  names = ["r6.2.gff3", "0123456789abcdef0123456789abcdef", "notes/todo.txt"]
  with_server(() => {
    kill()
    for name in names { write_file("data/working/{name}", name) }
    start([])
    expect add_lab("ann").new_key().submit("v1", adh_file()).text_at("status") == "accepted"

    kill()
    start([])
    wait(day)
    for name in names { expect read_file("data/working/{name}") == name }
  })
}
