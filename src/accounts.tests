import server/scenarios
import ./scenes { add_lab, with_server }

with scenarios

test "logging out ends that session, but not another, or a key that it made" {
  with_server(() => {
    lab = add_lab("ann")
    (first, second, key) = (lab.staff.client, scenes.log_in("ann"), lab.new_key())
    expect first.post("/logout", "").status() == 204
    expect first.get("/labs").status() == 401
    for client in [second, key.client] { expect client.get("/labs").status() == 200 }
  })
}
