import server/scenarios { anonymous, kill, start }
import ./scenes { log_in, sign_up, with_server }

with scenarios

test "only an admin adds a lab" {
  with_server(() => {
    lab = `{"name":"Sanger"}`
    expect anonymous().post("/labs", lab).status() == 401
    expect sign_up("ann").post("/labs", lab).status() == 403
    expect log_in("admin").post("/labs", lab).text_at("name") == "Sanger"
    expect log_in("admin").post("/labs", `{"name":" "}`).status() == 400
  })
}
