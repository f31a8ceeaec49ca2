import server/scenarios { anonymous, wait }
import ./samples { three_line_file }
import ./scenes { add_curator, add_lab, log_in, sign_up, with_server }

with scenarios

test "only an admin adds a lab" {
  with_server(() => {
    lab = `{"name":"Sanger"}`
    expect anonymous().post("/labs", lab).status() == 401
    expect sign_up("ann").client.post("/labs", lab).status() == 403
    expect log_in("admin").post("/labs", lab).text_at("name") == "Sanger"
    expect log_in("admin").post("/labs", `{"name":" "}`).status() == 400
  })
}

test "staff see their own lab until they're removed from it" {
  with_server(() => {
    (lab, other) = (add_lab("ann"), add_lab("bo"))
    ann = lab.staff.client
    expect ann.get("/labs").json_at("items") == "[\{\"id\":\"{lab.id}\",\"name\":\"ann lab\"}]"
    expect ann.get("/labs/{lab.id}/staff").text_at("items.0.name") == "ann"
    expect ann.get("/labs/{other.id}/staff").status() == 404
    expect ann.put("/labs/{other.id}/staff/{lab.staff.id}", "").status() == 403

    expect log_in("admin").delete("/labs/{lab.id}/staff/{lab.staff.id}").status() == 204
    expect ann.get("/labs").int_at("items.size") == 0
    expect ann.get("/labs/{lab.id}/staff").status() == 404
  })
}

test "a post needs a lab and a member, and ends with their account" {
  with_server(() => {
    (lab, admin) = (add_lab("ann"), log_in("admin"))
    expect admin.put("/labs/{lab.id}/staff/nobody", "").status() == 404
    expect admin.put("/labs/nowhere/staff/{lab.staff.id}", "").status() == 404

    expect lab.staff.client.delete("/me").status() == 204
    wait(1m)
    expect admin.delete("/labs/{lab.id}/staff/{lab.staff.id}").status() == 404
  })
}

test "a curator sees every lab until they're dismissed, but manages none" {
  with_server(() => {
    (lab, cy) = (add_lab("ann"), add_curator("cy"))
    expect cy.client.get("/labs").int_at("items.size") == 1
    expect cy.client.get("/labs/{lab.id}/staff").status() == 404
    for client in [cy.client, lab.staff.client] {
      expect client.put("/curators/{lab.staff.id}", "").status() == 403
    }

    expect log_in("admin").delete("/curators/{cy.id}").status() == 204
    expect cy.client.get("/labs").int_at("items.size") == 0
  })
}

test "a member of two labs can be added again, and leaves one without leaving the other" {
  with_server(() => {
    (admin, fly, worm) = (log_in("admin"), add_lab("fly"), add_lab("worm"))
    (member, id) = (fly.staff.client, fly.staff.id)
    expect admin.put("/labs/{worm.id}/staff/{id}", "").status() == 204
    accepted = [fly, worm].map(lab => lab.new_key().submit("r6", three_line_file()))
    uploads = accepted.map(it => "/uploads/{it.text_at("id")}")
    for path in uploads { expect member.get(path).text_at("status") == "accepted" }

    staff = admin.get("/labs/{fly.id}/staff")
    wait(1m)
    expect admin.put("/labs/{fly.id}/staff/{id}", "").status() == 204
    expect staff.contains("since") and admin.get("/labs/{fly.id}/staff").body == staff.body

    expect admin.delete("/labs/{worm.id}/staff/{id}").status() == 204
    expect uploads.map(path => member.get(path).status()) == [200, 404]
    labs = member.get("/labs")
    expect labs.int_at("items.size") == 1 and labs.text_at("items.0.id") == fly.id
  })
}
