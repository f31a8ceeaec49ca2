import server/scenarios
import ./samples { sound_file }
import ./scenes { add_curator, add_lab, Pipeline, with_server }

with scenarios

test "only a pipeline uploads, and only its lab sees what it sent" {
  with_server(() => {
    (lab, other) = (add_lab("ann"), add_lab("bo"))
    key = lab.new_key()
    expect Pipeline { ..key, client: lab.staff.client }.upload("v1", sound_file()).status() == 401

    id = key.upload("v1", sound_file()).text_at("id")
    for client in [key.client, lab.staff.client] {
      expect client.get("/uploads/{id}").text_at("release") == "v1"
      expect client.get("/labs/{lab.id}/uploads").text_at("items.0.id") == id
    }

    for client in [other.new_key().client, other.staff.client, add_curator("cy").client] {
      expect client.get("/uploads/{id}").status() == 404
      expect client.get("/labs/{lab.id}/uploads").status() == 404
    }
  })
}
