// Helpers for the tests that run the real server on a simulated network, disk and clock.
import io
import json
import multipart
import server/scenarios {
  Reply, TestClient, anonymous, as_user, becomes_true, count_writes_containing, kill,
  set_disk_fault, start,
}
import ./main
import ./samples { two_batch_file }

pub fn with_server(scene: fn()) {
  scenarios.run(main.main, settings: ["ADMIN_NAME=admin", "ADMIN_PASSWORD=admin password"], scene)
}

// Starts the server on these files, which an earlier build saved. An admin stands in for the lab's
// staff.
pub fn with_data(saved: [(Str, [u8])], lab_id: Str, scene: fn(TestLab)) {
  paths = saved.map(((name, _)) => "data/{name}")
  files = List.filled_by(paths.size, i => (paths[i][..], saved[i].1))
  scenarios.run(
    main.main,
    settings: ["ADMIN_NAME=root", "ADMIN_PASSWORD=root password"],
    files: files,
    () => scene(TestLab { id: lab_id, staff: Person { id: "", client: log_in("root") } }),
  )
}

pub data Person { id: Text, client: TestClient }

pub fn sign_up(name: Str) -> Person {
  joined = anonymous().post("/join", "name={name}&password={name}+password", :form)
  Person { id: joined.text_at("id"), client: as_user(name).with_login(joined) }
}

pub fn log_in(name: Str) -> TestClient {
  as_user(name)
    .with_login(anonymous().post("/login", "name={name}&password={name}+password", :form))
}

pub data TestLab { id: Text, staff: Person }

// Adds a lab with one member of staff, who is also called `name`.
pub fn add_lab(name: Str) -> TestLab {
  (admin, staff) = (log_in("admin"), sign_up(name))
  id = admin.post("/labs", "\{\"name\":\"{name} lab\"}").text_at("id")
  expect admin.put("/labs/{id}/staff/{staff.id}", "").status() == 204
  TestLab { id, staff }
}

pub fn add_curator(name: Str) -> Person {
  curator = sign_up(name)
  expect log_in("admin").put("/curators/{curator.id}", "").status() == 204
  curator
}

pub fn ask_for_key(client: TestClient, lab: Str, replaces: Str? = none) -> Reply {
  var body =
    json.object().put("label", "{client.name}'s key").put("password", "{client.name} password")
  if replaces is some(old_key) { body = body.put("replaces", old_key) }
  client.post("/labs/{lab}/keys", body.finish())
}

pub data Pipeline { key_id: Text, secret: Text, client: TestClient }

pub fn TestLab.new_key(self, replaces: Str? = none) -> Pipeline {
  made = ask_for_key(@staff.client, @id, replaces)
  secret = made.text_at("key")
  client = as_user("{@staff.client.name} pipeline").with_header("authorization", "Bearer {secret}")
  Pipeline { key_id: made.text_at("id"), secret, client }
}

pub fn Pipeline.send_form(self, release: Str, parts: [multipart.Part]) -> Reply {
  form = multipart.encode(parts) catch e { panic("the test made a bad form: {e}") }
  @client.with_header("content-type", form.content_type)
    .call_with_bytes("POST", "/uploads?release={release}", form.body)
}

pub fn Pipeline.upload(self, release: Str, file: [u8]) -> Reply {
  @send_form(release, [:file("file", "genes.gff3", "text/plain", file)])
}

// Returns the bytes that come before and after a file of this size in an upload's request, for a
// test that writes to the connection itself.
pub fn Pipeline.raw_request(self, release: Str, file_size: Int) -> (Text, Text) {
  form_start = "--edge\r\ncontent-disposition: form-data; name=\"file\"; filename=\"a\"\r\n\r\n"
  form_end = "\r\n--edge--\r\n"
  head = "POST /uploads?release={release} HTTP/1.1\r\nhost: 127.0.0.1\r\n"
    + "authorization: Bearer {@secret}\r\n"
    + "content-length: {form_start.size + file_size + form_end.size}\r\n"
    + "content-type: multipart/form-data; boundary=edge\r\n\r\n"
  (head + form_start, form_end)
}

pub fn Pipeline.status_of(self, sent: Reply) -> Text {
  @client.get("/uploads/{sent.text_at("id")}").text_at("status")
}

// Waits for the upload's check to end, and returns what its lab is then told.
pub fn Pipeline.outcome_of(self, sent: Reply) -> Reply {
  expect becomes_true(1h, () => @status_of(sent) != "checking")
  @client.get("/uploads/{sent.text_at("id")}")
}

pub fn Pipeline.submit(self, release: Str, file: [u8]) -> Reply {
  @outcome_of(@upload(release, file))
}

// Returns each row's line and rule, or no rows if the upload was accepted.
pub fn report_of(key: Pipeline, sent: Reply) -> List<Text> {
  if key.outcome_of(sent).text_at("status") == "accepted" { return [] }

  rows = key.client.get("/uploads/{sent.text_at("id")}/report").body
    .lines()[1..]
    .map(row => row.split('\t').list())
  rows.map(row => "{row[0]} {row[1]}")
}

// Sends the file to a new server.
pub fn expect_report(file: [u8], expected: [Text]) {
  with_server(() => {
    key = add_lab("ann").new_key()
    expect report_of(key, key.upload("v1", file)) == expected
  })
}

// Expects all of `pipeline_file()` to have been accepted.
pub fn expect_pipeline_release(curator: TestClient, outcome: Reply) {
  id = outcome.text_at("id")
  for shown in [outcome, curator.get("/releases/{id}")] {
    expect shown.int_at("gene_count") == 2
    expect shown.json_at("skipped") == `{"chromosome":1,"five_prime_UTR":1,"start_codon":1}`
  }

  expect curator.get("/releases/{id}/genes").text_at("items.1.type") == "ncRNA_gene"
  expect curator.get("/genes?name=g2").text_at("items.0.gene.type") == "ncRNA_gene"
  expect curator.get("/releases/{id}/genes/g1").int_at("transcripts.0.coding.size") == 2

  gene = curator.get("/releases/{id}/genes/g2")
  expect gene.text_at("type") == "ncRNA_gene" and gene.text_at("transcripts.0.type") == "lnc_RNA"
  expect gene.int_at("transcripts.0.exons.size") == 1
  expect gene.int_at("transcripts.0.coding.size") == 0
}

pub fn rename(client: TestClient, upload: Str, release: Str) -> Reply {
  client.patch("/uploads/{upload}", json.object().put("release", release).finish())
}

pub fn is_conflict(reply: Reply, code: Str) -> Bool {
  reply.status() == 409 and reply.text_at("error") == code
}

// Whether a file that was sent got this upload, and didn't become a new one.
pub fn finds_upload(reply: Reply, id: Str) -> Bool {
  reply.status() == 200 and reply.text_at("id") == id
}

// The same, where an earlier reply shows the upload just as it should be now.
pub fn is_retry_of(reply: Reply, earlier: Reply) -> Bool {
  finds_upload(reply, earlier.text_at("id")) and reply.body == earlier.body
}

// Counts all that the pipeline's lab has sent.
pub fn Pipeline.upload_count(self) -> Int {
  lab = @client.get("/labs").text_at("items.0.id")
  @client.get("/labs/{lab}/uploads").int_at("items.size")
}

// Returns once the first of the file's two genes is saved. The slow disk holds up the second.
pub fn Pipeline.begin_import(self, file: Str = two_batch_file()) -> Reply {
  rows_before = gene_rows_written()
  set_disk_fault(:slow(1s))
  sent = @upload("v1", file)
  expect becomes_true(1m, () => gene_rows_written() > rows_before)
  expect @status_of(sent) == "checking"
  sent
}

// A gene's row has its name without the tag that the file has.
fn gene_rows_written() -> Int {
  count_writes_containing("Adh") - count_writes_containing("Name=Adh")
}

// Each waiting upload's check then fails for some minutes, until it's given up.
pub fn lose_working_copies() {
  for name in io.list_names("data/working") { io.remove("data/working/{name}") }
}

// Saves the first of the file's genes, and leaves it so for some minutes.
pub fn Pipeline.import_half(self, file: Str) -> Reply {
  sent = @begin_import(file)
  kill()
  set_disk_fault(:ok)
  lose_working_copies()
  start([])
  sent
}
