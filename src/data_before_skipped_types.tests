// Runs this build on test/data_before_skipped_types, which the last build to refuse other features
// wrote. Its one lab sent these, where R is `pipeline_file()`:
// - r7: example.gff3, which was accepted
// - r8: R, which was rejected
// - faulty: "x\n", which was rejected
// - corrected: R, which was rejected, and then example.gff3, which was accepted
// - waiting: R, which hadn't been checked
import tasks
import server/scenarios { power_loss, start }
import ./samples { example_file, pipeline_file }
import ./scenes { finds_upload, is_conflict, is_retry_of, log_in, Pipeline, rename, with_data }

with scenarios

const old_data = embed "../test/data_before_skipped_types/"

const lab = "06647bd3f60a4037de14936d322fd35a"
const r7 = "06647bd3f65091df164584fe95383cea"
const r8 = "06647bd3f673b8b6005428f448547769"
const waiting = "06647bd3fe8a085dfdcae920ded29781"

fn with_old_data(scene: fn(Pipeline)) { with_data(old_data, lab, it => scene(it.new_key())) }

test "a release that an earlier build accepted reads as it did" {
  with_old_data(key => {
    admin = log_in("root")
    expect admin.get("/releases/{r7}").json_at("skipped") == "\{}"
    expect admin.get("/releases/{r7}/genes").json_at("items")
      == `[{"id":"gene1","name":"Adh",`
        + `"location":{"sequence":"2L","start":1000,"end":2000,"strand":"plus"},"transcript_count":1}]`
    expect admin.get("/releases/{r7}/genes/gene1").body
      == `{"id":"gene1","name":"Adh","line":2,`
        + `"location":{"sequence":"2L","start":1000,"end":2000,"strand":"plus"},"transcripts":[`
        + `{"id":"mrna1","line":3,`
        + `"location":{"sequence":"2L","start":1000,"end":2000,"strand":"plus"},"exons":[{"line":4,`
        + `"location":{"sequence":"2L","start":1000,"end":1199,"strand":"plus"}},{"line":5,`
        + `"location":{"sequence":"2L","start":1500,"end":2000,"strand":"plus"}}],"coding":[`
        + `{"line":6,`
        + `"location":{"sequence":"2L","start":1100,"end":1199,"strand":"plus"},"phase":0},`
        + `{"line":7,`
        + `"location":{"sequence":"2L","start":1500,"end":1699,"strand":"plus"},"phase":2}]}]}`

    original = admin.get("/releases/{r7}/file")
    expect original.bytes() == example_file
    expect original.header("content-disposition").contains(`"r7.gff3"`)

    retry = key.upload("r7", example_file)
    expect finds_upload(retry, r7)
    expect retry.json_at("skipped") == "\{}"
  })
}

test "a release that an earlier build accepted can be renamed, and still answers its retry" {
  with_old_data(key => {
    before = key.client.get("/uploads/{r7}").body
    renamed = rename(log_in("root"), r7, "r8")
    expect renamed.status() == 200 and renamed.body == before.replace(`"r7"`, `"r8"`)

    power_loss()
    start([])
    retry = key.upload("r7", example_file)
    expect is_retry_of(retry, renamed)
    expect is_conflict(key.upload("r8", pipeline_file()), "release_taken")
  })
}

test "a file that an earlier build rejected gets the new rules, and its old report stays" {
  with_old_data(key => {
    paths = ["/uploads/{r8}", "/uploads/{r8}/report"]
    before = paths.map(path => key.client.get(path))
    expect before[0].text_at("status") == "rejected" and before[1].body.lines().size == 10
    expect before[1].contains(
      "2\tunknown_type\tThe type must be gene, mRNA, transcript, exon or CDS."
    )

    sent = key.upload("r8", pipeline_file())
    expect sent.status() == 202 and sent.text_at("id") != r8
    expect sent.text_at("sha256") == before[0].text_at("sha256")
    expect key.outcome_of(sent).text_at("status") == "accepted"

    power_loss()
    start([])
    retry = key.upload("r8", pipeline_file())
    expect finds_upload(retry, sent.text_at("id"))
    expect paths.map(path => key.client.get(path).body) == before.map(reply => reply.body)
  })
}

test "a file that the new rules reject too gets no third check" {
  with_old_data(key => {
    sent = key.upload("faulty", "x\n")
    expect sent.status() == 202 and key.outcome_of(sent).text_at("status") == "rejected"
    retry = key.upload("faulty", "x\n")
    expect finds_upload(retry, sent.text_at("id"))
  })
}

test "a file that an earlier build rejected can't take the name of its correction" {
  with_old_data(key => {
    expect is_conflict(key.upload("corrected", pipeline_file()), "release_taken")
  })
}

test "an upload that was waiting at the upgrade gets the new rules" {
  with_old_data(key => {
    retry = key.upload("waiting", pipeline_file())
    expect finds_upload(retry, waiting)
    expect key.outcome_of(retry).int_at("skipped.chromosome") == 1
  })
}

test "of requests that race to send a rejected file again, one is saved" {
  with_old_data(key => {
    replies = simulate(only: [], () => tasks.map_index(3, _ => key.upload("r8", pipeline_file())))
    expect replies.map(reply => reply.status()).sorted() == [200, 200, 202]
    expect replies.all(reply => reply.text_at("id") == replies[0].text_at("id"))
  })
}
