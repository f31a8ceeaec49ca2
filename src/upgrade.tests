// Runs this build on test/old_data, which the last build to refuse other features wrote. Its one
// lab sent these, where R is a release with UTRs, a non-coding gene and appended sequence:
// - r7: example.gff3, which was accepted
// - r8: R, which was rejected
// - faulty: "x\n", which was rejected
// - corrected: R, which was rejected, and then example.gff3, which was accepted
// - waiting: R, which hadn't been checked
import server/scenarios
import ./main
import ./scenes { log_in, Person, Pipeline, TestLab }

with scenarios

const old_data = embed "../test/old_data/"
const example: [u8] = embed "../example.gff3"

const lab = "06647bd3f60a4037de14936d322fd35a"
const r7 = "06647bd3f65091df164584fe95383cea"

fn with_old_data(scene: fn(Pipeline)) {
  paths = old_data.map(((name, _)) => "data/{name}")
  files = List.filled_by(paths.size, i => (paths[i][..], old_data[i].1))
  scenarios.run(
    main.main,
    settings: ["ADMIN_NAME=root", "ADMIN_PASSWORD=root password"],
    files: files,
    () => {
      scene(TestLab { id: lab, staff: Person { id: "", client: log_in("root") } }.new_key())
    },
  )
}

test "a release that an earlier build accepted reads as it did" {
  with_old_data(key => {
    admin = log_in("root")
    expect admin.get("/releases/{r7}").json_at("skipped") == "\{}"
    expect admin.get("/releases/{r7}/genes").json_at("items")
      == `[{"id":"gene1","name":"Adh",`
        + `"location":{"sequence":"2L","start":1000,"end":2000,"strand":"plus"},"transcript_count":1}]`
    expect admin.get("/releases/{r7}/genes/gene1").body
      == `{"id":"gene1","name":"Adh","line":2,`
        + `"location":{"sequence":"2L","start":1000,"end":2000,"strand":"plus"},"transcripts":[`
        + `{"id":"mrna1","line":3,`
        + `"location":{"sequence":"2L","start":1000,"end":2000,"strand":"plus"},"exons":[{"line":4,`
        + `"location":{"sequence":"2L","start":1000,"end":1199,"strand":"plus"}},{"line":5,`
        + `"location":{"sequence":"2L","start":1500,"end":2000,"strand":"plus"}}],"coding":[`
        + `{"line":6,`
        + `"location":{"sequence":"2L","start":1100,"end":1199,"strand":"plus"},"phase":0},`
        + `{"line":7,`
        + `"location":{"sequence":"2L","start":1500,"end":1699,"strand":"plus"},"phase":2}]}]}`

    original = admin.get("/releases/{r7}/file")
    expect original.bytes() == example
    expect original.header("content-disposition").contains(`"r7.gff3"`)

    retry = key.upload("r7", example)
    expect retry.status() == 200 and retry.text_at("id") == r7
    expect retry.json_at("skipped") == "\{}"
  })
}
