// Runs this build on test/data_before_text_retries, which the last build to know a retry by its
// bytes wrote. Its admin replaced its one lab's first key, and the lab had these accepted, where A
// is `three_line_file()`:
// - r5: A without its last line feed
// - r6: A with gene_name=TP53 in place of its Name
// - nightly: A packed, which was renamed r7, sent again as r7, and renamed r8
import gzip
import server/scenarios { wait }
import ./samples { three_line_file }
import ./scenes { finds_upload, is_conflict, TestLab, with_data }

with scenarios

const old_data = embed "../test/data_before_text_retries/"

const lab_id = "06648020213a8095f892999aeaa9b821"
const r5 = "0664802021fdd11a0ab053ed56b5bcdf"
const r6 = "06648020226f18c80454331ef4e8e7da"
const nightly = "06648020230b5860162573ce0e2f43a7"

fn with_old_data(scene: fn(TestLab)) { with_data(old_data, lab_id, scene) }

test "releases with no last line feed or only a gene_name read as they did, and answer retries" {
  with_old_data(lab => {
    (admin, key) = (lab.staff.client, lab.new_key())
    releases: List<(Str, Str, Text, Str)> = [
      (r5, "r5", three_line_file().trim_suffix("\n"), `"name":"Adh",`),
      (r6, "r6", three_line_file().replace("Name=Adh", "gene_name=TP53"), ""),
    ]

    for (id, name, file, gene_name) in releases {
      retry = key.upload(name, file)
      expect finds_upload(retry, id)
      expect retry.text_at("status") == "accepted"
      expect admin.get("/releases/{id}/file").body == file
      expect admin.get("/releases/{id}/genes").json_at("items")
        == `[{"id":"g1","type":"gene",`
          + gene_name
          + `"location":{"sequence":"c1","start":1,"end":90,"strand":"plus"},"transcript_count":1}]`
    }

    expect admin.get("/genes?name=TP53").int_at("items.size") == 0
  })
}

test "an earlier packed release answers its bytes under each name that they were sent as" {
  with_old_data(lab => {
    (file, key) = (lab.staff.client.get("/releases/{nightly}/file").bytes(), lab.new_key())
    for name in ["nightly", "r7", "r8"] {
      retry = key.upload(name, file)
      expect finds_upload(retry, nightly)
    }
  })
}

test "an earlier release goes by its bytes alone, even once a later one has its text" {
  with_old_data(lab => {
    (file, key) = (lab.staff.client.get("/releases/{nightly}/file").bytes(), lab.new_key())
    for other in [three_line_file().into_bytes(), gzip.compress(file)] {
      expect is_conflict(key.upload("r8", other), "release_taken")
    }

    for name in ["nightly", "r7"] {
      expect key.upload(name, gzip.compress(file)).status() == 202
      wait(1m)
      expect key.submit(name, three_line_file()).text_at("id") != nightly
      expect finds_upload(key.upload(name, file), nightly)
    }
  })
}
