import random
import server/scenarios { anonymous, power_loss, start }
import ./model
import ./samples { faulty_file, gff, sound_file, two_batch_file }
import ./scenes { add_curator, add_lab, with_server }

with scenarios

test "a curator reads an accepted release's genes and its original file, after a power loss" {
  with_server(() => {
    cy = add_curator("cy").client
    id = add_lab("ann").new_key().submit("v1", sound_file("g/1")).text_at("id")
    power_loss()
    start([])

    release = cy.get("/releases/{id}")
    expect release.text_at("name") == "v1" and release.text_at("lab_name") == "ann lab"
    expect cy.get("/releases").json_at("items.0") == release.body
    expect cy.get("/releases/{id}/file").body == sound_file("g/1")
    expect cy.get("/releases/{id}/genes").int_at("items.0.transcript_count") == 1
    expect cy.get("/releases/{id}/genes/g2").status() == 404

    gene = cy.get("/releases/{id}/genes/g%2F1")
    expect gene.text_at("name") == "Adh" and gene.int_at("transcripts.0.exons.size") == 1
    expect gene.json_at("transcripts.0.coding")
      == `[{"line":6,"location":{"sequence":"chr1","start":110,"end":114,"strand":"minus"},"phase":0},`
        + `{"line":5,"location":{"sequence":"chr1","start":100,"end":103,"strand":"minus"},"phase":1}]`
  })
}

fn read_gene(curator: scenarios.TestClient, release: Str, id: Str) -> scenarios.Reply {
  curator.get("/releases/{release}/gene?id={id.percent_encode()}")
}

test "a curator can read a gene whose ID is a dot" {
  with_server(() => {
    cy = add_curator("cy").client
    release = add_lab("ann").new_key().submit("v1", sound_file(".")).text_at("id")
    expect cy.get("/releases/{release}/genes").text_at("items.0.id") == "."
    expect read_gene(cy, release, ".").status() == 200
  })
}

test "every gene that's accepted can be found and read, whatever its ID" {
  set_time_limit(2m)
  marks: List<Text> = [".", "/", "\\", "%", ";", "?", "#", "&", "+", " ", "é"]
  pairs = marks.flat_map(first => marks.map(second => first + second))
  ids = marks + pairs + pairs.map(pair => "a/{pair}/b") + marks.map(it => it.repeat(255 / it.size))
  file = ids.map(id => gff(["c . gene 1 9 . + . ID={id.percent_encode()}"])).join("")

  with_server(() => {
    cy = add_curator("cy").client
    release = add_lab("ann").new_key().submit("v1", file).text_at("id")
    expect ids.filter(id => read_gene(cy, release, id).status() != 200) == []
    for id in ids {
      expect read_gene(cy, release, id).text_at("id") == id
      expect cy.get("/genes?name={id.percent_encode()}").text_at("items.0.gene.id") == id
    }
  })
}

test "a release that takes several changes to save is shown just as the model has it" {
  set_time_limit(2m)
  var rng = random.new(1), rows = model.sound_release(edit rng, 30)
  exons = rows.filter(row => row.kind is :exon)
  for i in 0..11_000 { rows.push(exons[i % exons.size]) }
  rng.shuffle(edit rows)
  (file, genes) = (model.file_of(rows), model.genes(rows))

  with_server(() => {
    cy = add_curator("cy").client
    id = add_lab("ann").new_key().submit("v1", file).text_at("id")
    power_loss()
    start([])

    for (gene, whole) in genes {
      expect cy.get("/releases/{id}/genes/{gene.percent_encode()}").body == whole
    }

    var listed = List<Text>(), from = ""
    loop {
      page = cy.get("/releases/{id}/genes?limit=7&from={from}")
      for i in 0..page.int_at("items.size") { listed.push(page.text_at("items.{i}.id")) }
      if page.json_at("next") == "null" { break }
      from = page.text_at("next")
    }

    expect listed == genes.map(((gene, _)) => gene).sorted()
    expect cy.get("/releases/{id}/file").body == file
  })
}

test "a gene is found in every release, by its ID or its name" {
  with_server(() => {
    cy = add_curator("cy").client
    first = add_lab("ann").new_key().submit("v1", sound_file("g1")).text_at("id")
    second = add_lab("bo").new_key().submit("v1", sound_file("g2")).text_at("id")

    by_id = cy.get("/genes?name=g1")
    expect by_id.int_at("items.size") == 1 and by_id.text_at("items.0.release.id") == first
    expect cy.get("/genes?name={each("g", "x".repeat(20_000))}").int_at("items.size") == 0

    page = cy.get("/genes?name=Adh&limit=1")
    last_page = cy.get("/genes?name=Adh&limit=1&from={page.text_at("next")}")
    expect page.text_at("items.0.release.id") == second
    expect last_page.text_at("items.0.gene.id") == "g1" and last_page.json_at("next") == "null"
  })
}

test "a search's pages have each accepted gene once, on both sides of a half-imported release" {
  with_server(() => {
    (cy, key) = (add_curator("cy").client, add_lab("ann").new_key())
    file = ["a", "b.é", "c"].map(id => gff(["chr1 . gene 1 9 . + . ID={id};Name=Adh"])).join("")
    _ = key.submit("old", file)
    _ = add_lab("bo").new_key().import_half(two_batch_file())
    _ = key.submit("new", file)

    limit = each(1..=7)
    var listed = List<Text>(), from = ""
    loop {
      page = cy.get("/genes?name=Adh&limit={limit}&from={from}")
      expect page.int_at("items.size") == min(limit, 6 - listed.size) and listed.size < 6
      for i in 0..page.int_at("items.size") {
        listed.push(
          page.text_at("items.{i}.release.name") + " " + page.text_at("items.{i}.gene.id")
        )
      }

      if page.json_at("next") == "null" { break }
      from = page.text_at("next")
    }

    expect listed == ["new c", "new b.é", "new a", "old c", "old b.é", "old a"]
    for odd in ["x", "x.y", "x.ff", "x.{"61".repeat(10_000)}"] {
      expect cy.get("/genes?name=Adh&from={odd}").int_at("items.size") == 6
    }
  })
}

test "a rejected upload changes no stored annotation" {
  with_server(() => {
    (cy, key) = (add_curator("cy").client, add_lab("ann").new_key())
    first = key.submit("v1", sound_file()).text_at("id")
    paths = ["/releases", "/genes?name=Adh", "/releases/{first}/genes/g1"]
    before = paths.map(path => cy.get(path).body)

    id = key.submit("v2", sound_file("g0").replace("t1", "t0") + faulty_file()).text_at("id")
    expect paths.map(path => cy.get(path).body) == before
    for path in ["", "/file", "/genes", "/genes/g0", "/gene?id=g0"] {
      expect cy.get("/releases/{id}{path}").status() == 404
    }
  })
}

test "only curators browse" {
  with_server(() => {
    lab = add_lab("ann")
    key = lab.new_key()
    release = "/releases/{key.submit("v1", sound_file()).text_at("id")}"
    for path in [
      "/releases",
      "/genes?name=g1",
      release,
      "{release}/file",
      "{release}/genes",
      "{release}/genes/g1",
      "{release}/gene?id=g1",
    ] {
      expect anonymous().get(path).status() == 401 and key.client.get(path).status() == 401
      expect lab.staff.client.get(path).status() == 403
    }
  })
}

test "a curator sees each gene's and transcript's type, in a list, a search and in full" {
  with_server(() => {
    cy = add_curator("cy").client
    file = sound_file().replace("gene", "ncRNA_gene").replace("mRNA", "lnc_RNA")
    id = add_lab("ann").new_key().submit("v1", file).text_at("id")
    expect cy.get("/releases/{id}/genes").text_at("items.0.type") == "ncRNA_gene"
    expect cy.get("/genes?name=Adh").text_at("items.0.gene.type") == "ncRNA_gene"
    for gene in [cy.get("/releases/{id}/genes/g1"), read_gene(cy, id, "g1")] {
      expect gene.text_at("type") == "ncRNA_gene"
        and gene.text_at("transcripts.0.type") == "lnc_RNA"
    }
  })
}

// Returns a file of genes that have these attributes, and no transcripts.
fn file_of_genes(attributes: [Str]) -> Text {
  attributes.map(it => gff(["c1 x gene 1 90 . + . {it}"])).join("")
}

test "a page has 100 genes, unless it's asked for 1 to 1,000" {
  file = List.filled_by(101, i => file_of_genes(["ID=g{i + 1};Name=Adh"])).join("")
  with_server(() => {
    cy = add_curator("cy").client
    id = add_lab("ann").new_key().submit("v1", file).text_at("id")
    routes: List<(Text, Str, Str)> = [
      ("/releases/{id}/genes?", "items.0.id", "g99"),
      ("/genes?name=Adh&", "items.0.gene.id", "g1"),
    ]

    for (route, first_id, left_over) in routes {
      page = cy.get(route)
      expect page.int_at("items.size") == 100

      last_page = cy.get("{route}from={page.text_at("next")}")
      expect last_page.int_at("items.size") == 1 and last_page.text_at(first_id) == left_over
      expect last_page.json_at("next") == "null"
      expect [0, 1_001, 1_000].map(it => cy.get("{route}limit={it}").status()) == [400, 400, 200]
    }
  })
}

test "a search matches a whole ID or name exactly, and gives each gene once" {
  file = file_of_genes(["ID=Adh;Name=Adh", "ID=g2;Name=Adh", "ID=g3;Name=Adh,Adh1"])
  cases: List<(Str, List<Text>)> = [
    ("Adh", ["g2", "Adh"]),
    ("Adh,Adh1", ["g3"]),
    ("Adh1", []),
    ("adh", []),
  ]

  with_server(() => {
    cy = add_curator("cy").client
    _ = add_lab("ann").new_key().submit("v1", file)
    for (name, ids) in cases {
      found = cy.get("/genes?name={name}")
      expect List.filled_by(found.int_at("items.size"), i => found.text_at("items.{i}.gene.id"))
        == ids
    }
  })
}
