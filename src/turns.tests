import io
import tasks
import server/scenarios {
  becomes_true, count_writes_containing, kill, power_loss, send_sigterm, set_disk_fault, start,
  wait,
}
import ./samples { faulty_file, gff, sound_file, two_batch_file }
import ./scenes { add_curator, add_lab, lose_working_copies, with_server }

with scenarios

test "whatever fails, each upload is decided once, and a release is whole or unseen" {
  set_time_limit(5m)
  with_server(() => {
    (cy, key) = (add_curator("cy").client, add_lab("ann").new_key())
    files = [two_batch_file(), faulty_file()]
    replies = simulate(() => {
      sent = tasks.map_index(2, i => key.upload("v{i}", files[i]))
      wait(1s)
      sent
    })

    visible = cy.get("/genes?name=g1").int_at("items.size")
    expect visible <= cy.get("/genes?name=g2").int_at("items.size")

    outcomes = tasks.map_index(2, i => key.submit("v{i}", files[i]))
    expect outcomes.map(it => it.text_at("status")) == ["accepted", "rejected"]
    for i, reply in replies {
      if reply.end is :status(202) { expect reply.text_at("id") == outcomes[i].text_at("id") }
    }

    expect key.upload_count() == 2 and cy.get("/genes?name=g1").int_at("items.size") == 1
    expect cy.get("/releases/{outcomes[0].text_at("id")}/genes").int_at("items.size") == 2
    expect cy.get("/releases/{outcomes[0].text_at("id")}/file").body == files[0]
    expect key.client.get("/uploads/{outcomes[1].text_at("id")}/report").contains("wrong_phase")
  })
}

test "an import that's cut off is hidden, and is finished after a restart" {
  with_server(() => {
    (cy, key) = (add_curator("cy").client, add_lab("ann").new_key())
    sent = key.begin_import()
    for path in ["genes/g1", "gene?id=g1"] {
      expect cy.get("/releases/{sent.text_at("id")}/{path}").status() == 404
    }

    match each(0..3) {
      0 => kill()
      1 => power_loss()
      else => send_sigterm()
    }

    set_disk_fault(:ok)
    start([])
    expect key.outcome_of(sent).int_at("gene_count") == 2
    expect cy.get("/releases/{sent.text_at("id")}/genes").int_at("items.size") == 2
  })
}

test "an upload whose working copy is lost or altered fails, leaves no genes, and can be sent again" {
  with_server(() => {
    key = add_lab("ann").new_key()
    sent = key.begin_import()
    kill()
    set_disk_fault(:ok)
    for name in io.list_names("data/working") {
      if each(true, false) {
        io.remove("data/working/{name}")
      } else {
        io.save("data/working/{name}", sound_file())
      }
    }

    start([])

    wait(30m)

    // `State.rules` refuses this status while any of its genes are left.
    expect key.outcome_of(sent).text_at("status") == "failed"
    expect key.submit("v1", two_batch_file()).text_at("status") == "accepted"
  })
}

// A sound file that takes this many changes to save.
fn file_of_batches(count: Size) -> Text {
  exons = gff(["chr1 . exon 1 9 . + . Parent=T"]).repeat(5_000)
  gene = gff(["chr1 . gene 1 9 . + . ID=G", "chr1 . mRNA 1 9 . + . ID=T;Parent=G"]) + exons
  List.filled_by(count, i => gene.replace("=G", "=g{i}").replace("=T", "=t{i}")).join("")
}

test "a lab's huge release and its backlog take one worker, and don't stall another lab" {
  set_time_limit(2m)
  with_server(() => {
    (ann, bo) = (add_lab("ann").new_key(), add_lab("bo").new_key())
    huge = file_of_batches(40)

    set_disk_fault(:slow(100ms))  // Computing takes no simulated time, but saving 40 batches does.
    backlog = [ann.upload("huge", huge)] + tasks.map_index(4, i => ann.upload("v{i}", sound_file()))
    expect bo.submit("v1", sound_file()).text_at("status") == "accepted"
    for sent in backlog { expect ann.status_of(sent) == "checking" }

    expect backlog.all(sent => ann.outcome_of(sent).text_at("status") == "accepted")
  })
}

test "more labs than workers all get their answers, each in the order that it sent" {
  with_server(() => {
    keys = List.filled_by(6, i => add_lab("lab{i}").new_key())
    set_disk_fault(:slow(10ms))
    _ = tasks.map(keys, key => {
      sent = [key.upload("v1", two_batch_file()), key.upload("v2", sound_file())]
      expect key.outcome_of(sent[1]).text_at("status") == "accepted"
      expect key.status_of(sent[0]) == "accepted"
    })
  })
}

test "when every worker is busy, waiting labs go in turn, before another lab's next upload" {
  set_time_limit(2m)
  with_server(() => {
    cy = add_curator("cy").client
    keys = List.filled_by(6, i => add_lab("lab{i}").new_key())
    set_disk_fault(:slow(100ms))

    // Labs 0 to 3 take the four workers, and lab 0 will be the first to give one back.
    busy = tasks.map_index(
      4,
      i => keys[i].upload("long{i}", file_of_batches(if i == 0 { 16 } else { 32 })),
    )

    // Lab 0's next upload arrives before the waiting labs' do, and lab 5 sends before lab 4.
    next = keys[0].upload("next", sound_file())
    _ = keys[5].upload("waited", sound_file())
    _ = keys[4].upload("waited-less", sound_file())
    for i, sent in busy { expect keys[i].status_of(sent) == "checking" }

    // The other three workers are still busy at the end, so the one took these in this order.
    _ = keys[0].outcome_of(next)
    releases = cy.get("/releases")
    newest_first =
      List.filled_by(releases.int_at("items.size"), i => releases.text_at("items.{i}.name"))
    expect newest_first.reversed() == ["long0", "waited", "waited-less", "next"]
  })
}

test "labs whose checks keep failing hold no worker between tries" {
  with_server(() => {
    keys = List.filled_by(5, i => add_lab("lab{i}").new_key())
    set_disk_fault(:slow(1s))
    stuck = tasks.map_index(4, i => keys[i].upload("v1", two_batch_file()))
    kill()
    set_disk_fault(:ok)
    lose_working_copies()
    start([])

    wait(10s)
    expect keys[4].submit("v1", sound_file()).text_at("status") == "accepted"
    for i, sent in stuck { expect keys[i].status_of(sent) == "checking" }
    for i, sent in stuck {
      expect keys[i].outcome_of(sent).text_at("status") == "failed"
    }
  })
}
