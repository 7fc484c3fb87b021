// Closing a round, and telling the laboratories that it skipped.
import server/scenarios { becomes_true, kill, set_disk_fault, start, wait }
import /src/main { with_server }
import ./helpers {
  admit, agreement_between, chromosomes, close_round, dismiss, empty_list, entry, expect_refusal,
  gene, genes, list_of, member, membership_path, next_round, open_consortium, overlap_count,
  overlaps, post_chromosomes, post_genes, put_round, rht, round, seal, stand, stretch, through,
  try_seal,
}

with scenarios

// ## Closing

test "closing tells each laboratory of its own overlaps, and not before" {
  with_server(() => {
    curator = open_consortium()
    (ann, bo, cy) = (member(curator, "ann"), member(curator, "bo"), member(curator, "cy"))
    seal(ann, [gene("wheat", "Vrn-A1"), gene("wheat", "Rht1"), stretch(1, 100)])
    seal(bo, [gene("rice", "SLR1")])
    seal(cy, [stretch(101, 200), stretch(1, 100, "4D"), stretch(1, 100, "4B", "S")])
    expect ann.get(overlaps).text_at("error") == "not_closed"

    close_round()
    found = ann.get(overlaps)
    expect found.int_at("items.size") == 1 and found.text_at("items.0.grade") == "medium"
    expect found.json_at("items.0.own_targets") == list_of([gene("wheat", "Rht1")])
    expect cy.get(overlaps).int_at("items.size") == 0

    path = "/overlaps/{found.text_at("items.0.id")}"
    expect bo.get(path).json_at("own_targets") == list_of([gene("rice", "SLR1")])
    expect cy.get(path).status() == 404 and curator.get(path).status() == 404
  })
}

test "names are resolved from the tables as they are at closing" {
  with_server(() => {
    curator = open_consortium()
    (ann, bo) = (member(curator, "ann"), member(curator, "bo"))
    seal(ann, [gene("wheat", "Q")])
    seal(bo, [gene("wheat", "AP2L5")])
    joined = `{"crop":"wheat","name":"Q","synonyms":["AP2L5"]}`
    expect post_genes(curator, [joined]).status() == 204

    close_round()
    expect curator.delete("/genes?crop=wheat&name=Q").status() == 204
    expect ann.get(overlaps).text_at("items.0.grade") == "high"
  })
}

test "whatever fails during closing, each overlap is found once" {
  set_time_limit(5m)
  with_server(() => {
    curator = open_consortium()
    dismissed = member(curator, "di")
    labs = ["ann", "bo", "cy"].map(name => member(curator, name))
    for lab in labs + [dismissed] { seal(lab, [gene("wheat", "Q")]) }
    dismiss(curator, dismissed)
    expect put_round(curator, 1s).status() == 200

    simulate(() => wait(2s))
    expect becomes_true(5m, () => curator.get(round).text_at("status") == "closed")
    for lab in labs { expect lab.get(overlaps).int_at("items.size") == 2 }
    expect overlap_count(dismissed) is none
  })
}

test "while a round is closing, the tables hold still and no overlap is shown" {
  with_server(() => {
    curator = open_consortium()
    labs = ["ann", "bo", "cy"].map(name => member(curator, name))
    for lab in labs { seal(lab, [gene("wheat", "Q")]) }
    expect put_round(curator, 1s).status() == 200

    set_disk_fault(:slow(1s))
    wait(3s)
    expect curator.get(round).text_at("status") == "closing"
    for lab in labs { expect lab.get(overlaps).text_at("error") == "not_closed" }
    expect post_genes(curator, genes).text_at("error") == "round_closing"

    set_disk_fault(:ok)
    wait(1m)
    expect post_genes(curator, genes).status() == 204
  })
}

test "no route changes the tables while a round is closing, whatever other rounds there are" {
  with_server(() => {
    curator = open_consortium()
    expect put_round(curator, 1s, path: "/rounds/2026-Q4").status() == 201
    expect put_round(curator, 1h, path: next_round).status() == 201
    wait(2s)
    for i in 0..6 { seal(member(curator, "lab{i}"), [gene("wheat", "Q")]) }
    expect put_round(curator, 1s).status() == 200

    set_disk_fault(:slow(1s))
    wait(3s)
    refusals = [
      post_chromosomes(curator, chromosomes),
      post_genes(curator, genes),
      curator.delete("/genes?crop=rice&name=SLR1"),
    ]

    for refusal in refusals { expect refusal.text_at("error") == "round_closing" }
  })
}

test "before any agreement, each overlap shows which of Ann's targets one laboratory shares" {
  with_server(() => {
    curator = open_consortium(gene_territory: 1_000)
    (ann, bo, cy) = (member(curator, "ann"), member(curator, "bo"), member(curator, "cy"))
    (x, y, z) = (gene("wheat", "X"), gene("wheat", "Y"), gene("wheat", "Z"))
    seal(ann, [x, y, z, gene("wheat", "Q")])
    seal(bo, [x, y])
    seal(cy, [z])
    close_round()

    listed = ann.get(overlaps)
    expect listed.int_at("items.size") == 2 and not listed.contains("partner")
    shown = List.filled_by(2, i => listed.json_at("items.{i}.own_targets"))
    expect shown.sorted() == [list_of([x, y]), list_of([z])]
  })
}

test "an outage over the deadline closes the round at the next start" {
  with_server(() => {
    curator = open_consortium(gene_territory: 1_000)
    (ann, bo, x) = (member(curator, "ann"), member(curator, "bo"), gene("wheat", "X"))
    seal(ann, [x])
    kill()
    wait(2h)
    start([])
    expect_refusal(put_round(curator, 1h, gene_territory: 1_000), 409, "round_closed")
    expect_refusal(try_seal(bo, [x]), 409, "round_closed")
    expect becomes_true(1m, () => curator.get(round).text_at("status") == "closed")
    expect ann.get(overlaps).body == empty_list
  })
}

// ## Laboratories that aren't compared

test "a laboratory that's dismissed before closing isn't compared" {
  with_server(() => {
    curator = open_consortium()
    labs = ["ann", "bo", "cy"].map(name => member(curator, name))
    for lab in labs { seal(lab, [gene("wheat", "Q")]) }
    dismiss(curator, labs[1])
    close_round()
    expect labs.map(lab => overlap_count(lab)) == [1, none, 1]
  })
}

// Closing takes the entries in the order of joining, and the slow disk makes each step last.
test "while a round is closing, a change of membership counts if the entry's turn hasn't come" {
  with_server(() => {
    curator = open_consortium()
    labs = List.filled_by(9, i => member(curator, "lab{i}"))
    memberships = labs.map(lab => membership_path(lab))
    for lab in labs { seal(lab, [gene("wheat", "Q")]) }
    for i in [0, 7] { expect curator.delete(memberships[i]).status() == 204 }
    expect put_round(curator, 1s).status() == 200

    set_disk_fault(:slow(1s))
    wait(3s)
    for i in [0, 7] { expect curator.put(memberships[i], "").status() == 204 }
    for i in [1, 8] { expect curator.delete(memberships[i]).status() == 204 }
    expect curator.get(round).text_at("status") == "closing"

    set_disk_fault(:ok)
    wait(1m)
    expect labs.map(lab => overlap_count(lab)) == [none, 6, 6, 6, 6, 6, 6, 6, none]

    // One that was dismissed too late to be left out still can't be introduced.
    agreement = agreement_between(labs[1], labs[2])
    expect labs[2].put(agreement, "").text_at("status") == "agreed"
    expect labs[1].put(agreement, "").text_at("error") == "not_a_member"
  })
}

test "a laboratory whose entry was skipped is told so for good, and takes part in the next round" {
  with_server(() => {
    curator = open_consortium()
    [di, cy, ed, flo] =
      ["di", "cy", "ed", "flo"].map(name => member(curator, name)) else panic("there are four")
    seal(di, [gene("wheat", "Rht-B1")])
    seal(cy, [gene("wheat", "Rht1")])
    seal(ed, [gene("wheat", "Vrn-A1")])
    for lab in [di, flo] { dismiss(curator, lab) }
    expect di.get(overlaps).text_at("error") == "not_closed"

    close_round()
    dismiss(curator, ed)
    expect overlap_count(di) is none
    expect di.get(overlaps).text_at("message").contains("wasn't a member when the round was closed")
    admit(curator, di)
    for _ in 0..2 {
      expect [di, cy, ed].map(lab => overlap_count(lab)) == [none, 0, 0]
      expect flo.get(overlaps).status() == 404 and di.get(entry).int_at("targets.size") == 1
      kill()
      start([])
    }

    expect put_round(curator, 1h, path: next_round).status() == 201
    seal(di, [gene("wheat", "Rht-B1")], next_round)
    seal(cy, [gene("wheat", "Rht1")], next_round)
    close_round()
    expect [di, cy].map(lab => overlap_count(lab, next_round)) == [1, 1]
    expect overlap_count(di) is none
  })
}

// On the slow disk, Ann's turn comes at the deadline and Bo's a second later.
test "Bo is told that he wasn't compared just if he wasn't a member at his turn" {
  (was_member, is_before_turn, is_standing) =
    (each(true, false), each(true, false), each(false, true))
  with_server(() => {
    curator = open_consortium()
    labs = ["ann", "bo", "cy"].map(name => member(curator, name))
    for lab in labs {
      if is_standing {
        stand(lab, [through("2027-Q1", rht)])
      } else {
        seal(lab, [gene("wheat", "Rht1")])
      }
    }

    bos = membership_path(labs[1])
    if not was_member { expect curator.delete(bos).status() == 204 }
    expect put_round(curator, 1s).status() == 200

    set_disk_fault(:slow(1s))
    wait(if is_before_turn { 1500ms } else { 2500ms })
    expect curator.get(round).text_at("status") == "closing"
    expect curator.call(if was_member { "DELETE" } else { "PUT" }, bos, "").status() == 204
    set_disk_fault(:ok)
    wait(1m)

    counts = labs.map(lab => overlap_count(lab))
    if was_member == is_before_turn {
      expect counts == [1, none, 1]
    } else {
      expect counts == [2, 2, 2]
    }
  })
}

test "each laboratory that wasn't compared is given just its own reason" {
  with_server(() => {
    curator = open_consortium(gene_territory: 1_000)
    [ann, bo, cy, dee] =
      ["ann", "bo", "cy", "dee"].map(name => member(curator, name)) else panic("there are four")
    (wide, x) = (stretch(1, 5_000_000), gene("wheat", "X"))
    seal(ann, [wide])
    seal(bo, [x])
    stand(cy, [through("2027-Q4", x)])
    stand(dee, [through("2027-Q4", wide)])
    for lab in [bo, cy] { dismiss(curator, lab) }
    expect put_round(curator, 1h, limit: 4_000_000, gene_territory: 1_000).status() == 200
    close_round()

    refusals = [ann, bo, cy, dee].map(lab => lab.get(overlaps))
    for refusal in refusals { expect_refusal(refusal, 409, "not_compared") }
    expect refusals.map(refusal => refusal.text_at("message")) == [
      "your entry wasn't compared, since it's over the round's limit on territory, which was lowered",
      "your entry wasn't compared, since your laboratory wasn't a member when the round was closed",
      "your plan wasn't compared, since your laboratory wasn't a member when the round was closed",
      "your plan wasn't compared, since each current target is over the round's limit on territory",
    ]
  })
}
