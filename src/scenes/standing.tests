// Standing plans, and what each round takes from them.
import server/scenarios { kill, set_disk_fault, start, wait }
import /src/main { with_server }
import ./helpers {
  admit, close_round, dismiss, empty_list, entry, expect_not_compared, expect_quarter_passed,
  expect_refusal, expect_selection, gene, introduce, join, list_of, location, log_in, member,
  next_round, open_consortium, overlap_count, overlaps, post_genes, put_round, rht, round, seal,
  stand, standing, stretch, third_round, through, try_stand, wheat_at,
}

with scenarios

// ## Standing plans

test "a standing plan can be replaced, read and removed, and survives a crash" {
  with_server(() => {
    ann = member(open_consortium(round_count: 3), "ann")
    expect ann.get(standing).status() == 404 and ann.delete(standing).status() == 404
    stand(ann, [through("2027-Q1", gene("wheat", "Vrn-A1"))])

    targets =
      [rht, gene("wheat", "Lr99"), stretch(1, 6_000_000)].map(one => through("2030-Q4", one))
    reply = try_stand(ann, targets)
    expect reply.body
      == `{"targets":` + list_of(targets) + `,"unlisted_genes":[{"crop":"wheat","name":"Lr99"}]}`

    kill()
    start([])
    expect ann.get(standing).body == reply.body and ann.get(entry).status() == 404
    expect ann.delete(standing).status() == 204 and ann.get(standing).status() == 404
  })
}

test "only a member can set a standing plan, and one that's dismissed can read and remove its own" {
  with_server(() => {
    curator = open_consortium(round_count: 3)
    (di, plan) = (member(curator, "di"), [through("2027-Q3", rht)])
    stand(di, plan)
    dismiss(curator, di)
    for outsider in [di, curator, join("bo")] {
      refusal = try_stand(outsider, [through("2027-Q4", rht)])
      expect_refusal(refusal, 403, "not_a_member")
    }

    expect di.get(standing).json_at("targets") == list_of(plan)
    expect di.delete(standing).status() == 204
  })
}

test "a refused standing plan leaves the earlier one in place" {
  with_server(() => {
    (ann, good) = (member(open_consortium(round_count: 3), "ann"), through("2027-Q3", rht))
    stand(ann, List.filled(200, good))
    earlier = ann.get(standing).body
    for bad in [rht, through("2027-Q5", rht), through("2027-Q3", stretch(9, 8)), ""] {
      expect try_stand(ann, [bad]).status() == 400
    }

    expect try_stand(ann, List.filled(201, good)).status() == 400
    refusal = try_stand(ann, [good, through("2027-Q3", stretch(1, 700_000_001))])
    expect_refusal(refusal, 422, "unlisted_stretch")
    expect ann.get(standing).body == earlier
  })
}

test "from a round's deadline until it has closed, no standing plan can change" {
  with_server(() => {
    curator = open_consortium(round_count: 3)
    (ann, plan) = (member(curator, "ann"), [through("2027-Q3", rht)])
    stand(ann, plan)
    for i in 0..6 { seal(member(curator, "lab{i}"), [rht]) }
    expect put_round(curator, 1s).status() == 200

    set_disk_fault(:slow(1s))
    wait(1s)
    for refusal in [try_stand(ann, [through("2027-Q4", rht)]), ann.delete(standing)] {
      expect_refusal(refusal, 409, "round_closing")
    }

    set_disk_fault(:ok)
    wait(1m)
    expect ann.get(standing).json_at("targets") == list_of(plan)
    expect ann.delete(standing).status() == 204
  })
}

// ## What a round takes

test "a forecast follows the entry, the round's terms and the membership" {
  with_server(() => {
    curator = open_consortium(round_count: 3)
    (ann, wide, narrow) =
      (member(curator, "ann"), through("2027-Q2", stretch(1, 4_000_000)), through("2027-Q1", rht))
    expect ann.get("{round}/standing").status() == 404
    stand(ann, [wide, narrow])
    expect_selection(ann, round, [wide, narrow], [], 4_100_000)
    expect_selection(ann, next_round, [wide], [], 4_000_000)
    for path in [third_round, "/rounds/2026-Q4"] {
      expect ann.get("{path}/standing").status() == 404
    }

    expect put_round(curator, 2h, path: next_round, limit: 1_000_000).status() == 200
    expect_selection(ann, next_round, [], [wide], 0)
    seal(ann, [stretch(1, 2_000_000)])
    expect_selection(ann, round, [narrow], [wide], 2_100_000)
    dismiss(curator, ann)
    expect_selection(ann, round, [], [wide, narrow], 2_000_000)
  })
}

test "a standing target takes part in each round up to its last, with nothing sealed" {
  with_server(() => {
    curator = open_consortium(round_count: 3)
    (ann, bo) = (member(curator, "ann"), member(curator, "bo"))
    stand(ann, [through("2027-Q2", rht)])
    for path in [next_round, third_round] { seal(bo, [gene("wheat", "Rht1")], path) }
    expect ann.get(overlaps).text_at("error") == "not_closed"
    for path in [third_round, "/rounds/2026-Q4"] {
      expect ann.get("{path}/overlaps").status() == 404
    }

    close_round()
    expect ann.get(overlaps).body == empty_list and ann.get(entry).status() == 404
    close_round()
    for lab in [ann, bo] {
      listed = lab.get("{next_round}/overlaps")
      expect listed.int_at("items.size") == 1 and listed.text_at("items.0.grade") == "high"
    }

    close_round()
    expect bo.get("{third_round}/overlaps").body == empty_list
    for part in ["overlaps", "standing"] { expect ann.get("{third_round}/{part}").status() == 404 }
  })
}

test "a standing target that has expired isn't compared again in a round for a past quarter" {
  with_server(() => {
    curator = log_in("curator")
    (ann, bo) = (member(curator, "ann"), member(curator, "bo"))
    stand(bo, [through("2026-Q2", rht)])
    expect put_round(curator, 1h, path: "/rounds/2026-Q3").status() == 201
    seal(ann, [rht], "/rounds/2026-Q3")
    close_round()
    expect overlap_count(ann, "/rounds/2026-Q3") == 0
    expect_quarter_passed(curator, "/rounds/2025-Q4")
  })
}

test "closing takes the standing targets that fit beside the entry, and compares no others" {
  with_server(() => {
    curator = open_consortium(round_count: 3)
    (ann, bo, cy) = (member(curator, "ann"), member(curator, "bo"), member(curator, "cy"))
    (sealed, lr99) = (stretch(1, 4_000_000), gene("wheat", "Lr99"))
    plan = [
      sealed,
      stretch(100_000_001, 101_000_001),
      rht,
      stretch(200_000_001, 200_900_000),
      lr99,
    ].map(one => through("2027-Q3", one))
    seal(ann, [sealed])
    stand(ann, plan)
    seal(bo, [lr99])
    seal(cy, [stretch(1, 10)])
    sealed_reply = ann.get(entry)
    for _ in 0..2 {
      expect_selection(ann, round, [plan[0], plan[2], plan[3]], [plan[1], plan[4]], 5_000_000)
      close_round()
    }

    expect sealed_reply.int_at("territory") == 4_000_000
      and ann.get(entry).body == sealed_reply.body
    expect bo.get(overlaps).body == empty_list
    listed = ann.get(overlaps)
    expect listed.int_at("items.size") == 1 and listed.int_at("left_out") == 2
    expect listed.json_at("items.0.own_targets") == list_of([sealed])
  })
}

test "a round takes 200 targets in all, and a standing plan doesn't fix its limits" {
  with_server(() => {
    curator = open_consortium(round_count: 3)
    ann = member(curator, "ann")
    plan = ["First", "Second"].map(name => through("2027-Q1", gene("wheat", name)))
    stand(ann, plan)
    expect put_round(curator, 1h, limit: 50_000_000).status() == 200
    seal(ann, List.filled_by(199, i => gene("wheat", "Gene{i}")))
    for _ in 0..2 {
      expect_selection(ann, round, plan[..1], plan[1..], 20_000_000)
      close_round()
    }
  })
}

test "a standing target is counted from the tables at each closing, and the record is for good" {
  with_server(() => {
    curator = open_consortium(round_count: 3)
    (ann, bo) = (member(curator, "ann"), member(curator, "bo"))
    plan = [through("2027-Q3", gene("wheat", "Lr99"))]
    stand(ann, plan)
    close_round()

    lr99 = wheat_at("Lr99", [location(1, 240_000_000)])
    expect post_genes(curator, [lr99]).status() == 204
    seal(bo, [stretch(1, 10)], next_round)
    close_round()
    expect bo.get("{next_round}/overlaps").body == empty_list
    for status in [204, 404] {
      expect_selection(ann, round, plan, [], 100_000)
      expect ann.get(overlaps).body == empty_list
      expect_selection(ann, next_round, [], plan, 0)
      expect_not_compared(ann, next_round, "over the round's limit")
      expect ann.delete(standing).status() == status
      kill()
      start([])
    }
  })
}

test "a plan that's set after a round has closed has no part in it" {
  with_server(() => {
    ann = member(open_consortium(round_count: 3), "ann")
    close_round()
    stand(ann, [through("2027-Q3", rht)])
    for part in ["overlaps", "standing"] { expect ann.get("{round}/{part}").status() == 404 }
  })
}

test "a standing stretch that's over the limit is left out of every round" {
  with_server(() => {
    (ann, plan) =
      (member(open_consortium(round_count: 3), "ann"), [through("2027-Q3", stretch(1, 6_000_000))])
    stand(ann, plan)
    for path in [round, next_round, third_round] {
      close_round()
      expect_selection(ann, path, [], plan, 0)
      expect_not_compared(ann, path, "over the round's limit")
    }
  })
}

test "a dismissed laboratory's targets are left out, and stand again once it's admitted" {
  has_entry = each(false, true)
  with_server(() => {
    curator = open_consortium(round_count: 3)
    (di, cy, plan) = (member(curator, "di"), member(curator, "cy"), [through("2027-Q3", rht)])
    stand(di, plan)
    if has_entry { seal(di, [stretch(1, 200_000)]) }
    for path in [round, next_round] { seal(cy, [gene("wheat", "Rht1")], path) }
    dismiss(curator, di)
    close_round()

    admit(curator, di)
    expect_not_compared(di, round, "wasn't a member")
    expect_selection(di, round, [], plan, if has_entry { 200_000 } else { 0 })
    expect cy.get(overlaps).body == empty_list
    close_round()
    expect [di, cy].map(lab => overlap_count(lab, next_round)) == [1, 1]
  })
}

test "an introduction gives sealed and standing targets alike, as they were at closing" {
  with_server(() => {
    curator = open_consortium(round_count: 3)
    (ann, bo, vrn) = (member(curator, "ann"), member(curator, "bo"), gene("wheat", "Vrn-A1"))
    seal(ann, [gene("wheat", "AnnsSecret"), vrn])
    stand(ann, [stretch(1, 6_000_000), rht, vrn, rht].map(one => through("2027-Q1", one)))
    seal(bo, [rht, vrn, stretch(1, 10)])
    close_round()
    stand(ann, [through("2027-Q3", gene("wheat", "Q"))])

    _ = introduce(ann, bo)
    expect bo.get(overlaps).json_at("items.0.partner.targets") == list_of([vrn, rht])
    expect ann.get(overlaps).json_at("items.0.own_targets") == list_of([vrn, rht])
    expect ann.get(overlaps).json_at("items.0.partner.targets") == list_of([rht, vrn])
  })
}
