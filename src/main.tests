// These tests run the real server on a simulated network, disk and clock.
import json
import tasks
import server/access_test { Customer }
import server/request_search
import server/scenarios {
  Reply, TestClient, anonymous, as_user, becomes_true, fill_in_path, kill, served_routes,
  set_disk_fault, start, stored_rows, wait,
}
import server/two_worlds
import ./scenes/helpers {
  admit, agreement_between, ann_and_bo, by_grade, chromosomes, close_round, column, dismiss,
  empty_list, entry, expect_cereal_order, expect_not_compared, expect_only_carol_curates,
  expect_quarter_passed, expect_second_spelling, expect_selection, gene, genes, introduce, join,
  list_of, load_tables, location, log_in, member, membership_path, next_round, only_overlap,
  open_consortium, overlap_between, overlap_count, overlaps, paged, post_chromosomes, post_genes,
  put_round, restart_naming, rht, round, round_body, seal, set_contact, stand, standing,
  standing_slr1, stretch, third_round, through, try_join, try_seal, try_stand, usual_limit,
  valid_body, wheat_at,
}

with scenarios

pub const curator_login: [Str; 2] = ["CURATOR_NAME=curator", "CURATOR_PASSWORD=curator password"]

// Runs a scene with these environment variables, on a disk that has these files.
pub fn with_server_on(files: [(Str, [u8])], settings: [Str], scenario: fn()) {
  scenarios.run(main, settings: settings, files: files, scenario)
}

pub fn with_server(scenario: fn()) { with_server_on([], curator_login, scenario) }

// ## Closing

test "closing tells each laboratory of its own overlaps, and not before" {
  with_server(() => {
    curator = open_consortium()
    (ann, bo, cy) = (member(curator, "ann"), member(curator, "bo"), member(curator, "cy"))
    seal(ann, [gene("wheat", "Vrn-A1"), gene("wheat", "Rht1"), stretch(1, 100)])
    seal(bo, [gene("rice", "SLR1")])
    seal(cy, [stretch(101, 200), stretch(1, 100, "4D"), stretch(1, 100, "4B", "S")])
    expect ann.get(overlaps).text_at("error") == "not_closed"

    close_round()
    found = ann.get(overlaps)
    expect found.int_at("items.size") == 1 and found.text_at("items.0.grade") == "medium"
    expect found.json_at("items.0.own_targets") == list_of([gene("wheat", "Rht1")])
    expect cy.get(overlaps).int_at("items.size") == 0

    path = "/overlaps/{found.text_at("items.0.id")}"
    expect bo.get(path).json_at("own_targets") == list_of([gene("rice", "SLR1")])
    expect cy.get(path).status() == 404 and curator.get(path).status() == 404
  })
}

test "names are resolved from the tables as they are at closing" {
  with_server(() => {
    curator = open_consortium()
    (ann, bo) = (member(curator, "ann"), member(curator, "bo"))
    seal(ann, [gene("wheat", "Q")])
    seal(bo, [gene("wheat", "AP2L5")])
    joined = `{"crop":"wheat","name":"Q","synonyms":["AP2L5"]}`
    expect post_genes(curator, [joined]).status() == 204

    close_round()
    expect curator.delete("/genes?crop=wheat&name=Q").status() == 204
    expect ann.get(overlaps).text_at("items.0.grade") == "high"
  })
}

test "whatever fails during closing, each overlap is found once" {
  set_time_limit(5m)
  with_server(() => {
    curator = open_consortium()
    dismissed = member(curator, "di")
    labs = ["ann", "bo", "cy"].map(name => member(curator, name))
    for lab in labs + [dismissed] { seal(lab, [gene("wheat", "Q")]) }
    dismiss(curator, dismissed)
    expect put_round(curator, 1s).status() == 200

    simulate(() => wait(2s))
    expect becomes_true(5m, () => curator.get(round).text_at("status") == "closed")
    for lab in labs { expect lab.get(overlaps).int_at("items.size") == 2 }
    expect overlap_count(dismissed) is none
  })
}

test "while a round is closing, the tables hold still and no overlap is shown" {
  with_server(() => {
    curator = open_consortium()
    labs = ["ann", "bo", "cy"].map(name => member(curator, name))
    for lab in labs { seal(lab, [gene("wheat", "Q")]) }
    expect put_round(curator, 1s).status() == 200

    set_disk_fault(:slow(1s))
    wait(3s)
    expect curator.get(round).text_at("status") == "closing"
    for lab in labs { expect lab.get(overlaps).text_at("error") == "not_closed" }
    expect post_genes(curator, genes).text_at("error") == "round_closing"

    set_disk_fault(:ok)
    wait(1m)
    expect post_genes(curator, genes).status() == 204
  })
}

test "no route changes the tables while a round is closing, whatever other rounds there are" {
  with_server(() => {
    curator = open_consortium()
    expect put_round(curator, 1s, path: "/rounds/2026-Q4").status() == 201
    expect put_round(curator, 1h, path: next_round).status() == 201
    wait(2s)
    for i in 0..6 { seal(member(curator, "lab{i}"), [gene("wheat", "Q")]) }
    expect put_round(curator, 1s).status() == 200

    set_disk_fault(:slow(1s))
    wait(3s)
    refusals = [
      post_chromosomes(curator, chromosomes),
      post_genes(curator, genes),
      curator.delete("/genes?crop=rice&name=SLR1"),
    ]

    for refusal in refusals { expect refusal.text_at("error") == "round_closing" }
  })
}

// ## Introductions

test "once both agree, each is told the other's name and just the targets that overlap" {
  with_server(() => {
    curator = open_consortium()
    (ann, bo, path) = ann_and_bo(curator)
    (agreement, bos_view) = ("{path}/agreement", bo.get(path).body)
    waiting = ann.put(agreement, "")
    expect waiting.text_at("status") == "agreed" and not waiting.contains("partner")
    expect ann.put(agreement, "").body == waiting.body and bo.get(path).body == bos_view

    told_to_bo = bo.put(agreement, "")
    expect told_to_bo.text_at("partner.lab") == "The ann laboratory"
    expect told_to_bo.json_at("partner.targets") == list_of([gene("wheat", "Rht1")])
    told_to_ann = ann.get(overlaps)
    expect told_to_ann.text_at("items.0.status") == "introduced"
    expect told_to_ann.text_at("items.0.partner.contact") == "bo@example.org"
    expect told_to_ann.json_at("items.0.partner.targets")
      == list_of([gene("rice", "SLR1", "lodging")])

    expect ann.delete(agreement).text_at("error") == "introduced"
    for outsider in [curator, member(curator, "cy")] {
      expect outsider.get(path).status() == 404 and outsider.put(agreement, "").status() == 404
    }
  })
}

test "an agreement that was withdrawn doesn't count" {
  with_server(() => {
    (ann, bo, path) = ann_and_bo(open_consortium())
    expect ann.put("{path}/agreement", "").status() == 200
    expect ann.delete("{path}/agreement").status() == 204
    expect bo.put("{path}/agreement", "").text_at("status") == "agreed"
    expect not bo.get(path).contains("partner") and not ann.get(path).contains("partner")
  })
}

test "if one withdraws as the other agrees, both are introduced or neither is" {
  set_time_limit(5m)
  with_server(() => {
    (ann, bo, path) = ann_and_bo(open_consortium())
    agreement = "{path}/agreement"
    expect ann.put(agreement, "").status() == 200
    replies = simulate(() => {
      tasks.map_index(2, i => if i == 0 { ann.delete(agreement) } else { bo.put(agreement, "") })
    })

    is_introduced = ann.get(path).contains("partner")
    expect bo.get(path).contains("partner") == is_introduced
    if replies[0].end is :status(204) { expect not is_introduced }
    if replies[1].end is :status(200) and replies[1].contains("partner") { expect is_introduced }
  })
}

test "a dismissed laboratory gets no new introduction, and keeps those it had" {
  with_server(() => {
    curator = open_consortium()
    (ann, bo, path) = ann_and_bo(curator)
    agreement = "{path}/agreement"
    expect ann.put(agreement, "").status() == 200
    dismiss(curator, ann)
    expect bo.put(agreement, "").text_at("status") == "agreed"
    expect ann.put(agreement, "").text_at("error") == "not_a_member"
    expect not ann.get(path).contains("partner")

    admit(curator, ann)
    expect ann.put(agreement, "").text_at("status") == "introduced"
    dismiss(curator, ann)
    expect bo.get(path).text_at("partner.lab") == "The ann laboratory"
  })
}

test "a laboratory that's dismissed before closing isn't compared" {
  with_server(() => {
    curator = open_consortium()
    labs = ["ann", "bo", "cy"].map(name => member(curator, name))
    for lab in labs { seal(lab, [gene("wheat", "Q")]) }
    dismiss(curator, labs[1])
    close_round()
    expect labs.map(lab => overlap_count(lab)) == [1, none, 1]
  })
}

fn status_of(lab: TestClient, agreement: Str) -> Text {
  lab.get(agreement.trim_suffix("/agreement")).text_at("status")
}

test "a dismissal withdraws each of its pending agreements in every round, and nobody else's" {
  with_server(() => {
    curator = open_consortium()
    expect put_round(curator, 1h, path: next_round).status() == 201
    [ann, bo, cy, dee] =
      ["ann", "bo", "cy", "dee"].map(name => member(curator, name)) else panic("there are four")
    for path in [round, next_round] {
      // The trait differs, or the first round's overlaps would continue.
      for lab in [ann, bo, cy, dee] { seal(lab, [gene("wheat", "Q", path)], path) }
    }

    // Bo is on one side of his overlaps with Ann, and on the other side of those with Cy.
    close_round()
    var pending = List<(TestClient, Text)>()
    for path in [round, next_round] {
      for other in [ann, cy] { pending.push((other, agreement_between(bo, other, path))) }
    }

    for (_, agreement) in pending { expect bo.put(agreement, "").text_at("status") == "agreed" }
    introduced = introduce(bo, dee)
    dees = [agreement_between(dee, bo, next_round), agreement_between(dee, ann)]
    for agreement in dees { expect dee.put(agreement, "").text_at("status") == "agreed" }

    dismiss(curator, bo)
    if each(false, true) { admit(curator, bo) }
    for (other, agreement) in pending {
      expect status_of(bo, agreement) == "undecided"
      expect other.put(agreement, "").text_at("status") == "agreed"
    }

    for lab in [bo, dee] { expect status_of(lab, introduced) == "introduced" }
    for agreement in dees { expect status_of(dee, agreement) == "agreed" }
  })
}

// The simulation below is too long to try many orders, so this takes each one in turn.
test "Ann and Bo are introduced only if both have agreed before she's dismissed" {
  order = each("abd", "bad", "adb", "bda", "dab", "dba")
  with_server(() => {
    curator = open_consortium()
    (ann, bo, path) = ann_and_bo(curator)
    agreement = "{path}/agreement"
    for at, actor in order.bytes {
      match actor {
        'a' => expect ann.put(agreement, "").status()
          == if order[..at].has('d') { 403 } else { 200 }
        'b' => expect bo.put(agreement, "").status() == 200
        else => dismiss(curator, ann)
      }
    }

    statuses = (status_of(ann, agreement), status_of(bo, agreement))
    expect statuses
      == if order.ends_with("d") { ("introduced", "introduced") } else { ("undecided", "agreed") }
  })
}

test "if both agree as Ann is dismissed, no agreement of hers is left pending" {
  set_time_limit(5m)
  with_server(() => {
    curator = open_consortium()
    (ann, bo, path) = ann_and_bo(curator)
    (agreement, membership) = ("{path}/agreement", membership_path(ann))
    replies = simulate(only: [], () => {
      tasks.map_index(3, i => match i {
        0 => ann.put(agreement, "")
        1 => curator.delete(membership)
        else => bo.put(agreement, "")
      })
    })

    expect replies[0].status() is 200 | 403
    expect replies[1].status() == 204 and replies[2].status() == 200
    statuses = (status_of(ann, agreement), status_of(bo, agreement))
    if replies.any(reply => reply.contains("partner")) {
      expect statuses == ("introduced", "introduced")
    } else {
      expect statuses == ("undecided", "agreed")
    }
  })
}

// Closing takes the entries in the order of joining, and the slow disk makes each step last.
test "while a round is closing, a change of membership counts if the entry's turn hasn't come" {
  with_server(() => {
    curator = open_consortium()
    labs = List.filled_by(9, i => member(curator, "lab{i}"))
    memberships = labs.map(lab => membership_path(lab))
    for lab in labs { seal(lab, [gene("wheat", "Q")]) }
    for i in [0, 7] { expect curator.delete(memberships[i]).status() == 204 }
    expect put_round(curator, 1s).status() == 200

    set_disk_fault(:slow(1s))
    wait(3s)
    for i in [0, 7] { expect curator.put(memberships[i], "").status() == 204 }
    for i in [1, 8] { expect curator.delete(memberships[i]).status() == 204 }
    expect curator.get(round).text_at("status") == "closing"

    set_disk_fault(:ok)
    wait(1m)
    expect labs.map(lab => overlap_count(lab)) == [none, 6, 6, 6, 6, 6, 6, 6, none]

    // One that was dismissed too late to be left out still can't be introduced.
    agreement = agreement_between(labs[1], labs[2])
    expect labs[2].put(agreement, "").text_at("status") == "agreed"
    expect labs[1].put(agreement, "").text_at("error") == "not_a_member"
  })
}

// ## Entries that weren't compared

test "a laboratory whose entry was skipped is told so for good, and takes part in the next round" {
  with_server(() => {
    curator = open_consortium()
    [di, cy, ed, flo] =
      ["di", "cy", "ed", "flo"].map(name => member(curator, name)) else panic("there are four")
    seal(di, [gene("wheat", "Rht-B1")])
    seal(cy, [gene("wheat", "Rht1")])
    seal(ed, [gene("wheat", "Vrn-A1")])
    for lab in [di, flo] { dismiss(curator, lab) }
    expect di.get(overlaps).text_at("error") == "not_closed"

    close_round()
    dismiss(curator, ed)
    expect overlap_count(di) is none
    expect di.get(overlaps).text_at("message").contains("wasn't a member when the round was closed")
    admit(curator, di)
    for _ in 0..2 {
      expect [di, cy, ed].map(lab => overlap_count(lab)) == [none, 0, 0]
      expect flo.get(overlaps).status() == 404 and di.get(entry).int_at("targets.size") == 1
      kill()
      start([])
    }

    expect put_round(curator, 1h, path: next_round).status() == 201
    seal(di, [gene("wheat", "Rht-B1")], next_round)
    seal(cy, [gene("wheat", "Rht1")], next_round)
    close_round()
    expect [di, cy].map(lab => overlap_count(lab, next_round)) == [1, 1]
    expect overlap_count(di) is none
  })
}

// On the slow disk, Ann's turn comes at the deadline and Bo's a second later.
test "Bo is told that he wasn't compared just if he wasn't a member at his turn" {
  (was_member, is_before_turn, is_standing) =
    (each(true, false), each(true, false), each(false, true))
  with_server(() => {
    curator = open_consortium()
    labs = ["ann", "bo", "cy"].map(name => member(curator, name))
    for lab in labs {
      if is_standing {
        stand(lab, [through("2027-Q1", rht)])
      } else {
        seal(lab, [gene("wheat", "Rht1")])
      }
    }

    bos = membership_path(labs[1])
    if not was_member { expect curator.delete(bos).status() == 204 }
    expect put_round(curator, 1s).status() == 200

    set_disk_fault(:slow(1s))
    wait(if is_before_turn { 1500ms } else { 2500ms })
    expect curator.get(round).text_at("status") == "closing"
    expect curator.call(if was_member { "DELETE" } else { "PUT" }, bos, "").status() == 204
    set_disk_fault(:ok)
    wait(1m)

    counts = labs.map(lab => overlap_count(lab))
    if was_member == is_before_turn {
      expect counts == [1, none, 1]
    } else {
      expect counts == [2, 2, 2]
    }
  })
}

// ## Standing plans

test "a standing plan can be replaced, read and removed, and survives a crash" {
  with_server(() => {
    ann = member(open_consortium(round_count: 3), "ann")
    expect ann.get(standing).status() == 404 and ann.delete(standing).status() == 404
    stand(ann, [through("2027-Q1", gene("wheat", "Vrn-A1"))])

    targets =
      [rht, gene("wheat", "Lr99"), stretch(1, 6_000_000)].map(one => through("2030-Q4", one))
    reply = try_stand(ann, targets)
    expect reply.body
      == `{"targets":` + list_of(targets) + `,"unlisted_genes":[{"crop":"wheat","name":"Lr99"}]}`

    kill()
    start([])
    expect ann.get(standing).body == reply.body and ann.get(entry).status() == 404
    expect ann.delete(standing).status() == 204 and ann.get(standing).status() == 404
  })
}

test "only a member can set a standing plan, and one that's dismissed can read and remove its own" {
  with_server(() => {
    curator = open_consortium(round_count: 3)
    (di, plan) = (member(curator, "di"), [through("2027-Q3", rht)])
    stand(di, plan)
    dismiss(curator, di)
    for outsider in [di, curator, join("bo")] {
      refusal = try_stand(outsider, [through("2027-Q4", rht)])
      expect refusal.status() == 403 and refusal.text_at("error") == "not_a_member"
    }

    expect di.get(standing).json_at("targets") == list_of(plan)
    expect di.delete(standing).status() == 204
  })
}

test "a refused standing plan leaves the earlier one in place" {
  with_server(() => {
    (ann, good) = (member(open_consortium(round_count: 3), "ann"), through("2027-Q3", rht))
    stand(ann, List.filled(200, good))
    earlier = ann.get(standing).body
    for bad in [rht, through("2027-Q5", rht), through("2027-Q3", stretch(9, 8)), ""] {
      expect try_stand(ann, [bad]).status() == 400
    }

    expect try_stand(ann, List.filled(201, good)).status() == 400
    refusal = try_stand(ann, [good, through("2027-Q3", stretch(1, 700_000_001))])
    expect refusal.status() == 422 and refusal.text_at("error") == "unlisted_stretch"
    expect ann.get(standing).body == earlier
  })
}

test "from a round's deadline until it has closed, no standing plan can change" {
  with_server(() => {
    curator = open_consortium(round_count: 3)
    (ann, plan) = (member(curator, "ann"), [through("2027-Q3", rht)])
    stand(ann, plan)
    for i in 0..6 { seal(member(curator, "lab{i}"), [rht]) }
    expect put_round(curator, 1s).status() == 200

    set_disk_fault(:slow(1s))
    wait(1s)
    for refusal in [try_stand(ann, [through("2027-Q4", rht)]), ann.delete(standing)] {
      expect refusal.status() == 409 and refusal.text_at("error") == "round_closing"
    }

    set_disk_fault(:ok)
    wait(1m)
    expect ann.get(standing).json_at("targets") == list_of(plan)
    expect ann.delete(standing).status() == 204
  })
}

// ## What a round takes

test "a forecast follows the entry, the round's terms and the membership" {
  with_server(() => {
    curator = open_consortium(round_count: 3)
    (ann, wide, narrow) =
      (member(curator, "ann"), through("2027-Q2", stretch(1, 4_000_000)), through("2027-Q1", rht))
    expect ann.get("{round}/standing").status() == 404
    stand(ann, [wide, narrow])
    expect_selection(ann, round, [wide, narrow], [], 4_100_000)
    expect_selection(ann, next_round, [wide], [], 4_000_000)
    for path in [third_round, "/rounds/2026-Q4"] {
      expect ann.get("{path}/standing").status() == 404
    }

    expect put_round(curator, 2h, path: next_round, limit: 1_000_000).status() == 200
    expect_selection(ann, next_round, [], [wide], 0)
    seal(ann, [stretch(1, 2_000_000)])
    expect_selection(ann, round, [narrow], [wide], 2_100_000)
    dismiss(curator, ann)
    expect_selection(ann, round, [], [wide, narrow], 2_000_000)
  })
}

test "a standing target takes part in each round up to its last, with nothing sealed" {
  with_server(() => {
    curator = open_consortium(round_count: 3)
    (ann, bo) = (member(curator, "ann"), member(curator, "bo"))
    stand(ann, [through("2027-Q2", rht)])
    for path in [next_round, third_round] { seal(bo, [gene("wheat", "Rht1")], path) }
    expect ann.get(overlaps).text_at("error") == "not_closed"
    for path in [third_round, "/rounds/2026-Q4"] {
      expect ann.get("{path}/overlaps").status() == 404
    }

    close_round()
    expect ann.get(overlaps).body == empty_list and ann.get(entry).status() == 404
    close_round()
    for lab in [ann, bo] {
      listed = lab.get("{next_round}/overlaps")
      expect listed.int_at("items.size") == 1 and listed.text_at("items.0.grade") == "high"
    }

    close_round()
    expect bo.get("{third_round}/overlaps").body == empty_list
    for part in ["overlaps", "standing"] { expect ann.get("{third_round}/{part}").status() == 404 }
  })
}

test "a standing target that has expired isn't compared again in a round for a past quarter" {
  with_server(() => {
    curator = log_in("curator")
    (ann, bo) = (member(curator, "ann"), member(curator, "bo"))
    stand(bo, [through("2026-Q2", rht)])
    expect put_round(curator, 1h, path: "/rounds/2026-Q3").status() == 201
    seal(ann, [rht], "/rounds/2026-Q3")
    close_round()
    expect overlap_count(ann, "/rounds/2026-Q3") == 0
    expect_quarter_passed(curator, "/rounds/2025-Q4")
  })
}

test "closing takes the standing targets that fit beside the entry, and compares no others" {
  with_server(() => {
    curator = open_consortium(round_count: 3)
    (ann, bo, cy) = (member(curator, "ann"), member(curator, "bo"), member(curator, "cy"))
    (sealed, lr99) = (stretch(1, 4_000_000), gene("wheat", "Lr99"))
    plan = [
      sealed,
      stretch(100_000_001, 101_000_001),
      rht,
      stretch(200_000_001, 200_900_000),
      lr99,
    ].map(one => through("2027-Q3", one))
    seal(ann, [sealed])
    stand(ann, plan)
    seal(bo, [lr99])
    seal(cy, [stretch(1, 10)])
    sealed_reply = ann.get(entry)
    for _ in 0..2 {
      expect_selection(ann, round, [plan[0], plan[2], plan[3]], [plan[1], plan[4]], 5_000_000)
      close_round()
    }

    expect sealed_reply.int_at("territory") == 4_000_000
      and ann.get(entry).body == sealed_reply.body
    expect bo.get(overlaps).body == empty_list
    listed = ann.get(overlaps)
    expect listed.int_at("items.size") == 1 and listed.int_at("left_out") == 2
    expect listed.json_at("items.0.own_targets") == list_of([sealed])
  })
}

test "a round takes 200 targets in all, and a standing plan doesn't fix its limits" {
  with_server(() => {
    curator = open_consortium(round_count: 3)
    ann = member(curator, "ann")
    plan = ["First", "Second"].map(name => through("2027-Q1", gene("wheat", name)))
    stand(ann, plan)
    expect put_round(curator, 1h, limit: 50_000_000).status() == 200
    seal(ann, List.filled_by(199, i => gene("wheat", "Gene{i}")))
    for _ in 0..2 {
      expect_selection(ann, round, plan[..1], plan[1..], 20_000_000)
      close_round()
    }
  })
}

test "a standing target is counted from the tables at each closing, and the record is for good" {
  with_server(() => {
    curator = open_consortium(round_count: 3)
    (ann, bo) = (member(curator, "ann"), member(curator, "bo"))
    plan = [through("2027-Q3", gene("wheat", "Lr99"))]
    stand(ann, plan)
    close_round()

    lr99 = wheat_at("Lr99", [location(1, 240_000_000)])
    expect post_genes(curator, [lr99]).status() == 204
    seal(bo, [stretch(1, 10)], next_round)
    close_round()
    expect bo.get("{next_round}/overlaps").body == empty_list
    for status in [204, 404] {
      expect_selection(ann, round, plan, [], 100_000)
      expect ann.get(overlaps).body == empty_list
      expect_selection(ann, next_round, [], plan, 0)
      expect_not_compared(ann, next_round, "over the round's limit")
      expect ann.delete(standing).status() == status
      kill()
      start([])
    }
  })
}

test "a plan that's set after a round has closed has no part in it" {
  with_server(() => {
    ann = member(open_consortium(round_count: 3), "ann")
    close_round()
    stand(ann, [through("2027-Q3", rht)])
    for part in ["overlaps", "standing"] { expect ann.get("{round}/{part}").status() == 404 }
  })
}

test "a standing stretch that's over the limit is left out of every round" {
  with_server(() => {
    (ann, plan) =
      (member(open_consortium(round_count: 3), "ann"), [through("2027-Q3", stretch(1, 6_000_000))])
    stand(ann, plan)
    for path in [round, next_round, third_round] {
      close_round()
      expect_selection(ann, path, [], plan, 0)
      expect_not_compared(ann, path, "over the round's limit")
    }
  })
}

test "a dismissed laboratory's targets are left out, and stand again once it's admitted" {
  has_entry = each(false, true)
  with_server(() => {
    curator = open_consortium(round_count: 3)
    (di, cy, plan) = (member(curator, "di"), member(curator, "cy"), [through("2027-Q3", rht)])
    stand(di, plan)
    if has_entry { seal(di, [stretch(1, 200_000)]) }
    for path in [round, next_round] { seal(cy, [gene("wheat", "Rht1")], path) }
    dismiss(curator, di)
    close_round()

    admit(curator, di)
    expect_not_compared(di, round, "wasn't a member")
    expect_selection(di, round, [], plan, if has_entry { 200_000 } else { 0 })
    expect cy.get(overlaps).body == empty_list
    close_round()
    expect [di, cy].map(lab => overlap_count(lab, next_round)) == [1, 1]
  })
}

test "an introduction gives sealed and standing targets alike, as they were at closing" {
  with_server(() => {
    curator = open_consortium(round_count: 3)
    (ann, bo, vrn) = (member(curator, "ann"), member(curator, "bo"), gene("wheat", "Vrn-A1"))
    seal(ann, [gene("wheat", "AnnsSecret"), vrn])
    stand(ann, [stretch(1, 6_000_000), rht, vrn, rht].map(one => through("2027-Q1", one)))
    seal(bo, [rht, vrn, stretch(1, 10)])
    close_round()
    stand(ann, [through("2027-Q3", gene("wheat", "Q"))])

    _ = introduce(ann, bo)
    expect bo.get(overlaps).json_at("items.0.partner.targets") == list_of([vrn, rht])
    expect ann.get(overlaps).json_at("items.0.own_targets") == list_of([vrn, rht])
    expect ann.get(overlaps).json_at("items.0.partner.targets") == list_of([rht, vrn])
  })
}

// ## An overlap continues

// Ann has agreed to their overlap in Q1, and Bo has then added Lr34. Returns the overlap's id.
fn ann_waits_for_bo(curator: TestClient) -> (TestClient, TestClient, Text) {
  (ann, bo) = (member(curator, "ann"), member(curator, "bo"))
  for lab in [ann, bo] { stand(lab, [through("2027-Q3", rht)]) }
  close_round()
  id = only_overlap(ann, round)
  expect ann.put("/overlaps/{id}/agreement", "").text_at("status") == "agreed"
  stand(bo, [rht, gene("wheat", "Lr34")].map(one => through("2027-Q3", one)))
  (ann, bo, id)
}

fn expect_continued(ann: TestClient, bo: TestClient, id: Str) {
  for (lab, status) in [(ann, "agreed"), (bo, "undecided")] {
    listed = lab.get("{next_round}/overlaps")
    expect only_overlap(lab, next_round) == id and listed.text_at("items.0.status") == status
    expect listed.text_at("items.0.quarter") == "2027-Q1"
    expect lab.get("{next_round}/overlaps?new=true").body == empty_list
  }
}

test "an overlap keeps its id and its agreements until its targets change" {
  with_server(() => {
    (ann, bo, id) = ann_waits_for_bo(open_consortium(round_count: 3))
    close_round()
    expect_continued(ann, bo, id)

    expect bo.put("/overlaps/{id}/agreement", "").text_at("status") == "introduced"
    for lab in [ann, bo] {
      listed = lab.get(overlaps)
      expect listed.text_at("items.0.status") == "introduced" and not listed.contains("through")
      expect lab.get("{next_round}/overlaps").body == listed.body
    }

    both = [rht, gene("wheat", "Lr34")]
    stand(ann, both.map(one => through("2027-Q3", one)))
    close_round()
    for lab in [ann, bo] {
      new = lab.get("/overlaps/{only_overlap(lab, third_round)}")
      expect not new.contains(id) and new.json_at("own_targets") == list_of(both)
      expect new.text_at("status") == "undecided" and not new.contains("partner")
      earlier = lab.get("/overlaps/{id}")
      for part in ["own_targets", "partner.targets"] {
        expect earlier.json_at(part) == list_of([rht])
      }
    }
  })
}

test "whatever fails during closing, an overlap continues once" {
  set_time_limit(5m)
  with_server(() => {
    curator = open_consortium(round_count: 3)
    (ann, bo, id) = ann_waits_for_bo(curator)
    expect put_round(curator, 1s, path: next_round).status() == 200
    simulate(() => wait(2s))
    expect becomes_true(5m, () => curator.get(next_round).text_at("status") == "closed")
    expect_continued(ann, bo, id)
    expect_selection(ann, next_round, [through("2027-Q3", rht)], [], 100_000)
  })
}

test "an agreement and a change of plan that race with closing each count wholly or not at all" {
  set_time_limit(5m)
  lead = each(0ms, 3ms, 10ms, 500ms)
  with_server(() => {
    curator = open_consortium(round_count: 3)
    (ann, bo, id) = ann_waits_for_bo(curator)
    expect put_round(curator, 1s, path: next_round).status() == 200
    (earlier, later) = ([through("2027-Q3", rht)], [through("2027-Q3", gene("wheat", "Q"))])
    replies = simulate(only: [], () => {
      wait(1s - lead)
      tasks.map_index(2, i => {
        if i == 0 { bo.put("/overlaps/{id}/agreement", "") } else { try_stand(ann, later) }
      })
    })

    wait(1m)
    expect replies[0].status() == 200
      and ann.get("/overlaps/{id}").text_at("status") == "introduced"
    if replies[1].status() != 200 { expect replies[1].text_at("error") == "round_closing" }
    expect ann.get(standing).json_at("targets")
      == list_of(if replies[1].status() == 200 { later } else { earlier })
    if ann.get("{next_round}/standing").json_at("taken") == list_of(earlier) {
      expect only_overlap(ann, next_round) == id
    } else {
      expect_selection(ann, next_round, later, [], 100_000)
      expect overlap_count(ann, next_round) == 0
    }
  })
}

test "a kill at any step of closing changes no answer" {
  steps = each(0..5)
  with_server(() => {
    curator = open_consortium(round_count: 3)
    (ann, bo, id) = ann_waits_for_bo(curator)
    expect put_round(curator, 1s, path: next_round).status() == 200
    set_disk_fault(:slow(1s))
    wait(1500ms + 1s * steps)
    kill()
    set_disk_fault(:ok)
    start([])
    wait(1m)
    expect_continued(ann, bo, id)
  })
}

test "overlaps continue if the server was down for both deadlines, or they're the same" {
  is_shared = each(false, true)
  with_server(() => {
    curator = open_consortium(round_count: 3)
    if is_shared {
      same_deadline = round_body(curator.get(round).text_at("closes_at"))
      expect curator.put(next_round, same_deadline).status() == 200
    }

    labs = List.filled_by(4, i => member(curator, "lab{i}"))
    for lab in labs { stand(lab, [through("2027-Q3", rht)]) }
    if not is_shared { kill() }
    wait(150m)
    if not is_shared { start([]) }
    wait(1m)
    for lab in labs {
      expect lab.get("{overlaps}?new=true").int_at("items.size") == 3
      expect lab.get("{next_round}/overlaps").body == lab.get(overlaps).body
    }
  })
}

test "order, repeats and sealing don't make a new overlap, and another spelling or grade does" {
  (vrn, other_name) = (gene("wheat", "Vrn-A1"), gene("wheat", "Rht-D1"))
  change = each("nothing", "spelling", "grade")
  with_server(() => {
    curator = open_consortium(round_count: 3)
    (ann, bo) = (member(curator, "ann"), member(curator, "bo"))
    equivalent = `{"crop":"wheat","name":"Rht-D1","group":"DELLA"}`
    expect post_genes(curator, [equivalent]).status() == 204
    seal(ann, [other_name, gene("wheat", "Vrn-A1", "yield")])
    stand(bo, [rht, vrn].map(one => through("2027-Q3", one)))
    close_round()

    again = gene("wheat", "Vrn-A1", if change == "spelling" { "Yield" } else { "yield" })
    seal(ann, [gene("wheat", "Q"), again, again], next_round)
    stand(ann, [through("2027-Q2", other_name)])
    if change == "grade" {
      expect curator.delete("/genes?crop=wheat&name=Rht-D1").status() == 204
      merged = `{"crop":"wheat","name":"Rht-B1","synonyms":["Rht-D1"]}`
      expect post_genes(curator, [merged]).status() == 204
    }

    close_round()
    expect (only_overlap(bo, next_round) == only_overlap(bo, round)) == (change == "nothing")
  })
}

test "a dismissal withdraws a pending agreement from a continued overlap" {
  with_server(() => {
    curator = open_consortium(round_count: 3)
    (ann, bo, id) = ann_waits_for_bo(curator)
    close_round()
    dismiss(curator, ann)
    expect bo.put("/overlaps/{id}/agreement", "").text_at("status") == "agreed"
    expect ann.get("{next_round}/overlaps").text_at("items.0.status") == "undecided"
  })
}

test "a list's pages have its continued and its new overlaps, or with ?new=true just the new" {
  with_server(() => {
    curator = open_consortium(round_count: 3)
    ann = member(curator, "ann")
    stand(ann, [rht, stretch(1, 6_000_000)].map(one => through("2027-Q3", one)))
    for i in 0..3 { stand(member(curator, "old{i}"), [through("2027-Q3", rht)]) }
    for i in 0..3 { seal(member(curator, "new{i}"), [rht], next_round) }
    close_round()
    close_round()

    path = "{next_round}/overlaps"
    earlier = paged(ann, "{overlaps}?new=true", 1, "id", left_out: 1)
    new = paged(ann, "{path}?new=true", 1, "id", left_out: 1)
    expect earlier.size == 3 and new.size == 3
    expect paged(ann, "{path}?new=false", 1, "id", left_out: 1) == (earlier + new).sorted()
    expect ann.get(path).body == ann.get("{path}?new=false").body
    for bad in ["", "1", "0", "on", "yes", "TRUE", "true&new=1", "1&new=true"] {
      expect ann.get("{path}?new={bad}").status() == 400
    }
  })
}

// ## The best overlaps first

// Its overlap with `rht` has this grade.
fn graded(grade: Str) -> Text {
  match grade {
    "high" => rht
    "medium" => gene("wheat", "Rht-B1", "height", "mapping")
    else => gene("wheat", "Rht-B1", "yield", "mapping")
  }
}

// Closes a round in which Ann meets a laboratory of each name and grade. Returns her and them.
fn ann_meets(labs: [(Str, Str)]) -> (TestClient, List<TestClient>) {
  curator = open_consortium()
  ann = member(curator, "ann")
  seal(ann, [rht])
  var others = List<TestClient>()
  for i, (lab_name, grade) in labs {
    other = member(curator, "lab{i}", lab_name)
    seal(other, [graded(grade)])
    others.push(other)
  }

  close_round()
  (ann, others)
}

test "?order=grade lists high, medium and low, on one page or on several" {
  with_server(() => {
    (ann, _) = ann_meets([("A", "low"), ("B", "high"), ("C", "medium")])
    listed = ann.get(by_grade)
    expect column(listed, "grade") == ["high", "medium", "low"]
    for limit in 1..=4 {
      expect paged(ann, by_grade, limit, "id") == column(listed, "id")
    }

    for i, id in column(listed, "id") {
      expect listed.json_at("items.{i}") == ann.get("/overlaps/{id}").body
    }
  })
}

test "within a grade, partners go by name, also with a restart between the pages" {
  with_server(() => {
    (ann, others) = ann_meets([
      ("Zea Group", "high"),
      ("barley lab", "high"),
      ("Oat Lab", "high"),
      ("Avena Unit", "medium"),
    ])
    for other in others { _ = introduce(ann, other) }
    expect_cereal_order(ann)
  })
}

test "in a grade, names go by code point, and those that tie by the overlap's id" {
  with_server(() => {
    (ann, others) =
      ann_meets([("Lab 9", "high"), ("oat lab", "high"), ("Lab 10", "high"), ("Oat Lab", "high")])
    for other in others { _ = introduce(ann, other) }
    ids = others.map(other => overlap_between(ann, other))
    for limit in 1..=4 {
      expect paged(ann, by_grade, limit, "id")
        == [ids[2], ids[0], min(ids[1], ids[3]), max(ids[1], ids[3])]
    }
  })
}

test "a continued overlap takes its place by grade, and ?new=true leaves it out" {
  with_server(() => {
    curator = open_consortium(round_count: 3)
    ann = member(curator, "ann")
    stand(ann, [rht, stretch(1, 6_000_000)].map(one => through("2027-Q3", one)))
    stand(member(curator, "bo"), [through("2027-Q3", graded("medium"))])
    seal(member(curator, "cy"), [graded("low")], next_round)
    seal(member(curator, "di"), [graded("high")], next_round)
    close_round()
    close_round()

    path = "{next_round}/overlaps?order=grade"
    expect column(ann.get(path), "quarter") == ["2027-Q2", "2027-Q1", "2027-Q2"]
    for limit in 1..=3 {
      expect paged(ann, path, limit, "grade", left_out: 1) == ["high", "medium", "low"]
      expect paged(ann, "{path}&new=true", limit, "grade", left_out: 1) == ["high", "low"]
    }
  })
}

// The model: pick out each grade in turn, first the strangers and then the partners by name.
fn ids_in_grade_order(plain: Reply) -> List<Text> {
  var ids = List<Text>()
  for grade in ["high", "medium", "low"] {
    var partners = List<(Text, Text)>()
    for i, id in column(plain, "id") {
      if plain.text_at("items.{i}.grade") != grade { continue }
      if plain.text_at("items.{i}.status") == "introduced" {
        partners.push((plain.text_at("items.{i}.partner.lab").trim().lower_ascii(), id))
      } else {
        ids.push(id)
      }
    }

    for (_, id) in partners.sorted() { ids.push(id) }
  }

  ids
}

test "whoever has agreed, the pages by grade are the plain list in the model's order" {
  with_server(() => {
    names: List<Str> = ["Oat", " zea", "avena", "OAT ", "Oat Lab", "Lab 9", "Lab 10"]
    grades: List<Str> = ["low", "high", "medium"]
    (ann, others) = ann_meets(List.filled_by(15, i => (names[i % 7], grades[i % 3])))
    for i, other in others {
      agreement = agreement_between(ann, other)
      if i % 5 != 0 { expect ann.put(agreement, "").status() == 200 }
      if i % 4 != 0 { expect other.put(agreement, "").status() == 200 }
      expect paged(ann, by_grade, i + 1, "id") == ids_in_grade_order(ann.get(overlaps))
    }

    expect paged(ann, by_grade, 1, "id") == ids_in_grade_order(ann.get(overlaps))
  })
}

test "an introduction between two pages by grade may repeat its overlap, and skips none" {
  (introduced, limit) = (each(0..3), each(1, 2))
  with_server(() => {
    (ann, others) = ann_meets([("Oat", "high"), ("Zea", "high"), ("Avena", "high")])
    before = column(ann.get(by_grade), "id")
    first = ann.get("{by_grade}&limit={limit}")
    moved = overlap_between(ann, others[introduced])
    _ = introduce(ann, others[introduced])
    rest = ann.get("{by_grade}&from={first.text_at("next")}")
    expect column(rest, "id") == before[limit..].filter(id => id != moved) + [moved]
  })
}

test "a `from` of another order or another's list gets the first page by grade" {
  with_server(() => {
    (ann, others) = ann_meets([("Oat", "high"), ("Zea", "medium"), ("Avena", "low")])
    whole = ann.get(by_grade)
    not_hers = overlap_between(others[0], others[1])
    plain_next = ann.get("{overlaps}?limit=1").text_at("next")
    for cursor in [plain_next, "u{not_hers}", "n{not_hers}", "u", "%C3%A9"] {
      expect ann.get("{by_grade}&from={cursor}").body == whole.body
    }

    ordered_next = ann.get("{by_grade}&limit=1").text_at("next")
    expect ann.get("{overlaps}?from={ordered_next}").body == ann.get(overlaps).body
  })
}

test "any order but grade is refused, and the list's other refusals are as they were" {
  with_server(() => {
    curator = open_consortium()
    (ann, bo, cy) = (member(curator, "ann"), member(curator, "bo"), member(curator, "cy"))
    for lab in [ann, bo] { seal(lab, [rht]) }
    dismiss(curator, bo)
    early = ann.get(by_grade)
    expect early.status() == 409 and early.text_at("error") == "not_closed"

    close_round()
    for bad in ["name", "GRADE", "", "grade+", "grade&order=name", "name&order=grade"] {
      expect ann.get("{overlaps}?order={bad}").status() == 400
    }

    for bad in ["limit=0", "limit=201", "new=", "new=1"] {
      expect ann.get("{by_grade}&{bad}").status() == 400
    }

    skipped = bo.get(by_grade)
    expect skipped.status() == 409 and skipped.text_at("error") == "not_compared"
    expect cy.get(by_grade).status() == 404 and anonymous().get(by_grade).status() == 401
    expect ann.get(by_grade).body == empty_list
  })
}

// ## Old data

// Each is a folder of test/old_stores. An earlier build wrote it in a scene, so its passwords only
// work in one.
type OldStore =
  | two_spellings
  | repeated_overlaps
  | introductions
  | two_curators
  | mistyped_limit
  | invisible_names

const old_files = embed "../test/old_stores/"

fn OldStore.file(self, name: Str) -> [u8] {
  (_, contents) = old_files.first_where(((path, _)) => path == "{@name}/{name}")
    else panic("the store has that file")
  contents
}

fn with_old_store(store: OldStore, settings: [Str] = curator_login, scenario: fn()) {
  files: List<(Str, [u8])> = [
    ("old/state.0", store.file("state.0")),
    ("old/state.1", store.file("state.1")),
  ]
  data_folder: List<Str> = ["DATA=old"]
  with_server_on(files, data_folder + settings, scenario)
}

// ## two_spellings

// The build of saved/0002 wrote this store.
// - IWGSC-2.1 has 1B, "4B" and "4B ", and Yr9 lies at 1B 1 to 240,000,000.
// - 2027-Q1 is open for an hour, with a limit of 5,000,000. Ann has sealed Yr9, Bo a stretch in it
//   and the start of "4B", and Cy the start of "4B ".
// - Di, Ann and Bo sealed one gene in 2026-Q3 and in 2026-Q4, and then Di was dismissed. Q3 has
//   closed. The server was killed while Q4 was closing, after Di's turn.

test "old entries keep their territory and are compared, and two old spellings stay apart" {
  with_old_store(:two_spellings, () => {
    labs = ["ann", "bo", "cy"].map(name => log_in(name))
    for _ in 0..2 {
      expect labs.map(lab => lab.get(entry).int_at("territory")) == [100_000, 600_001, 100_000]
      kill()
      start([])
    }

    close_round()
    expect labs.map(lab => lab.get(overlaps).int_at("items.size")) == [1, 1, 0]
    expect labs[0].get(overlaps).json_at("items.0.own_targets") == list_of([gene("wheat", "Yr9")])
  })
}

test "either of two old spellings can be corrected, and a third is refused" {
  with_old_store(:two_spellings, () => {
    curator = log_in("curator")
    expect becomes_true(1m, () => curator.get("/rounds/2026-Q4").text_at("status") == "closed")
    expect post_chromosomes(curator, [("IWGSC-2.1", "4B")], length: 500).status() == 204
    expect post_chromosomes(curator, [("IWGSC-2.1", "4B ")], length: 600).status() == 204
    expect_second_spelling(post_chromosomes(curator, [("IWGSC-2.1", "4b")]), 0, "4B")

    listed = curator.get("/chromosomes")
    expect listed.int_at("items.size") == 4
    expect listed.int_at("items.2.length") == 500 and listed.int_at("items.3.length") == 600
  })
}

test "a round that had closed in old data answers as it did" {
  with_old_store(:two_spellings, () => {
    lists = ["di", "ann", "bo"].map(name => log_in(name).get("/rounds/2026-Q3/overlaps"))
    expect lists.map(list => list.int_at("items.size")) == [0, 1, 1]
  })
}

test "a round that was closing in old data tells the laboratory that it had already skipped" {
  with_old_store(:two_spellings, () => {
    labs = ["di", "ann", "bo"].map(name => log_in(name))
    admit(log_in("curator"), labs[0])
    wait(1m)
    expect labs.map(lab => overlap_count(lab, "/rounds/2026-Q4")) == [none, 1, 1]
  })
}

// ## repeated_overlaps

// The build of saved/0005 wrote this store. Its five laboratories are members.
// - 2027-Q1, 2026-Q3 and 2026-Q4 have closed, in that order.
// - Ann and Bo sealed Rht-B1 in 2027-Q1, and were introduced. Cy has sealed nothing.
// - Di and Ed sealed Vrn-A1 in all three, and have an overlap in each. Di agreed to that of
//   2026-Q4.

test "old overlaps keep their rounds, their agreements and their introductions" {
  with_old_store(:repeated_overlaps, () => {
    told = log_in("ann").get(overlaps)
    expect told.int_at("items.size") == 1
    expect told.text_at("items.0.partner.lab") == "The bo laboratory"
    expect told.json_at("items.0.partner.targets") == list_of([gene("wheat", "Rht-B1")])

    di = log_in("di")
    for quarter in ["2026-Q3", "2026-Q4", "2027-Q1"] {
      listed = di.get("/rounds/{quarter}/overlaps")
      expect listed.int_at("items.size") == 1 and listed.text_at("items.0.quarter") == quarter
      expect listed.text_at("items.0.status")
        == if quarter == "2026-Q4" { "agreed" } else { "undecided" }
    }
  })
}

test "an overlap in old data continues, even after a gap, and only for the same two" {
  with_old_store(:repeated_overlaps, () => {
    [curator, ann, bo, cy] =
      ["curator", "ann", "bo", "cy"].map(name => log_in(name)) else panic("there are four")
    expect put_round(curator, 1h, path: next_round).status() == 201
    expect put_round(curator, 2h, path: third_round).status() == 201
    for lab in [ann, cy] { seal(lab, [rht], next_round) }
    close_round()
    with_cy = only_overlap(ann, next_round, "?new=true")
    expect only_overlap(ann, next_round) == with_cy
    expect ann.get("/overlaps/{with_cy}").text_at("status") == "undecided"

    seal(ann, [rht], third_round)
    stand(bo, [through("2027-Q3", rht)])
    seal(cy, [gene("wheat", "Rht1")], third_round)
    close_round()
    listed = ann.get("{third_round}/overlaps")
    expect listed.int_at("items.size") == 2 and not listed.contains(with_cy)
    expect listed.body.contains(ann.get(overlaps).json_at("items.0"))
    new = ann.get("/overlaps/{only_overlap(ann, third_round, "?new=true")}")
    expect new.text_at("quarter") == "2027-Q3" and new.text_at("status") == "undecided"
  })
}

test "of several old overlaps that fit, the one with the latest quarter continues" {
  with_old_store(:repeated_overlaps, () => {
    (di, ed) = (log_in("di"), log_in("ed"))
    expect put_round(log_in("curator"), 1h, path: next_round).status() == 201
    for lab in [di, ed] { seal(lab, [gene("wheat", "Vrn-A1")], next_round) }
    close_round()
    expect di.get("{next_round}/overlaps").body == di.get(overlaps).body
  })
}

// ## introductions

// The build of saved/0009 wrote this store, and sent Ann the list.json that's beside it.
// In 2027-Q1 she was introduced to "Zea Group", "barley lab" and "Oat Lab", whose overlaps are
// high, and to "Avena Unit", whose overlap is medium.

test "the plain list of old introductions is just what it was, and so is its `next`" {
  with_old_store(:introductions, () => {
    ann = log_in("ann")
    expect ann.get(overlaps).bytes() == OldStore.introductions.file("list.json")
    expect ann.get("{overlaps}?limit=2").text_at("next")
      == "EwHCYTRhMGU4M2NhNDE3Y2IwZmVhNmNkZTYyNTJkNzJjZTc5"
  })
}

test "old introductions are listed by grade and name" {
  with_old_store(:introductions, () => expect_cereal_order(log_in("ann")))
}

// ## two_curators

// The build of saved/0009 wrote this store. "curator" admitted Bo, and a restart added "carol".

test "of two curators in old data, both stay until a start names one" {
  is_named_at_once = each(true, false)
  former =
    as_user("curator").with_header("authorization", "Bearer [REDACTED]")
  bo = as_user("bo").with_header("authorization", "Bearer [REDACTED]")
  settings: List<Str> = if is_named_at_once {
    ["CURATOR_NAME=carol", "CURATOR_PASSWORD=carol password"]
  } else {
    []
  }

  with_old_store(:two_curators, settings, () => {
    if not is_named_at_once {
      restart_naming("bo")
      for curator in [former, log_in("carol")] { expect curator.get("/labs").status() == 200 }
      restart_naming("carol")
    }

    expect_only_carol_curates(former, bo)
  })
}

// ## mistyped_limit

// The build of saved/0009 wrote this store. 2027-Q1 is open for an hour, with a limit of
// 5,000,000,000 and a `gene_territory` of 1,000. Ann has sealed all of R's 4B, and Cy a stretch
// that meets Bo's standing one. Ann and Dee have SLR1 standing, and Dee 6,000,000 positions before
// it.

test "a limit in old data can be lowered, and an entry that's over it can be sealed again" {
  with_old_store(:mistyped_limit, () => {
    [ann, bo, cy, dee] =
      ["ann", "bo", "cy", "dee"].map(name => log_in(name)) else panic("there are four")
    expect put_round(log_in("curator"), 1h, limit: 5_000_000, gene_territory: 1_000).status() == 200
    expect try_seal(ann, [stretch(1, 700_000_000)]).text_at("error") == "too_much_territory"
    seal(ann, [rht])
    close_round()

    expect_selection(ann, round, [standing_slr1], [], 3_456)
    expect only_overlap(ann, round) == only_overlap(dee, round)
    expect ann.get(overlaps).text_at("items.0.grade") == "high"
    expect only_overlap(bo, round) == only_overlap(cy, round)
  })
}

// ## invisible_names

// The build of saved/0009 wrote this store. The invisible characters are in angle brackets.
// are in angle brackets.
// - The reference "<FEFF>R" has its own 4B, and R also has "4B<200B>".
// - Ann and Bo both have maize's "D8<200B>" standing, which is listed.
// - Barley's Sln1 has the synonym "Slender<00AD>1" and the group "DELLA<200B>".

test "old names with invisible characters still meet, and can be read, corrected and removed" {
  with_old_store(:invisible_names, () => {
    (curator, ann, bo) = (log_in("curator"), log_in("ann"), log_in("bo"))
    listed: List<(Str, Str)> = [("\u{feff}R", "4B"), ("\u{feff}R", "4D"), ("R", "4B\u{200b}")]
    expect post_chromosomes(curator, listed, length: 500).status() == 204
    expect put_round(curator, 1h, limit: 5_000_000, gene_territory: 1_000).status() == 201
    seal(ann, [stretch(1, 500, reference: "\u{feff}R")])
    expect try_seal(ann, [stretch(1, 501, reference: "\u{feff}R")]).text_at("error")
      == "unlisted_stretch"
    close_round()
    expect only_overlap(ann, round) == only_overlap(bo, round)

    sln1 = curator.get("/genes?crop=barley&name=Sln1").body
    expect post_genes(curator, [`{"crop":"barley","name":"Sln1","locations":[]}`]).status() == 204
    expect curator.get("/genes?crop=barley&name=Sln1").body == sln1

    d8 = "/genes?crop=maize&name=D8%E2%80%8B"
    expect ann.get(d8).text_at("name") == "D8\u{200b}"
    expect curator.delete(d8).status() == 204 and ann.get(d8).status() == 404
  })
}

// ## Secrets

// Each of these runs in two worlds that differ in one secret. The outsiders then try every route,
// and the test fails if they're sent anything different.

// two_worlds can't make up a standing plan, or a write that's always refused, so each scene ends by
// sending those.
fn send_guesses(outsiders: [TestClient]) {
  guess = `{"password":"a wrong guess","new_password":"another secret"}`
  for outsider in outsiders {
    expect outsider.post("/me/password", guess).status() is 401 | 403
    expect try_stand(outsider, [through("2027-Q4", rht)]).status() is 200 | 401 | 403
  }
}

// `introduced` is an agreement that can no longer be withdrawn.
fn try_writes_after_closing(outsiders: [TestClient], introduced: Str? = none) {
  send_guesses(outsiders)
  for outsider in outsiders {
    expect outsider.delete(entry).status() is 401 | 404 | 409
    if introduced is some(agreement) { expect outsider.delete(agreement).status() is 404 | 409 }
  }
}

test "before closing, nobody can tell what Ann has sealed, not even the curator" {
  set_time_limit(5m)
  two_worlds.run(with_server, worlds => {
    curator = open_consortium()
    (ann, bo) = (member(curator, "ann"), member(curator, "bo"))
    seal(bo, [gene("wheat", "Rht1")])
    _ = worlds.secretly_either(
      owner: ann,
      outsiders: [bo, curator, anonymous()],
      () => try_seal(ann, [gene("wheat", "Rht1")]),
      () => try_seal(ann, [stretch(1, 500_000), gene("rice", "Q")]),
    )
    send_guesses([bo, curator, anonymous()])
  })
}

test "after closing, Bo can't tell which overlapping target Ann chose, or what else she plans" {
  set_time_limit(5m)
  two_worlds.run(with_server, worlds => {
    curator = open_consortium()
    (ann, bo) = (member(curator, "ann"), member(curator, "bo"))
    seal(bo, [gene("wheat", "Rht1")])
    _ = worlds.secretly_either(
      owner: ann,
      outsiders: [bo, curator],
      () => try_seal(ann, [gene("rice", "SLR1")]),
      () => try_seal(ann, [gene("rice", "Q"), stretch(33_600_000, 33_700_000, method: "mapping")]),
    )
    close_round()
    id = bo.get(overlaps).text_at("items.0.id")
    expect bo.put("/overlaps/{id}/agreement", "").text_at("status") == "agreed"
    try_writes_after_closing([bo, curator])
  })
}

test "until Bo agrees, he can't tell whether Ann has" {
  set_time_limit(5m)
  two_worlds.run(
    with_server,
    worlds => {
      curator = open_consortium()
      (ann, bo, path) = ann_and_bo(curator)
      _ = worlds.secretly(
        owner: ann,
        outsiders: [bo, curator],
        () => ann.put("{path}/agreement", ""),
      )
      try_writes_after_closing([bo, curator])
    },
    except: ["PUT /overlaps/:id/agreement"],
  )
}

// Ann joined before Bo and Cy after him, so Bo is on a different side of the overlap in each world.
// His overlap with Dee gives his list a second page.
test "Bo can't tell whether the other laboratory is Ann or Cy" {
  set_time_limit(5m)
  two_worlds.run(with_server, worlds => {
    curator = open_consortium()
    [ann, bo, cy, dee] =
      ["ann", "bo", "cy", "dee"].map(name => member(curator, name)) else panic("there are four")
    seal(bo, [gene("wheat", "Rht1"), gene("wheat", "Q")])
    seal(dee, [gene("wheat", "Q")])
    _ = worlds.secretly_either(
      owner: ann,
      outsiders: [bo, dee, curator],
      () => try_seal(ann, [gene("rice", "SLR1")]),
      () => try_seal(cy, [gene("rice", "SLR1")]),
    )
    close_round()

    first = bo.get("{overlaps}?limit=1")
    second = bo.get("{overlaps}?limit=1&from={first.text_at("next")}")
    expect second.json_at("next") == "null"
    for page in [first, second] {
      agreement = "/overlaps/{page.text_at("items.0.id")}/agreement"
      expect bo.put(agreement, "").text_at("status") == "agreed"
    }

    try_writes_after_closing([bo, dee, curator])
  })
}

// Members may hear who has been dismissed, so a change in an overlap would say who it's with.
test "Bo can't tell from his overlap that Ann has been dismissed" {
  set_time_limit(5m)
  two_worlds.run(with_server, worlds => {
    curator = open_consortium()
    (ann, bo, _) = ann_and_bo(curator)
    membership = membership_path(ann)
    _ = worlds.secretly(owner: ann, outsiders: [bo], () => curator.delete(membership))
    try_writes_after_closing([bo])
  })
}

test "neither Cy nor the curator can tell that Di had an entry that was skipped" {
  set_time_limit(5m)
  two_worlds.run(with_server, worlds => {
    curator = open_consortium()
    (di, cy) = (member(curator, "di"), member(curator, "cy"))
    seal(cy, [gene("wheat", "Rht1")])
    _ = worlds.secretly(owner: di, outsiders: [cy, curator], () => try_seal(di, [
      gene("wheat", "Rht-B1"),
    ]))
    dismiss(curator, di)
    close_round()
    expect overlap_count(cy) == 0
    try_writes_after_closing([cy, curator])
  })
}

// In the other world she has sealed nothing that Cy meets, or nothing at all.
test "neither Cy nor the curator can tell that Ann's entry is over a lowered limit" {
  set_time_limit(5m)
  is_other_empty = each(false, true)
  two_worlds.run(with_server, worlds => {
    curator = open_consortium(gene_territory: 10_000)
    (ann, cy) = (member(curator, "ann"), member(curator, "cy"))
    seal(cy, [rht])
    seal(ann, [stretch(1, 5)])
    _ = worlds.secretly_either(
      owner: ann,
      outsiders: [cy, curator],
      () => try_seal(ann, [rht, stretch(1, 500_000)]),
      () => if is_other_empty { ann.delete(entry) } else { try_seal(ann, [stretch(1, 9)]) },
    )
    expect put_round(curator, 1h, limit: 100_000, gene_territory: 10_000).status() == 200
    close_round()
    expect overlap_count(cy) == 0
    try_writes_after_closing([cy, curator])
  })
}

test "until both agree, Bo can't tell what Ann's contact is" {
  set_time_limit(5m)
  has_bo_agreed = each(false, true)
  two_worlds.run(
    with_server,
    worlds => {
      curator = open_consortium()
      (ann, bo, path) = ann_and_bo(curator)
      expect (if has_bo_agreed { bo } else { ann }).put("{path}/agreement", "").status() == 200
      _ = worlds.secretly(
        owner: ann,
        outsiders: [bo, anonymous()],
        () => set_contact(ann, "the front office"),
      )
      try_writes_after_closing([bo, anonymous()])
    },
    except: if has_bo_agreed { [] } else { ["PUT /overlaps/:id/agreement"] },
  )
}

// Two worlds draw the same random ids, so they'd agree even on a list that was in the others'
// order. Here each of Bo's targets is shared with one laboratory, so his list shows the test that
// order. Two shuffles of ten are the same once in 3.6 million times.
test "the order of Bo's overlaps, and of their ids, doesn't follow who the others are" {
  with_server(() => {
    curator = open_consortium()
    expect put_round(curator, 1h, path: next_round).status() == 201
    bo = member(curator, "bo")
    shared = List.filled_by(10, i => gene("wheat", "Gene{i}"))
    for path in [round, next_round] { seal(bo, shared, path) }
    for i in 0..shared.size {
      // The trait differs, or the first round's overlaps would continue.
      other = member(curator, "lab{i}")
      for path in [round, next_round] { seal(other, [gene("wheat", "Gene{i}", path)], path) }
    }

    close_round()
    var orders = List<List<Text>>()
    for path in [round, next_round] {
      listed = bo.get("{path}/overlaps")
      expect listed.int_at("items.size") == shared.size
      expect column(listed, "id").is_sorted()
      orders.push(List.filled_by(shared.size, i => listed.json_at("items.{i}.own_targets.0")))
    }

    expect orders[0] != orders[1]
    for order in orders { expect order != shared and order != shared.reversed() }
  })
}

// Bo knows the Maize Lab, and not yet the Oat Lab. Ann's name is before both or after both.
test "until both agree, Bo can't tell Ann's name from his list by grade, or from its cursors" {
  set_time_limit(5m)
  has_bo_agreed = each(false, true)
  two_worlds.run(
    with_server,
    worlds => {
      curator = open_consortium()
      (bo, cy) = (member(curator, "bo"), member(curator, "cy", "Maize Lab"))
      di = member(curator, "di", "Oat Lab")
      _ = worlds.secretly_either(
        owner: curator,
        outsiders: [bo],
        () => try_join("ann", "Avena Unit"),
        () => try_join("ann", "Zea Group"),
      )
      ann = log_in("ann")
      admit(curator, ann)
      for lab in [ann, bo, cy, di] { seal(lab, [rht]) }
      close_round()
      introduced = introduce(bo, cy)
      first_to_agree = if has_bo_agreed { bo } else { ann }
      expect first_to_agree.put(agreement_between(ann, bo), "").text_at("status") == "agreed"

      // These are all the cursors that he could be sent, or could forge.
      cursors = column(bo.get(overlaps), "id").flat_map(id => ["u{id}", "n{id}"])
      expect cursors.size == 6
      worlds.also_get([by_grade, "{by_grade}&limit=1"])
      worlds.also_get(cursors.map(cursor => "{by_grade}&limit=1&from={cursor}"))
      try_writes_after_closing([bo], introduced)
    },
    except: if has_bo_agreed { [] } else { ["PUT /overlaps/:id/agreement"] },
  )
}

// ## Secrets after an introduction

// The shared target is at another position in each world. Cy overlaps with Ann's others in one.
test "a partner can't tell what else is in Ann's entry, or whom else she overlaps with" {
  set_time_limit(5m)
  two_worlds.run(with_server, worlds => {
    curator = open_consortium()
    (ann, bo, cy) = (member(curator, "ann"), member(curator, "bo"), member(curator, "cy"))
    seal(bo, [gene("rice", "BosSecret"), gene("rice", "SLR1")])
    seal(cy, [gene("wheat", "Q")])
    _ = worlds.secretly_either(
      owner: ann,
      outsiders: [bo, curator],
      () => try_seal(ann, [gene("wheat", "Rht1"), gene("wheat", "Vrn-A1")]),
      () => try_seal(ann, [gene("wheat", "Q"), stretch(1, 500_000), gene("wheat", "Rht1")]),
    )
    close_round()
    introduced = introduce(ann, bo)
    expect bo.get(overlaps).json_at("items.0.partner.targets") == list_of([gene("wheat", "Rht1")])
    try_writes_after_closing([bo, curator], introduced)
  })
}

test "a partner can't tell whether Ann has sealed an entry for the next quarter" {
  set_time_limit(5m)
  two_worlds.run(with_server, worlds => {
    curator = open_consortium()
    (ann, bo, _) = ann_and_bo(curator)
    introduced = introduce(ann, bo)
    expect put_round(curator, 1h, path: next_round).status() == 201
    seal(bo, [gene("rice", "SLR1")], next_round)
    _ = worlds.secretly(
      owner: ann,
      outsiders: [bo, curator],
      () => try_seal(ann, [gene("wheat", "Rht1")], next_round),
    )
    try_writes_after_closing([bo, curator], introduced)
  })
}

// Ann writes her gene another way, so their overlap doesn't continue.
test "a partner can't tell whether his new overlap in another quarter is with Ann again" {
  set_time_limit(5m)
  two_worlds.run(with_server, worlds => {
    curator = open_consortium()
    (ann, bo, _) = ann_and_bo(curator)
    introduced = introduce(ann, bo)
    cy = member(curator, "cy")
    expect put_round(curator, 1h, path: next_round).status() == 201
    seal(bo, [gene("rice", "SLR1")], next_round)
    _ = worlds.secretly_either(
      owner: ann,
      outsiders: [bo, curator],
      () => try_seal(ann, [gene("wheat", "Rht-B1")], next_round),
      () => try_seal(cy, [gene("wheat", "Rht1")], next_round),
    )
    close_round()
    id = bo.get("{next_round}/overlaps").text_at("items.0.id")
    expect bo.put("/overlaps/{id}/agreement", "").text_at("status") == "agreed"
    try_writes_after_closing([bo, curator], introduced)
  })
}

// All three plan the same gene. Cy is waiting for Bo, and may already know Ann.
test "a third laboratory that overlaps with both can't tell that Ann and Bo were introduced" {
  set_time_limit(5m)
  does_cy_know_ann = each(false, true)
  two_worlds.run(with_server, worlds => {
    curator = open_consortium()
    (ann, bo, cy) = (member(curator, "ann"), member(curator, "bo"), member(curator, "cy"))
    for lab in [ann, bo, cy] { seal(lab, [gene("wheat", "Rht1")]) }
    close_round()
    introduced: Text? = if does_cy_know_ann { introduce(ann, cy) } else { none }
    expect cy.put(agreement_between(cy, bo), "").text_at("status") == "agreed"

    agreement = agreement_between(ann, bo)
    expect ann.put(agreement, "").text_at("status") == "agreed"
    last = worlds.secretly(owner: bo, outsiders: [cy, curator], () => bo.put(agreement, ""))
    expect last.text_at("status") == "introduced"
    try_writes_after_closing([cy, curator], introduced)
  })
}

test "a third laboratory that overlaps with both learns nothing from their introduction" {
  set_time_limit(5m)
  two_worlds.run(with_server, worlds => {
    curator = open_consortium()
    (ann, bo, cy) = (member(curator, "ann"), member(curator, "bo"), member(curator, "cy"))
    for lab in [bo, cy] { seal(lab, [gene("wheat", "Rht1"), gene("wheat", "Q")]) }
    _ = worlds.secretly_either(
      owner: ann,
      outsiders: [cy, curator],
      () => try_seal(ann, [gene("rice", "SLR1")]),
      () => try_seal(ann, [gene("rice", "Q"), stretch(33_600_000, 33_700_000, method: "mapping")]),
    )
    close_round()
    _ = introduce(ann, bo)
    introduced = introduce(bo, cy)
    expect cy.put(agreement_between(cy, ann), "").text_at("status") == "agreed"
    try_writes_after_closing([cy, curator], introduced)
  })
}

// ## Secrets of a standing plan

test "before closing, nobody can tell that Ann has a standing plan" {
  set_time_limit(5m)
  two_worlds.run(with_server, worlds => {
    curator = open_consortium()
    (ann, bo) = (member(curator, "ann"), member(curator, "bo"))
    stand(bo, [through("2027-Q3", rht)])
    _ = worlds.secretly(owner: ann, outsiders: [bo, curator], () => try_stand(ann, [
      through("2027-Q3", rht),
    ]))
    expect put_round(curator, 1h, limit: 2 * usual_limit).status() == 200
    send_guesses([bo, curator])
  })
}

// Bo would meet both her target that's left out and the one that has expired.
test "a partner can't tell a standing plan from an entry of its taken targets" {
  set_time_limit(5m)
  two_worlds.run(with_server, worlds => {
    curator = open_consortium()
    (ann, bo, vrn) = (member(curator, "ann"), member(curator, "bo"), gene("wheat", "Vrn-A1"))
    seal(bo, [rht, vrn, stretch(1, 10)])
    plan = [through("2026-Q4", vrn), through("2027-Q1", stretch(1, 6_000_000))]
      + ["2027-Q1", "2030-Q4"].map(quarter => through(quarter, rht))
    _ = worlds.secretly_either(
      owner: ann,
      outsiders: [bo, curator],
      () => try_seal(ann, [rht]),
      () => try_stand(ann, plan),
    )
    close_round()
    try_writes_after_closing([bo, curator], introduce(ann, bo))
  })
}

test "neither Cy nor the curator can tell that Di had a standing plan that was skipped" {
  set_time_limit(5m)
  two_worlds.run(with_server, worlds => {
    curator = open_consortium()
    (di, cy) = (member(curator, "di"), member(curator, "cy"))
    seal(cy, [gene("wheat", "Rht1")])
    _ = worlds.secretly(owner: di, outsiders: [cy, curator], () => try_stand(di, [
      through("2027-Q3", rht),
    ]))
    dismiss(curator, di)
    close_round()
    expect overlap_count(cy) == 0
    try_writes_after_closing([cy, curator])
  })
}

test "a continued overlap doesn't tell Bo how long Ann's target stands, or what else she added" {
  set_time_limit(5m)
  two_worlds.run(with_server, worlds => {
    curator = open_consortium()
    (ann, bo, path) = ann_and_bo(curator)
    expect put_round(curator, 1h, path: next_round).status() == 201
    seal(bo, [gene("rice", "SLR1", "lodging")], next_round)
    _ = worlds.secretly_either(
      owner: ann,
      outsiders: [bo, curator],
      () => try_seal(ann, [gene("wheat", "Rht1")], next_round),
      () => try_stand(
        ann,
        [gene("wheat", "Q"), gene("wheat", "Rht1")].map(one => through("2030-Q4", one)),
      ),
    )
    close_round()
    expect "/overlaps/{only_overlap(bo, next_round)}" == path
    try_writes_after_closing([bo, curator], introduce(ann, bo))
  })
}

// ## Every route

// Gives `lab` an overlap with a partner, in a round that no other customer has used.
fn overlap_in_past_round(curator: TestClient, lab: TestClient, name: Str) {
  past_round = "/rounds/{2000 + curator.get("/rounds").int_at("items.size")}-Q1"
  partner = member(curator, "{name}-partner")
  expect put_round(curator, 5s, path: past_round).status() == 201
  for each_lab in [lab, partner] { seal(each_lab, [gene("wheat", "{name}-0")], past_round) }
  wait(6s)
  id = lab.get("{past_round}/overlaps").text_at("items.0.id")
  expect lab.get("/overlaps/{id}").status() == 200
}

fn set_up_customer(name: Str) -> Customer {
  curator = log_in("curator")
  load_tables(curator)
  expect curator.delete("/genes?crop=wheat&name=Vrn-A1").status() == 204
  _ = put_round(curator, 24h)
  same_password =
    json.object().put("password", "{name} password").put("new_password", "{name} password")
  expect member(curator, name).post("/me/password", same_password.finish()).status() == 200
  (owner, spare) = (log_in(name), log_in(name))
  expect owner.get("/genes?crop=wheat&name=Rht1").status() == 200
  overlap_in_past_round(curator, owner, name)
  stand(owner, [through("2027-Q4", stretch(1, 5))])
  stand(owner, [through("2027-Q4", gene("wheat", "{name}-2"))])
  seal(owner, [stretch(1, 5)])
  seal(owner, [gene("wheat", "{name}-1")])
  Customer {
    people: [owner],
    staff: [curator],
    staff_only: ["/labs/*", "POST /chromosomes", "POST DELETE /genes", "PUT /rounds/:quarter"],
    leavers: [(spare, spare.new_request("POST", "/logout", ""))],
  }
}

test "each route keeps laboratories apart" {
  set_time_limit(5m)

  // The tables and the rounds are the whole consortium's.
  access_test.run(with_server, set_up_customer, [
    :shared("/chromosomes"),
    :shared("/genes"),
    :shared("GET /rounds"),
    :shared("GET /rounds/:quarter"),
    :shared_input("/rounds/:quarter/*", "quarter"),
  ])
}

// Sends every write, each in a session of its own and under a new idempotency key, and returns the
// routes that accepted it. Ending with a new password leaves the caller just one session.
fn send_every_write(name: Str, ids: [Text], pass: Int) -> List<Text> {
  var accepted = List<Text>()
  for (method, pattern) in served_routes().sorted_by(route => route.1 == "/me/password") {
    if method == "GET" { continue }
    route = "{method} {pattern}"
    query = if route == "DELETE /genes" { "?crop=rice&name=SLR1" } else { "" }
    for i, path in fill_in_path(pattern, ids) {
      sender = log_in(name).with_header("idempotency-key", "{pass}-{method}-{pattern}-{i}")
      if sender.call(method, path + query, valid_body(route, name)).status() < 300 {
        accepted.push(route)
      }
    }
  }

  accepted
}

test "no caller makes the store grow by sending the same writes again" {
  set_time_limit(5m)
  with_server(() => {
    curator = open_consortium()
    (_, _, overlap) = ann_and_bo(curator)
    expect put_round(curator, 24h, path: next_round).status() == 201
    _ = join("applicant")
    other_id = join("cy").get("/me").text_at("id")
    ids: List<Text> = ["2027-Q2", overlap.trim_prefix("/overlaps/"), other_id]

    var accepted = Set<Text>(), sizes = List<Int>()
    for pass in 0..3 {
      for name in ["applicant", "ann", "curator"] {
        accepted.extend(send_every_write(name, ids, pass))
      }

      sizes.push(stored_rows().size)
    }

    for (method, pattern) in served_routes() {
      expect method == "GET" or accepted.has("{method} {pattern}")
    }

    expect sizes[2] == sizes[1]
  })
}

// This fails if a generated request breaks a rule in state.stet, causes a panic or gets a 500.
test "no sequence of requests breaks a rule" (seed: request_search.Seed) {
  set_time_limit(5m)
  request_search.run(with_server, seed, set_up_customer)
}
