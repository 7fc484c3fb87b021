// These tests run the real server on a simulated network, disk and clock.
import json
import server/access_test { Customer }
import server/request_search
import server/scenarios {
  TestClient, anonymous, as_user, becomes_true, fill_in_path, kill, served_routes, start,
  stored_rows, wait,
}
import server/two_worlds
import ./scenes/helpers {
  admit, agreement_between, ann_and_bo, by_grade, close_round, column, dismiss, entry,
  expect_cereal_order, expect_only_carol_curates, expect_second_spelling, expect_selection, gene,
  introduce, join, list_of, load_tables, log_in, member, membership_path, next_round, only_overlap,
  open_consortium, overlap_count, overlaps, post_chromosomes, post_genes, put_round, restart_naming,
  rht, round, seal, set_contact, stand, standing_slr1, stretch, third_round, through, try_join,
  try_seal, try_stand, usual_limit, valid_body,
}

with scenarios

pub const curator_login: [Str; 2] = ["CURATOR_NAME=curator", "CURATOR_PASSWORD=curator password"]

// Runs a scene with these environment variables, on a disk that has these files.
pub fn with_server_on(files: [(Str, [u8])], settings: [Str], scenario: fn()) {
  scenarios.run(main, settings: settings, files: files, scenario)
}

pub fn with_server(scenario: fn()) { with_server_on([], curator_login, scenario) }

// ## Old data

// Each is a folder of test/old_stores. An earlier build wrote it in a scene, so its passwords only
// work in one.
type OldStore =
  | two_spellings
  | repeated_overlaps
  | introductions
  | two_curators
  | mistyped_limit
  | invisible_names

const old_files = embed "../test/old_stores/"

fn OldStore.file(self, name: Str) -> [u8] {
  (_, contents) = old_files.first_where(((path, _)) => path == "{@name}/{name}")
    else panic("the store has that file")
  contents
}

fn with_old_store(store: OldStore, settings: [Str] = curator_login, scenario: fn()) {
  files: List<(Str, [u8])> = [
    ("old/state.0", store.file("state.0")),
    ("old/state.1", store.file("state.1")),
  ]
  data_folder: List<Str> = ["DATA=old"]
  with_server_on(files, data_folder + settings, scenario)
}

// ## two_spellings

// The build of saved/0002 wrote this store.
// - IWGSC-2.1 has 1B, "4B" and "4B ", and Yr9 lies at 1B 1 to 240,000,000.
// - 2027-Q1 is open for an hour, with a limit of 5,000,000. Ann has sealed Yr9, Bo a stretch in it
//   and the start of "4B", and Cy the start of "4B ".
// - Di, Ann and Bo sealed one gene in 2026-Q3 and in 2026-Q4, and then Di was dismissed. Q3 has
//   closed. The server was killed while Q4 was closing, after Di's turn.

test "old entries keep their territory and are compared, and two old spellings stay apart" {
  with_old_store(:two_spellings, () => {
    labs = ["ann", "bo", "cy"].map(name => log_in(name))
    for _ in 0..2 {
      expect labs.map(lab => lab.get(entry).int_at("territory")) == [100_000, 600_001, 100_000]
      kill()
      start([])
    }

    close_round()
    expect labs.map(lab => lab.get(overlaps).int_at("items.size")) == [1, 1, 0]
    expect labs[0].get(overlaps).json_at("items.0.own_targets") == list_of([gene("wheat", "Yr9")])
  })
}

test "either of two old spellings can be corrected, and a third is refused" {
  with_old_store(:two_spellings, () => {
    curator = log_in("curator")
    expect becomes_true(1m, () => curator.get("/rounds/2026-Q4").text_at("status") == "closed")
    expect post_chromosomes(curator, [("IWGSC-2.1", "4B")], length: 500).status() == 204
    expect post_chromosomes(curator, [("IWGSC-2.1", "4B ")], length: 600).status() == 204
    expect_second_spelling(post_chromosomes(curator, [("IWGSC-2.1", "4b")]), 0, "4B")

    listed = curator.get("/chromosomes")
    expect listed.int_at("items.size") == 4
    expect listed.int_at("items.2.length") == 500 and listed.int_at("items.3.length") == 600
  })
}

test "a round that had closed in old data answers as it did" {
  with_old_store(:two_spellings, () => {
    lists = ["di", "ann", "bo"].map(name => log_in(name).get("/rounds/2026-Q3/overlaps"))
    expect lists.map(list => list.int_at("items.size")) == [0, 1, 1]
  })
}

test "a round that was closing in old data tells the laboratory that it had already skipped" {
  with_old_store(:two_spellings, () => {
    labs = ["di", "ann", "bo"].map(name => log_in(name))
    admit(log_in("curator"), labs[0])
    wait(1m)
    expect labs.map(lab => overlap_count(lab, "/rounds/2026-Q4")) == [none, 1, 1]
  })
}

// ## repeated_overlaps

// The build of saved/0005 wrote this store. Its five laboratories are members.
// - 2027-Q1, 2026-Q3 and 2026-Q4 have closed, in that order.
// - Ann and Bo sealed Rht-B1 in 2027-Q1, and were introduced. Cy has sealed nothing.
// - Di and Ed sealed Vrn-A1 in all three, and have an overlap in each. Di agreed to that of
//   2026-Q4.

test "old overlaps keep their rounds, their agreements and their introductions" {
  with_old_store(:repeated_overlaps, () => {
    told = log_in("ann").get(overlaps)
    expect told.int_at("items.size") == 1
    expect told.text_at("items.0.partner.lab") == "The bo laboratory"
    expect told.json_at("items.0.partner.targets") == list_of([gene("wheat", "Rht-B1")])

    di = log_in("di")
    for quarter in ["2026-Q3", "2026-Q4", "2027-Q1"] {
      listed = di.get("/rounds/{quarter}/overlaps")
      expect listed.int_at("items.size") == 1 and listed.text_at("items.0.quarter") == quarter
      expect listed.text_at("items.0.status")
        == if quarter == "2026-Q4" { "agreed" } else { "undecided" }
    }
  })
}

test "an overlap in old data continues, even after a gap, and only for the same two" {
  with_old_store(:repeated_overlaps, () => {
    [curator, ann, bo, cy] =
      ["curator", "ann", "bo", "cy"].map(name => log_in(name)) else panic("there are four")
    expect put_round(curator, 1h, path: next_round).status() == 201
    expect put_round(curator, 2h, path: third_round).status() == 201
    for lab in [ann, cy] { seal(lab, [rht], next_round) }
    close_round()
    with_cy = only_overlap(ann, next_round, "?new=true")
    expect only_overlap(ann, next_round) == with_cy
    expect ann.get("/overlaps/{with_cy}").text_at("status") == "undecided"

    seal(ann, [rht], third_round)
    stand(bo, [through("2027-Q3", rht)])
    seal(cy, [gene("wheat", "Rht1")], third_round)
    close_round()
    listed = ann.get("{third_round}/overlaps")
    expect listed.int_at("items.size") == 2 and not listed.contains(with_cy)
    expect listed.body.contains(ann.get(overlaps).json_at("items.0"))
    new = ann.get("/overlaps/{only_overlap(ann, third_round, "?new=true")}")
    expect new.text_at("quarter") == "2027-Q3" and new.text_at("status") == "undecided"
  })
}

test "of several old overlaps that fit, the one with the latest quarter continues" {
  with_old_store(:repeated_overlaps, () => {
    (di, ed) = (log_in("di"), log_in("ed"))
    expect put_round(log_in("curator"), 1h, path: next_round).status() == 201
    for lab in [di, ed] { seal(lab, [gene("wheat", "Vrn-A1")], next_round) }
    close_round()
    expect di.get("{next_round}/overlaps").body == di.get(overlaps).body
  })
}

// ## introductions

// The build of saved/0009 wrote this store, and sent Ann the list.json that's beside it.
// In 2027-Q1 she was introduced to "Zea Group", "barley lab" and "Oat Lab", whose overlaps are
// high, and to "Avena Unit", whose overlap is medium.

test "the plain list of old introductions is just what it was, and so is its `next`" {
  with_old_store(:introductions, () => {
    ann = log_in("ann")
    expect ann.get(overlaps).bytes() == OldStore.introductions.file("list.json")
    expect ann.get("{overlaps}?limit=2").text_at("next")
      == "EwHCYTRhMGU4M2NhNDE3Y2IwZmVhNmNkZTYyNTJkNzJjZTc5"
  })
}

test "old introductions are listed by grade and name" {
  with_old_store(:introductions, () => expect_cereal_order(log_in("ann")))
}

// ## two_curators

// The build of saved/0009 wrote this store. "curator" admitted Bo, and a restart added "carol".

test "of two curators in old data, both stay until a start names one" {
  is_named_at_once = each(true, false)
  former =
    as_user("curator").with_header("authorization", "Bearer [REDACTED]")
  bo = as_user("bo").with_header("authorization", "Bearer [REDACTED]")
  settings: List<Str> = if is_named_at_once {
    ["CURATOR_NAME=carol", "CURATOR_PASSWORD=carol password"]
  } else {
    []
  }

  with_old_store(:two_curators, settings, () => {
    if not is_named_at_once {
      restart_naming("bo")
      for curator in [former, log_in("carol")] { expect curator.get("/labs").status() == 200 }
      restart_naming("carol")
    }

    expect_only_carol_curates(former, bo)
  })
}

// ## mistyped_limit

// The build of saved/0009 wrote this store. 2027-Q1 is open for an hour, with a limit of
// 5,000,000,000 and a `gene_territory` of 1,000. Ann has sealed all of R's 4B, and Cy a stretch
// that meets Bo's standing one. Ann and Dee have SLR1 standing, and Dee 6,000,000 positions before
// it.

test "a limit in old data can be lowered, and an entry that's over it can be sealed again" {
  with_old_store(:mistyped_limit, () => {
    [ann, bo, cy, dee] =
      ["ann", "bo", "cy", "dee"].map(name => log_in(name)) else panic("there are four")
    expect put_round(log_in("curator"), 1h, limit: 5_000_000, gene_territory: 1_000).status() == 200
    expect try_seal(ann, [stretch(1, 700_000_000)]).text_at("error") == "too_much_territory"
    seal(ann, [rht])
    close_round()

    expect_selection(ann, round, [standing_slr1], [], 3_456)
    expect only_overlap(ann, round) == only_overlap(dee, round)
    expect ann.get(overlaps).text_at("items.0.grade") == "high"
    expect only_overlap(bo, round) == only_overlap(cy, round)
  })
}

// ## invisible_names

// The build of saved/0009 wrote this store. The invisible characters are in angle brackets.
// are in angle brackets.
// - The reference "<FEFF>R" has its own 4B, and R also has "4B<200B>".
// - Ann and Bo both have maize's "D8<200B>" standing, which is listed.
// - Barley's Sln1 has the synonym "Slender<00AD>1" and the group "DELLA<200B>".

test "old names with invisible characters still meet, and can be read, corrected and removed" {
  with_old_store(:invisible_names, () => {
    (curator, ann, bo) = (log_in("curator"), log_in("ann"), log_in("bo"))
    listed: List<(Str, Str)> = [("\u{feff}R", "4B"), ("\u{feff}R", "4D"), ("R", "4B\u{200b}")]
    expect post_chromosomes(curator, listed, length: 500).status() == 204
    expect put_round(curator, 1h, limit: 5_000_000, gene_territory: 1_000).status() == 201
    seal(ann, [stretch(1, 500, reference: "\u{feff}R")])
    expect try_seal(ann, [stretch(1, 501, reference: "\u{feff}R")]).text_at("error")
      == "unlisted_stretch"
    close_round()
    expect only_overlap(ann, round) == only_overlap(bo, round)

    sln1 = curator.get("/genes?crop=barley&name=Sln1").body
    expect post_genes(curator, [`{"crop":"barley","name":"Sln1","locations":[]}`]).status() == 204
    expect curator.get("/genes?crop=barley&name=Sln1").body == sln1

    d8 = "/genes?crop=maize&name=D8%E2%80%8B"
    expect ann.get(d8).text_at("name") == "D8\u{200b}"
    expect curator.delete(d8).status() == 204 and ann.get(d8).status() == 404
  })
}

// ## Secrets

// Each of these runs in two worlds that differ in one secret. The outsiders then try every route,
// and the test fails if they're sent anything different.

// two_worlds can't make up a standing plan, or a write that's always refused, so each scene ends by
// sending those.
fn send_guesses(outsiders: [TestClient]) {
  guess = `{"password":"a wrong guess","new_password":"another secret"}`
  for outsider in outsiders {
    expect outsider.post("/me/password", guess).status() is 401 | 403
    expect try_stand(outsider, [through("2027-Q4", rht)]).status() is 200 | 401 | 403
  }
}

// `introduced` is an agreement that can no longer be withdrawn.
fn try_writes_after_closing(outsiders: [TestClient], introduced: Str? = none) {
  send_guesses(outsiders)
  for outsider in outsiders {
    expect outsider.delete(entry).status() is 401 | 404 | 409
    if introduced is some(agreement) { expect outsider.delete(agreement).status() is 404 | 409 }
  }
}

test "before closing, nobody can tell what Ann has sealed, not even the curator" {
  set_time_limit(5m)
  two_worlds.run(with_server, worlds => {
    curator = open_consortium()
    (ann, bo) = (member(curator, "ann"), member(curator, "bo"))
    seal(bo, [gene("wheat", "Rht1")])
    _ = worlds.secretly_either(
      owner: ann,
      outsiders: [bo, curator, anonymous()],
      () => try_seal(ann, [gene("wheat", "Rht1")]),
      () => try_seal(ann, [stretch(1, 500_000), gene("rice", "Q")]),
    )
    send_guesses([bo, curator, anonymous()])
  })
}

test "after closing, Bo can't tell which overlapping target Ann chose, or what else she plans" {
  set_time_limit(5m)
  two_worlds.run(with_server, worlds => {
    curator = open_consortium()
    (ann, bo) = (member(curator, "ann"), member(curator, "bo"))
    seal(bo, [gene("wheat", "Rht1")])
    _ = worlds.secretly_either(
      owner: ann,
      outsiders: [bo, curator],
      () => try_seal(ann, [gene("rice", "SLR1")]),
      () => try_seal(ann, [gene("rice", "Q"), stretch(33_600_000, 33_700_000, method: "mapping")]),
    )
    close_round()
    id = bo.get(overlaps).text_at("items.0.id")
    expect bo.put("/overlaps/{id}/agreement", "").text_at("status") == "agreed"
    try_writes_after_closing([bo, curator])
  })
}

test "until Bo agrees, he can't tell whether Ann has" {
  set_time_limit(5m)
  two_worlds.run(
    with_server,
    worlds => {
      curator = open_consortium()
      (ann, bo, path) = ann_and_bo(curator)
      _ = worlds.secretly(
        owner: ann,
        outsiders: [bo, curator],
        () => ann.put("{path}/agreement", ""),
      )
      try_writes_after_closing([bo, curator])
    },
    except: ["PUT /overlaps/:id/agreement"],
  )
}

// Ann joined before Bo and Cy after him, so Bo is on a different side of the overlap in each world.
// His overlap with Dee gives his list a second page.
test "Bo can't tell whether the other laboratory is Ann or Cy" {
  set_time_limit(5m)
  two_worlds.run(with_server, worlds => {
    curator = open_consortium()
    [ann, bo, cy, dee] =
      ["ann", "bo", "cy", "dee"].map(name => member(curator, name)) else panic("there are four")
    seal(bo, [gene("wheat", "Rht1"), gene("wheat", "Q")])
    seal(dee, [gene("wheat", "Q")])
    _ = worlds.secretly_either(
      owner: ann,
      outsiders: [bo, dee, curator],
      () => try_seal(ann, [gene("rice", "SLR1")]),
      () => try_seal(cy, [gene("rice", "SLR1")]),
    )
    close_round()

    first = bo.get("{overlaps}?limit=1")
    second = bo.get("{overlaps}?limit=1&from={first.text_at("next")}")
    expect second.json_at("next") == "null"
    for page in [first, second] {
      agreement = "/overlaps/{page.text_at("items.0.id")}/agreement"
      expect bo.put(agreement, "").text_at("status") == "agreed"
    }

    try_writes_after_closing([bo, dee, curator])
  })
}

// Members may hear who has been dismissed, so a change in an overlap would say who it's with.
test "Bo can't tell from his overlap that Ann has been dismissed" {
  set_time_limit(5m)
  two_worlds.run(with_server, worlds => {
    curator = open_consortium()
    (ann, bo, _) = ann_and_bo(curator)
    membership = membership_path(ann)
    _ = worlds.secretly(owner: ann, outsiders: [bo], () => curator.delete(membership))
    try_writes_after_closing([bo])
  })
}

test "neither Cy nor the curator can tell that Di had an entry that was skipped" {
  set_time_limit(5m)
  two_worlds.run(with_server, worlds => {
    curator = open_consortium()
    (di, cy) = (member(curator, "di"), member(curator, "cy"))
    seal(cy, [gene("wheat", "Rht1")])
    _ = worlds.secretly(owner: di, outsiders: [cy, curator], () => try_seal(di, [
      gene("wheat", "Rht-B1"),
    ]))
    dismiss(curator, di)
    close_round()
    expect overlap_count(cy) == 0
    try_writes_after_closing([cy, curator])
  })
}

// In the other world she has sealed nothing that Cy meets, or nothing at all.
test "neither Cy nor the curator can tell that Ann's entry is over a lowered limit" {
  set_time_limit(5m)
  is_other_empty = each(false, true)
  two_worlds.run(with_server, worlds => {
    curator = open_consortium(gene_territory: 10_000)
    (ann, cy) = (member(curator, "ann"), member(curator, "cy"))
    seal(cy, [rht])
    seal(ann, [stretch(1, 5)])
    _ = worlds.secretly_either(
      owner: ann,
      outsiders: [cy, curator],
      () => try_seal(ann, [rht, stretch(1, 500_000)]),
      () => if is_other_empty { ann.delete(entry) } else { try_seal(ann, [stretch(1, 9)]) },
    )
    expect put_round(curator, 1h, limit: 100_000, gene_territory: 10_000).status() == 200
    close_round()
    expect overlap_count(cy) == 0
    try_writes_after_closing([cy, curator])
  })
}

test "until both agree, Bo can't tell what Ann's contact is" {
  set_time_limit(5m)
  has_bo_agreed = each(false, true)
  two_worlds.run(
    with_server,
    worlds => {
      curator = open_consortium()
      (ann, bo, path) = ann_and_bo(curator)
      expect (if has_bo_agreed { bo } else { ann }).put("{path}/agreement", "").status() == 200
      _ = worlds.secretly(
        owner: ann,
        outsiders: [bo, anonymous()],
        () => set_contact(ann, "the front office"),
      )
      try_writes_after_closing([bo, anonymous()])
    },
    except: if has_bo_agreed { [] } else { ["PUT /overlaps/:id/agreement"] },
  )
}

// Two worlds draw the same random ids, so they'd agree even on a list that was in the others'
// order. Here each of Bo's targets is shared with one laboratory, so his list shows the test that
// order. Two shuffles of ten are the same once in 3.6 million times.
test "the order of Bo's overlaps, and of their ids, doesn't follow who the others are" {
  with_server(() => {
    curator = open_consortium()
    expect put_round(curator, 1h, path: next_round).status() == 201
    bo = member(curator, "bo")
    shared = List.filled_by(10, i => gene("wheat", "Gene{i}"))
    for path in [round, next_round] { seal(bo, shared, path) }
    for i in 0..shared.size {
      // The trait differs, or the first round's overlaps would continue.
      other = member(curator, "lab{i}")
      for path in [round, next_round] { seal(other, [gene("wheat", "Gene{i}", path)], path) }
    }

    close_round()
    var orders = List<List<Text>>()
    for path in [round, next_round] {
      listed = bo.get("{path}/overlaps")
      expect listed.int_at("items.size") == shared.size
      expect column(listed, "id").is_sorted()
      orders.push(List.filled_by(shared.size, i => listed.json_at("items.{i}.own_targets.0")))
    }

    expect orders[0] != orders[1]
    for order in orders { expect order != shared and order != shared.reversed() }
  })
}

// Bo knows the Maize Lab, and not yet the Oat Lab. Ann's name is before both or after both.
test "until both agree, Bo can't tell Ann's name from his list by grade, or from its cursors" {
  set_time_limit(5m)
  has_bo_agreed = each(false, true)
  two_worlds.run(
    with_server,
    worlds => {
      curator = open_consortium()
      (bo, cy) = (member(curator, "bo"), member(curator, "cy", "Maize Lab"))
      di = member(curator, "di", "Oat Lab")
      _ = worlds.secretly_either(
        owner: curator,
        outsiders: [bo],
        () => try_join("ann", "Avena Unit"),
        () => try_join("ann", "Zea Group"),
      )
      ann = log_in("ann")
      admit(curator, ann)
      for lab in [ann, bo, cy, di] { seal(lab, [rht]) }
      close_round()
      introduced = introduce(bo, cy)
      first_to_agree = if has_bo_agreed { bo } else { ann }
      expect first_to_agree.put(agreement_between(ann, bo), "").text_at("status") == "agreed"

      // These are all the cursors that he could be sent, or could forge.
      cursors = column(bo.get(overlaps), "id").flat_map(id => ["u{id}", "n{id}"])
      expect cursors.size == 6
      worlds.also_get([by_grade, "{by_grade}&limit=1"])
      worlds.also_get(cursors.map(cursor => "{by_grade}&limit=1&from={cursor}"))
      try_writes_after_closing([bo], introduced)
    },
    except: if has_bo_agreed { [] } else { ["PUT /overlaps/:id/agreement"] },
  )
}

// ## Secrets after an introduction

// The shared target is at another position in each world. Cy overlaps with Ann's others in one.
test "a partner can't tell what else is in Ann's entry, or whom else she overlaps with" {
  set_time_limit(5m)
  two_worlds.run(with_server, worlds => {
    curator = open_consortium()
    (ann, bo, cy) = (member(curator, "ann"), member(curator, "bo"), member(curator, "cy"))
    seal(bo, [gene("rice", "BosSecret"), gene("rice", "SLR1")])
    seal(cy, [gene("wheat", "Q")])
    _ = worlds.secretly_either(
      owner: ann,
      outsiders: [bo, curator],
      () => try_seal(ann, [gene("wheat", "Rht1"), gene("wheat", "Vrn-A1")]),
      () => try_seal(ann, [gene("wheat", "Q"), stretch(1, 500_000), gene("wheat", "Rht1")]),
    )
    close_round()
    introduced = introduce(ann, bo)
    expect bo.get(overlaps).json_at("items.0.partner.targets") == list_of([gene("wheat", "Rht1")])
    try_writes_after_closing([bo, curator], introduced)
  })
}

test "a partner can't tell whether Ann has sealed an entry for the next quarter" {
  set_time_limit(5m)
  two_worlds.run(with_server, worlds => {
    curator = open_consortium()
    (ann, bo, _) = ann_and_bo(curator)
    introduced = introduce(ann, bo)
    expect put_round(curator, 1h, path: next_round).status() == 201
    seal(bo, [gene("rice", "SLR1")], next_round)
    _ = worlds.secretly(
      owner: ann,
      outsiders: [bo, curator],
      () => try_seal(ann, [gene("wheat", "Rht1")], next_round),
    )
    try_writes_after_closing([bo, curator], introduced)
  })
}

// Ann writes her gene another way, so their overlap doesn't continue.
test "a partner can't tell whether his new overlap in another quarter is with Ann again" {
  set_time_limit(5m)
  two_worlds.run(with_server, worlds => {
    curator = open_consortium()
    (ann, bo, _) = ann_and_bo(curator)
    introduced = introduce(ann, bo)
    cy = member(curator, "cy")
    expect put_round(curator, 1h, path: next_round).status() == 201
    seal(bo, [gene("rice", "SLR1")], next_round)
    _ = worlds.secretly_either(
      owner: ann,
      outsiders: [bo, curator],
      () => try_seal(ann, [gene("wheat", "Rht-B1")], next_round),
      () => try_seal(cy, [gene("wheat", "Rht1")], next_round),
    )
    close_round()
    id = bo.get("{next_round}/overlaps").text_at("items.0.id")
    expect bo.put("/overlaps/{id}/agreement", "").text_at("status") == "agreed"
    try_writes_after_closing([bo, curator], introduced)
  })
}

// All three plan the same gene. Cy is waiting for Bo, and may already know Ann.
test "a third laboratory that overlaps with both can't tell that Ann and Bo were introduced" {
  set_time_limit(5m)
  does_cy_know_ann = each(false, true)
  two_worlds.run(with_server, worlds => {
    curator = open_consortium()
    (ann, bo, cy) = (member(curator, "ann"), member(curator, "bo"), member(curator, "cy"))
    for lab in [ann, bo, cy] { seal(lab, [gene("wheat", "Rht1")]) }
    close_round()
    introduced: Text? = if does_cy_know_ann { introduce(ann, cy) } else { none }
    expect cy.put(agreement_between(cy, bo), "").text_at("status") == "agreed"

    agreement = agreement_between(ann, bo)
    expect ann.put(agreement, "").text_at("status") == "agreed"
    last = worlds.secretly(owner: bo, outsiders: [cy, curator], () => bo.put(agreement, ""))
    expect last.text_at("status") == "introduced"
    try_writes_after_closing([cy, curator], introduced)
  })
}

test "a third laboratory that overlaps with both learns nothing from their introduction" {
  set_time_limit(5m)
  two_worlds.run(with_server, worlds => {
    curator = open_consortium()
    (ann, bo, cy) = (member(curator, "ann"), member(curator, "bo"), member(curator, "cy"))
    for lab in [bo, cy] { seal(lab, [gene("wheat", "Rht1"), gene("wheat", "Q")]) }
    _ = worlds.secretly_either(
      owner: ann,
      outsiders: [cy, curator],
      () => try_seal(ann, [gene("rice", "SLR1")]),
      () => try_seal(ann, [gene("rice", "Q"), stretch(33_600_000, 33_700_000, method: "mapping")]),
    )
    close_round()
    _ = introduce(ann, bo)
    introduced = introduce(bo, cy)
    expect cy.put(agreement_between(cy, ann), "").text_at("status") == "agreed"
    try_writes_after_closing([cy, curator], introduced)
  })
}

// ## Secrets of a standing plan

test "before closing, nobody can tell that Ann has a standing plan" {
  set_time_limit(5m)
  two_worlds.run(with_server, worlds => {
    curator = open_consortium()
    (ann, bo) = (member(curator, "ann"), member(curator, "bo"))
    stand(bo, [through("2027-Q3", rht)])
    _ = worlds.secretly(owner: ann, outsiders: [bo, curator], () => try_stand(ann, [
      through("2027-Q3", rht),
    ]))
    expect put_round(curator, 1h, limit: 2 * usual_limit).status() == 200
    send_guesses([bo, curator])
  })
}

// Bo would meet both her target that's left out and the one that has expired.
test "a partner can't tell a standing plan from an entry of its taken targets" {
  set_time_limit(5m)
  two_worlds.run(with_server, worlds => {
    curator = open_consortium()
    (ann, bo, vrn) = (member(curator, "ann"), member(curator, "bo"), gene("wheat", "Vrn-A1"))
    seal(bo, [rht, vrn, stretch(1, 10)])
    plan = [through("2026-Q4", vrn), through("2027-Q1", stretch(1, 6_000_000))]
      + ["2027-Q1", "2030-Q4"].map(quarter => through(quarter, rht))
    _ = worlds.secretly_either(
      owner: ann,
      outsiders: [bo, curator],
      () => try_seal(ann, [rht]),
      () => try_stand(ann, plan),
    )
    close_round()
    try_writes_after_closing([bo, curator], introduce(ann, bo))
  })
}

test "neither Cy nor the curator can tell that Di had a standing plan that was skipped" {
  set_time_limit(5m)
  two_worlds.run(with_server, worlds => {
    curator = open_consortium()
    (di, cy) = (member(curator, "di"), member(curator, "cy"))
    seal(cy, [gene("wheat", "Rht1")])
    _ = worlds.secretly(owner: di, outsiders: [cy, curator], () => try_stand(di, [
      through("2027-Q3", rht),
    ]))
    dismiss(curator, di)
    close_round()
    expect overlap_count(cy) == 0
    try_writes_after_closing([cy, curator])
  })
}

test "a continued overlap doesn't tell Bo how long Ann's target stands, or what else she added" {
  set_time_limit(5m)
  two_worlds.run(with_server, worlds => {
    curator = open_consortium()
    (ann, bo, path) = ann_and_bo(curator)
    expect put_round(curator, 1h, path: next_round).status() == 201
    seal(bo, [gene("rice", "SLR1", "lodging")], next_round)
    _ = worlds.secretly_either(
      owner: ann,
      outsiders: [bo, curator],
      () => try_seal(ann, [gene("wheat", "Rht1")], next_round),
      () => try_stand(
        ann,
        [gene("wheat", "Q"), gene("wheat", "Rht1")].map(one => through("2030-Q4", one)),
      ),
    )
    close_round()
    expect "/overlaps/{only_overlap(bo, next_round)}" == path
    try_writes_after_closing([bo, curator], introduce(ann, bo))
  })
}

// ## Every route

// Gives `lab` an overlap with a partner, in a round that no other customer has used.
fn overlap_in_past_round(curator: TestClient, lab: TestClient, name: Str) {
  past_round = "/rounds/{2000 + curator.get("/rounds").int_at("items.size")}-Q1"
  partner = member(curator, "{name}-partner")
  expect put_round(curator, 5s, path: past_round).status() == 201
  for each_lab in [lab, partner] { seal(each_lab, [gene("wheat", "{name}-0")], past_round) }
  wait(6s)
  id = lab.get("{past_round}/overlaps").text_at("items.0.id")
  expect lab.get("/overlaps/{id}").status() == 200
}

fn set_up_customer(name: Str) -> Customer {
  curator = log_in("curator")
  load_tables(curator)
  expect curator.delete("/genes?crop=wheat&name=Vrn-A1").status() == 204
  _ = put_round(curator, 24h)
  same_password =
    json.object().put("password", "{name} password").put("new_password", "{name} password")
  expect member(curator, name).post("/me/password", same_password.finish()).status() == 200
  (owner, spare) = (log_in(name), log_in(name))
  expect owner.get("/genes?crop=wheat&name=Rht1").status() == 200
  overlap_in_past_round(curator, owner, name)
  stand(owner, [through("2027-Q4", stretch(1, 5))])
  stand(owner, [through("2027-Q4", gene("wheat", "{name}-2"))])
  seal(owner, [stretch(1, 5)])
  seal(owner, [gene("wheat", "{name}-1")])
  Customer {
    people: [owner],
    staff: [curator],
    staff_only: ["/labs/*", "POST /chromosomes", "POST DELETE /genes", "PUT /rounds/:quarter"],
    leavers: [(spare, spare.new_request("POST", "/logout", ""))],
  }
}

test "each route keeps laboratories apart" {
  set_time_limit(5m)

  // The tables and the rounds are the whole consortium's.
  access_test.run(with_server, set_up_customer, [
    :shared("/chromosomes"),
    :shared("/genes"),
    :shared("GET /rounds"),
    :shared("GET /rounds/:quarter"),
    :shared_input("/rounds/:quarter/*", "quarter"),
  ])
}

// Sends every write, each in a session of its own and under a new idempotency key, and returns the
// routes that accepted it. Ending with a new password leaves the caller just one session.
fn send_every_write(name: Str, ids: [Text], pass: Int) -> List<Text> {
  var accepted = List<Text>()
  for (method, pattern) in served_routes().sorted_by(route => route.1 == "/me/password") {
    if method == "GET" { continue }
    route = "{method} {pattern}"
    query = if route == "DELETE /genes" { "?crop=rice&name=SLR1" } else { "" }
    for i, path in fill_in_path(pattern, ids) {
      sender = log_in(name).with_header("idempotency-key", "{pass}-{method}-{pattern}-{i}")
      if sender.call(method, path + query, valid_body(route, name)).status() < 300 {
        accepted.push(route)
      }
    }
  }

  accepted
}

test "no caller makes the store grow by sending the same writes again" {
  set_time_limit(5m)
  with_server(() => {
    curator = open_consortium()
    (_, _, overlap) = ann_and_bo(curator)
    expect put_round(curator, 24h, path: next_round).status() == 201
    _ = join("applicant")
    other_id = join("cy").get("/me").text_at("id")
    ids: List<Text> = ["2027-Q2", overlap.trim_prefix("/overlaps/"), other_id]

    var accepted = Set<Text>(), sizes = List<Int>()
    for pass in 0..3 {
      for name in ["applicant", "ann", "curator"] {
        accepted.extend(send_every_write(name, ids, pass))
      }

      sizes.push(stored_rows().size)
    }

    for (method, pattern) in served_routes() {
      expect method == "GET" or accepted.has("{method} {pattern}")
    }

    expect sizes[2] == sizes[1]
  })
}

// This fails if a generated request breaks a rule in state.stet, causes a panic or gets a 500.
test "no sequence of requests breaks a rule" (seed: request_search.Seed) {
  set_time_limit(5m)
  request_search.run(with_server, seed, set_up_customer)
}
