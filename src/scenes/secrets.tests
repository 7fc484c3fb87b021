// What a laboratory or the curator must not be able to tell.
import server/scenarios { TestClient, anonymous }
import server/two_worlds
import /src/main { with_server }
import ./helpers {
  admit, agreement_between, ann_and_bo, by_grade, close_round, column, dismiss, entry, gene,
  introduce, list_of, log_in, member, membership_path, next_round, only_overlap, open_consortium,
  overlap_count, overlaps, put_round, rht, round, seal, set_contact, stand, stretch, through,
  try_join, try_seal, try_stand, usual_limit,
}

with scenarios

// ## Secrets

// Each of these runs in two worlds that differ in one secret. The outsiders then try every route,
// and the test fails if they're sent anything different.

// two_worlds can't make up a standing plan, or a write that's always refused, so each scene ends by
// sending those.
fn send_guesses(outsiders: [TestClient]) {
  guess = `{"password":"a wrong guess","new_password":"another secret"}`
  for outsider in outsiders {
    expect outsider.post("/me/password", guess).status() is 401 | 403
    expect try_stand(outsider, [through("2027-Q4", rht)]).status() is 200 | 401 | 403
  }
}

// `introduced` is an agreement that can no longer be withdrawn.
fn try_writes_after_closing(outsiders: [TestClient], introduced: Str? = none) {
  send_guesses(outsiders)
  for outsider in outsiders {
    expect outsider.delete(entry).status() is 401 | 404 | 409
    if introduced is some(agreement) { expect outsider.delete(agreement).status() is 404 | 409 }
  }
}

test "before closing, nobody can tell what Ann has sealed, not even the curator" {
  set_time_limit(5m)
  two_worlds.run(with_server, worlds => {
    curator = open_consortium()
    (ann, bo) = (member(curator, "ann"), member(curator, "bo"))
    seal(bo, [gene("wheat", "Rht1")])
    _ = worlds.secretly_either(
      owner: ann,
      outsiders: [bo, curator, anonymous()],
      () => try_seal(ann, [gene("wheat", "Rht1")]),
      () => try_seal(ann, [stretch(1, 500_000), gene("rice", "Q")]),
    )
    send_guesses([bo, curator, anonymous()])
  })
}

test "after closing, Bo can't tell which overlapping target Ann chose, or what else she plans" {
  set_time_limit(5m)
  two_worlds.run(with_server, worlds => {
    curator = open_consortium()
    (ann, bo) = (member(curator, "ann"), member(curator, "bo"))
    seal(bo, [gene("wheat", "Rht1")])
    _ = worlds.secretly_either(
      owner: ann,
      outsiders: [bo, curator],
      () => try_seal(ann, [gene("rice", "SLR1")]),
      () => try_seal(ann, [gene("rice", "Q"), stretch(33_600_000, 33_700_000, method: "mapping")]),
    )
    close_round()
    id = bo.get(overlaps).text_at("items.0.id")
    expect bo.put("/overlaps/{id}/agreement", "").text_at("status") == "agreed"
    try_writes_after_closing([bo, curator])
  })
}

test "until Bo agrees, he can't tell whether Ann has" {
  set_time_limit(5m)
  two_worlds.run(
    with_server,
    worlds => {
      curator = open_consortium()
      (ann, bo, path) = ann_and_bo(curator)
      _ = worlds.secretly(
        owner: ann,
        outsiders: [bo, curator],
        () => ann.put("{path}/agreement", ""),
      )
      try_writes_after_closing([bo, curator])
    },
    except: ["PUT /overlaps/:id/agreement"],
  )
}

// Ann joined before Bo and Cy after him, so Bo is on a different side of the overlap in each world.
// His overlap with Dee gives his list a second page.
test "Bo can't tell whether the other laboratory is Ann or Cy" {
  set_time_limit(5m)
  two_worlds.run(with_server, worlds => {
    curator = open_consortium()
    [ann, bo, cy, dee] =
      ["ann", "bo", "cy", "dee"].map(name => member(curator, name)) else panic("there are four")
    seal(bo, [gene("wheat", "Rht1"), gene("wheat", "Q")])
    seal(dee, [gene("wheat", "Q")])
    _ = worlds.secretly_either(
      owner: ann,
      outsiders: [bo, dee, curator],
      () => try_seal(ann, [gene("rice", "SLR1")]),
      () => try_seal(cy, [gene("rice", "SLR1")]),
    )
    close_round()

    first = bo.get("{overlaps}?limit=1")
    second = bo.get("{overlaps}?limit=1&from={first.text_at("next")}")
    expect second.json_at("next") == "null"
    for page in [first, second] {
      agreement = "/overlaps/{page.text_at("items.0.id")}/agreement"
      expect bo.put(agreement, "").text_at("status") == "agreed"
    }

    try_writes_after_closing([bo, dee, curator])
  })
}

// Members may hear who has been dismissed, so a change in an overlap would say who it's with.
test "Bo can't tell from his overlap that Ann has been dismissed" {
  set_time_limit(5m)
  two_worlds.run(with_server, worlds => {
    curator = open_consortium()
    (ann, bo, _) = ann_and_bo(curator)
    membership = membership_path(ann)
    _ = worlds.secretly(owner: ann, outsiders: [bo], () => curator.delete(membership))
    try_writes_after_closing([bo])
  })
}

test "neither Cy nor the curator can tell that Di had an entry that was skipped" {
  set_time_limit(5m)
  two_worlds.run(with_server, worlds => {
    curator = open_consortium()
    (di, cy) = (member(curator, "di"), member(curator, "cy"))
    seal(cy, [gene("wheat", "Rht1")])
    _ = worlds.secretly(owner: di, outsiders: [cy, curator], () => try_seal(di, [
      gene("wheat", "Rht-B1"),
    ]))
    dismiss(curator, di)
    close_round()
    expect overlap_count(cy) == 0
    try_writes_after_closing([cy, curator])
  })
}

// In the other world she has sealed nothing that Cy meets, or nothing at all.
test "neither Cy nor the curator can tell that Ann's entry is over a lowered limit" {
  set_time_limit(5m)
  is_other_empty = each(false, true)
  two_worlds.run(with_server, worlds => {
    curator = open_consortium(gene_territory: 10_000)
    (ann, cy) = (member(curator, "ann"), member(curator, "cy"))
    seal(cy, [rht])
    seal(ann, [stretch(1, 5)])
    _ = worlds.secretly_either(
      owner: ann,
      outsiders: [cy, curator],
      () => try_seal(ann, [rht, stretch(1, 500_000)]),
      () => if is_other_empty { ann.delete(entry) } else { try_seal(ann, [stretch(1, 9)]) },
    )
    expect put_round(curator, 1h, limit: 100_000, gene_territory: 10_000).status() == 200
    close_round()
    expect overlap_count(cy) == 0
    try_writes_after_closing([cy, curator])
  })
}

test "until both agree, Bo can't tell what Ann's contact is" {
  set_time_limit(5m)
  has_bo_agreed = each(false, true)
  two_worlds.run(
    with_server,
    worlds => {
      curator = open_consortium()
      (ann, bo, path) = ann_and_bo(curator)
      expect (if has_bo_agreed { bo } else { ann }).put("{path}/agreement", "").status() == 200
      _ = worlds.secretly(
        owner: ann,
        outsiders: [bo, anonymous()],
        () => set_contact(ann, "the front office"),
      )
      try_writes_after_closing([bo, anonymous()])
    },
    except: if has_bo_agreed { [] } else { ["PUT /overlaps/:id/agreement"] },
  )
}

// Two worlds draw the same random ids, so they'd agree even on a list that was in the others'
// order. Here each of Bo's targets is shared with one laboratory, so his list shows the test that
// order. Two shuffles of ten are the same once in 3.6 million times.
test "the order of Bo's overlaps, and of their ids, doesn't follow who the others are" {
  with_server(() => {
    curator = open_consortium()
    expect put_round(curator, 1h, path: next_round).status() == 201
    bo = member(curator, "bo")
    shared = List.filled_by(10, i => gene("wheat", "Gene{i}"))
    for path in [round, next_round] { seal(bo, shared, path) }
    for i in 0..shared.size {
      // The trait differs, or the first round's overlaps would continue.
      other = member(curator, "lab{i}")
      for path in [round, next_round] { seal(other, [gene("wheat", "Gene{i}", path)], path) }
    }

    close_round()
    var orders = List<List<Text>>()
    for path in [round, next_round] {
      listed = bo.get("{path}/overlaps")
      expect listed.int_at("items.size") == shared.size
      expect column(listed, "id").is_sorted()
      orders.push(List.filled_by(shared.size, i => listed.json_at("items.{i}.own_targets.0")))
    }

    expect orders[0] != orders[1]
    for order in orders { expect order != shared and order != shared.reversed() }
  })
}

// Bo knows the Maize Lab, and not yet the Oat Lab. Ann's name is before both or after both.
test "until both agree, Bo can't tell Ann's name from his list by grade, or from its cursors" {
  set_time_limit(5m)
  has_bo_agreed = each(false, true)
  two_worlds.run(
    with_server,
    worlds => {
      curator = open_consortium()
      (bo, cy) = (member(curator, "bo"), member(curator, "cy", "Maize Lab"))
      di = member(curator, "di", "Oat Lab")
      _ = worlds.secretly_either(
        owner: curator,
        outsiders: [bo],
        () => try_join("ann", "Avena Unit"),
        () => try_join("ann", "Zea Group"),
      )
      ann = log_in("ann")
      admit(curator, ann)
      for lab in [ann, bo, cy, di] { seal(lab, [rht]) }
      close_round()
      introduced = introduce(bo, cy)
      first_to_agree = if has_bo_agreed { bo } else { ann }
      expect first_to_agree.put(agreement_between(ann, bo), "").text_at("status") == "agreed"

      // These are all the cursors that he could be sent, or could forge.
      cursors = column(bo.get(overlaps), "id").flat_map(id => ["u{id}", "n{id}"])
      expect cursors.size == 6
      worlds.also_get([by_grade, "{by_grade}&limit=1"])
      worlds.also_get(cursors.map(cursor => "{by_grade}&limit=1&from={cursor}"))
      try_writes_after_closing([bo], introduced)
    },
    except: if has_bo_agreed { [] } else { ["PUT /overlaps/:id/agreement"] },
  )
}

// ## Secrets after an introduction

// The shared target is at another position in each world. Cy overlaps with Ann's others in one.
test "a partner can't tell what else is in Ann's entry, or whom else she overlaps with" {
  set_time_limit(5m)
  two_worlds.run(with_server, worlds => {
    curator = open_consortium()
    (ann, bo, cy) = (member(curator, "ann"), member(curator, "bo"), member(curator, "cy"))
    seal(bo, [gene("rice", "BosSecret"), gene("rice", "SLR1")])
    seal(cy, [gene("wheat", "Q")])
    _ = worlds.secretly_either(
      owner: ann,
      outsiders: [bo, curator],
      () => try_seal(ann, [gene("wheat", "Rht1"), gene("wheat", "Vrn-A1")]),
      () => try_seal(ann, [gene("wheat", "Q"), stretch(1, 500_000), gene("wheat", "Rht1")]),
    )
    close_round()
    introduced = introduce(ann, bo)
    expect bo.get(overlaps).json_at("items.0.partner.targets") == list_of([gene("wheat", "Rht1")])
    try_writes_after_closing([bo, curator], introduced)
  })
}

test "a partner can't tell whether Ann has sealed an entry for the next quarter" {
  set_time_limit(5m)
  two_worlds.run(with_server, worlds => {
    curator = open_consortium()
    (ann, bo, _) = ann_and_bo(curator)
    introduced = introduce(ann, bo)
    expect put_round(curator, 1h, path: next_round).status() == 201
    seal(bo, [gene("rice", "SLR1")], next_round)
    _ = worlds.secretly(
      owner: ann,
      outsiders: [bo, curator],
      () => try_seal(ann, [gene("wheat", "Rht1")], next_round),
    )
    try_writes_after_closing([bo, curator], introduced)
  })
}

// Ann writes her gene another way, so their overlap doesn't continue.
test "a partner can't tell whether his new overlap in another quarter is with Ann again" {
  set_time_limit(5m)
  two_worlds.run(with_server, worlds => {
    curator = open_consortium()
    (ann, bo, _) = ann_and_bo(curator)
    introduced = introduce(ann, bo)
    cy = member(curator, "cy")
    expect put_round(curator, 1h, path: next_round).status() == 201
    seal(bo, [gene("rice", "SLR1")], next_round)
    _ = worlds.secretly_either(
      owner: ann,
      outsiders: [bo, curator],
      () => try_seal(ann, [gene("wheat", "Rht-B1")], next_round),
      () => try_seal(cy, [gene("wheat", "Rht1")], next_round),
    )
    close_round()
    id = bo.get("{next_round}/overlaps").text_at("items.0.id")
    expect bo.put("/overlaps/{id}/agreement", "").text_at("status") == "agreed"
    try_writes_after_closing([bo, curator], introduced)
  })
}

// All three plan the same gene. Cy is waiting for Bo, and may already know Ann.
test "a third laboratory that overlaps with both can't tell that Ann and Bo were introduced" {
  set_time_limit(5m)
  does_cy_know_ann = each(false, true)
  two_worlds.run(with_server, worlds => {
    curator = open_consortium()
    (ann, bo, cy) = (member(curator, "ann"), member(curator, "bo"), member(curator, "cy"))
    for lab in [ann, bo, cy] { seal(lab, [gene("wheat", "Rht1")]) }
    close_round()
    introduced: Text? = if does_cy_know_ann { introduce(ann, cy) } else { none }
    expect cy.put(agreement_between(cy, bo), "").text_at("status") == "agreed"

    agreement = agreement_between(ann, bo)
    expect ann.put(agreement, "").text_at("status") == "agreed"
    last = worlds.secretly(owner: bo, outsiders: [cy, curator], () => bo.put(agreement, ""))
    expect last.text_at("status") == "introduced"
    try_writes_after_closing([cy, curator], introduced)
  })
}

test "a third laboratory that overlaps with both learns nothing from their introduction" {
  set_time_limit(5m)
  two_worlds.run(with_server, worlds => {
    curator = open_consortium()
    (ann, bo, cy) = (member(curator, "ann"), member(curator, "bo"), member(curator, "cy"))
    for lab in [bo, cy] { seal(lab, [gene("wheat", "Rht1"), gene("wheat", "Q")]) }
    _ = worlds.secretly_either(
      owner: ann,
      outsiders: [cy, curator],
      () => try_seal(ann, [gene("rice", "SLR1")]),
      () => try_seal(ann, [gene("rice", "Q"), stretch(33_600_000, 33_700_000, method: "mapping")]),
    )
    close_round()
    _ = introduce(ann, bo)
    introduced = introduce(bo, cy)
    expect cy.put(agreement_between(cy, ann), "").text_at("status") == "agreed"
    try_writes_after_closing([cy, curator], introduced)
  })
}

// ## Secrets of a standing plan

test "before closing, nobody can tell that Ann has a standing plan" {
  set_time_limit(5m)
  two_worlds.run(with_server, worlds => {
    curator = open_consortium()
    (ann, bo) = (member(curator, "ann"), member(curator, "bo"))
    stand(bo, [through("2027-Q3", rht)])
    _ = worlds.secretly(owner: ann, outsiders: [bo, curator], () => try_stand(ann, [
      through("2027-Q3", rht),
    ]))
    expect put_round(curator, 1h, limit: 2 * usual_limit).status() == 200
    send_guesses([bo, curator])
  })
}

// Bo would meet both her target that's left out and the one that has expired.
test "a partner can't tell a standing plan from an entry of its taken targets" {
  set_time_limit(5m)
  two_worlds.run(with_server, worlds => {
    curator = open_consortium()
    (ann, bo, vrn) = (member(curator, "ann"), member(curator, "bo"), gene("wheat", "Vrn-A1"))
    seal(bo, [rht, vrn, stretch(1, 10)])
    plan = [through("2026-Q4", vrn), through("2027-Q1", stretch(1, 6_000_000))]
      + ["2027-Q1", "2030-Q4"].map(quarter => through(quarter, rht))
    _ = worlds.secretly_either(
      owner: ann,
      outsiders: [bo, curator],
      () => try_seal(ann, [rht]),
      () => try_stand(ann, plan),
    )
    close_round()
    try_writes_after_closing([bo, curator], introduce(ann, bo))
  })
}

test "neither Cy nor the curator can tell that Di had a standing plan that was skipped" {
  set_time_limit(5m)
  two_worlds.run(with_server, worlds => {
    curator = open_consortium()
    (di, cy) = (member(curator, "di"), member(curator, "cy"))
    seal(cy, [gene("wheat", "Rht1")])
    _ = worlds.secretly(owner: di, outsiders: [cy, curator], () => try_stand(di, [
      through("2027-Q3", rht),
    ]))
    dismiss(curator, di)
    close_round()
    expect overlap_count(cy) == 0
    try_writes_after_closing([cy, curator])
  })
}

test "a continued overlap doesn't tell Bo how long Ann's target stands, or what else she added" {
  set_time_limit(5m)
  two_worlds.run(with_server, worlds => {
    curator = open_consortium()
    (ann, bo, path) = ann_and_bo(curator)
    expect put_round(curator, 1h, path: next_round).status() == 201
    seal(bo, [gene("rice", "SLR1", "lodging")], next_round)
    _ = worlds.secretly_either(
      owner: ann,
      outsiders: [bo, curator],
      () => try_seal(ann, [gene("wheat", "Rht1")], next_round),
      () => try_stand(
        ann,
        [gene("wheat", "Q"), gene("wheat", "Rht1")].map(one => through("2030-Q4", one)),
      ),
    )
    close_round()
    expect "/overlaps/{only_overlap(bo, next_round)}" == path
    try_writes_after_closing([bo, curator], introduce(ann, bo))
  })
}
