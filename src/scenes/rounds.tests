// Opening rounds, sealing entries, and the limit on territory.
import tasks
import server/scenarios { TestClient, checkpoint, kill, start, wait }
import /src/main { with_server }
import ./helpers {
  close_round, dismiss, empty_list, entry, expect_not_compared, expect_quarter_passed,
  expect_refusal, expect_selection, gene, join, list_of, location, log_in, member, next_round,
  only_overlap, open_consortium, overlap_between, overlap_count, overlaps, post_genes, put_round,
  rht, round, seal, stand, standing_slr1, stretch, through, try_seal, usual_limit, wheat_at,
}

with scenarios

// ## Rounds

test "a round can be amended until its deadline, and can't be opened again" {
  with_server(() => {
    curator = log_in("curator")
    ann = member(curator, "ann")
    expect put_round(curator, 1h).status() == 201 and put_round(curator, 2h).status() == 200
    expect put_round(ann, 3h).status() == 403

    wait(90m)
    expect ann.get("/rounds").text_at("items.0.status") == "open"
    wait(1h)
    expect ann.get(round).text_at("status") == "closed"
    expect put_round(curator, 1h).text_at("error") == "round_closed"
  })
}

test "a round needs a quarter, a deadline to come, and room for a gene" {
  with_server(() => {
    curator = log_in("curator")
    expect put_round(curator, 1h, path: "/rounds/2027-Q5").status() == 404
    expect put_round(curator, -1s).text_at("error") == "deadline_passed"
    expect put_round(curator, 1h, limit: 9_999, gene_territory: 10_000).status() == 400
    expect curator.get("/rounds").int_at("items.size") == 0
  })
}

test "a round can't be opened once a later quarter has begun and closed, and an open one goes on" {
  with_server(() => {
    curator = log_in("curator")
    expect put_round(curator, 1h, path: "/rounds/2026-Q1").status() == 201
    for path in ["/rounds/2026-Q3", "/rounds/2072-Q1"] {
      expect put_round(curator, 1s, path: path).status() == 201
    }

    wait(2s)
    for path in ["/rounds/2025-Q4", "/rounds/2026-Q2"] { expect_quarter_passed(curator, path) }
    expect put_round(curator, 1s, path: "/rounds/2026-Q1").status() == 200
    for path in ["/rounds/2026-Q4", round] {
      expect put_round(curator, 1h, path: path).status() == 201
    }

    wait(2s)
    expect curator.get("/rounds/2026-Q1").text_at("status") == "closed"
  })
}

// The scene begins on 1 March.
test "a round that closed early blocks earlier quarters once its own has begun" {
  with_server(() => {
    expect put_round(log_in("curator"), 1s, path: next_round).status() == 201
    wait(2s)
    scenarios.move_clock(24h * 30)
    expect put_round(log_in("curator"), 48h, path: "/rounds/2026-Q4").status() == 201
    scenarios.move_clock(24h)
    expect_quarter_passed(log_in("curator"), round)
  })
}

// ## Entries

test "an entry can be replaced or withdrawn until the deadline" {
  with_server(() => {
    ann = member(open_consortium(gene_territory: 10_000), "ann")
    seal(ann, [gene("wheat", "Vrn-A1")])
    expect ann.delete(entry).status() == 204 and ann.get(entry).status() == 404
    seal(ann, [gene("wheat", "Vrn-A1")])
    seal(ann, [gene("wheat", "Rht1"), gene("wheat", "Rth1"), stretch(1, 50_000)])

    wait(1h)
    expect try_seal(ann, [gene("rice", "SLR1")]).text_at("error") == "round_closed"
    expect ann.delete(entry).text_at("error") == "round_closed"
    sealed = ann.get(entry)
    expect sealed.int_at("targets.size") == 3 and sealed.int_at("territory") == 70_000
    expect sealed.json_at("unlisted_genes") == `[{"crop":"wheat","name":"Rth1"}]`
  })
}

test "a refused entry leaves the earlier one in place" {
  with_server(() => {
    ann = member(open_consortium(limit: 1_000_000, gene_territory: 10_000), "ann")
    seal(ann, [stretch(1, 1_000_000)])
    expect try_seal(ann, [stretch(1, 1_000_001)]).text_at("error") == "too_much_territory"
    expect try_seal(ann, [stretch(1, 990_001), gene("wheat", "Q")]).status() == 422
    expect try_seal(ann, [stretch(1, 5, "chr4B")]).text_at("error") == "unlisted_stretch"
    expect try_seal(ann, [stretch(700_000_000, 700_000_001)]).status() == 422
    for bad in [stretch(9, 8), stretch(0, 8), gene("wheat", " "), ""] {
      expect try_seal(ann, [bad]).status() == 400
    }

    expect ann.get(entry).int_at("territory") == 1_000_000
  })
}

test "only a member can seal an entry, and then the round's limit can't be raised" {
  with_server(() => {
    curator = open_consortium()
    for outsider in [curator, join("bo")] {
      expect try_seal(outsider, [gene("wheat", "Q")]).text_at("error") == "not_a_member"
    }

    seal(member(curator, "ann"), [gene("wheat", "Q")])
    expect put_round(curator, 1h, limit: usual_limit + 1).text_at("error") == "limits_fixed"
    expect put_round(curator, 2h).status() == 200
  })
}

test "the log never has a gene that a laboratory looks up or seals" {
  with_server(() => {
    (ann, since) = (member(open_consortium(), "ann"), checkpoint())
    expect ann.get("/genes?crop=wheat&name=Secret1").status() == 404
    seal(ann, [gene("wheat", "Secret1")])
    expect try_seal(ann, [gene("wheat", "Secret1\n")]).status() == 400
    expect try_seal(ann, [stretch(1, 5, "Secret1")]).status() == 422
    wait(2h)
    expect not since.was_logged("Secret1")
  })
}

// ## Wide genes

test "a gene that's wider than the limit is refused, under any of its names" {
  with_server(() => {
    ann = member(open_consortium(), "ann")
    seal(ann, [gene("wheat", "Rht1")])
    earlier = ann.get(entry).body
    for name in ["Yr9", " 1rs"] {
      refusal = try_seal(ann, [gene("wheat", name)])
      expect_refusal(refusal, 422, "too_much_territory")
      expect refusal.text_at("message").contains("240000000")
    }

    expect ann.get(entry).body == earlier
  })
}

test "a gene counts as its locations on the reference where they add up to the most" {
  with_server(() => {
    (ann, qx) = (member(open_consortium(), "ann"), gene("wheat", "Qx"))
    expect try_seal(ann, [qx]).int_at("territory") == 3_000_000
    expect try_seal(ann, [qx, stretch(1, 2_000_000)]).int_at("territory") == 5_000_000
    for one_too_many in [stretch(1, 2_000_001), gene("wheat", "Qx", "yield")] {
      expect try_seal(ann, [qx, one_too_many]).text_at("error") == "too_much_territory"
    }
  })
}

test "a gene that's narrow, has no locations or isn't listed counts as the round's gene_territory" {
  with_server(() => {
    ann = member(open_consortium(), "ann")
    targets = ["Rht-B1", "Vrn-A1", "Lr99"].map(name => gene("wheat", name))
    expect try_seal(ann, targets).int_at("territory") == 300_000
  })
}

test "an entry keeps the territory that it was sealed with, whatever becomes of the tables" {
  with_server(() => {
    curator = open_consortium()
    (ann, bo, cy) = (member(curator, "ann"), member(curator, "bo"), member(curator, "cy"))
    seal(ann, [gene("wheat", "Lr99")])
    seal(bo, [stretch(200_000_000, 200_500_000, "1B")])
    seal(cy, [gene("wheat", "Qx")])

    lr99 = wheat_at("Lr99", [location(1, 240_000_000, "1B")])
    expect post_genes(curator, [lr99]).status() == 204
    expect curator.delete("/genes?crop=wheat&name=Qx").status() == 204
    expect try_seal(ann, [gene("wheat", "Lr99")]).text_at("error") == "too_much_territory"
    for _ in 0..2 {
      expect [ann, cy].map(lab => lab.get(entry).int_at("territory")) == [100_000, 3_000_000]
      kill()
      start([])
    }

    expect try_seal(cy, [gene("wheat", "Qx")]).int_at("territory") == 100_000
    close_round()
    expect [ann, bo, cy].map(lab => lab.get(overlaps).int_at("items.size")) == [1, 1, 0]
  })
}

// ## Lowering a limit

const dees_stretch = through("2027-Q4", stretch(1, 6_000_000))

fn plan_under_mistyped_limit(
  curator: TestClient,
) -> (TestClient, TestClient, TestClient, TestClient) {
  [ann, bo, cy, dee] =
    ["ann", "bo", "cy", "dee"].map(name => member(curator, name)) else panic("there are four")
  seal(ann, [stretch(1, 700_000_000)])
  stand(ann, [standing_slr1])
  stand(bo, [through("2027-Q4", stretch(500_000_000, 500_000_100))])
  seal(cy, [stretch(496_000_001, 501_000_000)])
  stand(dee, [dees_stretch, standing_slr1])
  (ann, bo, cy, dee)
}

test "a mistyped limit can be lowered, and closing skips a laboratory whose entry is over it" {
  with_server(() => {
    curator = open_consortium(limit: 5_000_000_000, gene_territory: 1_000)
    (ann, bo, cy, dee) = plan_under_mistyped_limit(curator)
    lowered = put_round(curator, 1h, limit: 5_000_000, gene_territory: 1_000)
    expect lowered.status() == 200 and lowered.int_at("territory_limit") == 5_000_000
    refusals = [
      put_round(curator, 1h, limit: 5_000_001, gene_territory: 1_000),
      put_round(curator, 1h, limit: 5_000_000, gene_territory: 999),
      put_round(curator, 1h, limit: 4_000_000, gene_territory: 1_001),
    ]

    for refusal in refusals { expect_refusal(refusal, 409, "limits_fixed") }

    for _ in 0..2 {
      expect ann.get(entry).int_at("territory") == 700_000_000
      expect_selection(ann, round, [], [standing_slr1], 700_000_000)
      expect_selection(dee, round, [standing_slr1], [dees_stretch], 1_000)
      close_round()
    }

    expect only_overlap(bo, round) == only_overlap(cy, round)
    expect dee.get(overlaps).body == `{"items":[],"next":null,"left_out":1}`
    expect_not_compared(ann, round, "limit")
  })
}

test "an entry that's over a lowered limit can be withdrawn, and a dismissal hides no reason" {
  with_server(() => {
    curator = open_consortium(limit: 5_000_000_000, gene_territory: 1_000)
    (ann, bo, cy, dee) = plan_under_mistyped_limit(curator)
    seal(bo, [stretch(1, 10)])
    expect put_round(curator, 1h, limit: 4_999_999, gene_territory: 1_000).status() == 200
      and ann.delete(entry).status() == 204
    for lab in [bo, cy] { dismiss(curator, lab) }
    close_round()
    expect only_overlap(ann, round) == only_overlap(dee, round)
    expect_not_compared(bo, round, "wasn't a member")
    expect_not_compared(cy, round, "over the round's limit")
  })
}

// Every target has position 1, so an overlap with the witness lists all that was compared.
test "whatever has been sealed, a limit can be lowered, and just what's within it is compared" {
  limit = each(1_000, 2_999, 3_000, 3_999, 4_000, 5_000)
  with_server(() => {
    curator = open_consortium(limit: 9_000, gene_territory: 1_000)
    (witness, extra) = (member(curator, "witness"), stretch(1, 1_000))
    seal(witness, [stretch(1, 1)])
    plans = [(0, true), (3_000, false), (3_000, true), (4_000, false), (4_000, true)]
    labs = List.filled_by(plans.size, i => member(curator, "lab{i}"))
    for i, (length, is_standing) in plans {
      if length > 0 { seal(labs[i], [stretch(1, length)]) }
      if is_standing { stand(labs[i], [through("2027-Q1", extra)]) }
    }

    for lower in [6_000, limit] {
      expect put_round(curator, 1h, limit: lower, gene_territory: 1_000).status() == 200
    }

    close_round()
    expect overlap_count(witness) == plans.count(((length, _)) => length <= limit)
    for i, (length, is_standing) in plans {
      if length > limit {
        expect_not_compared(labs[i], round, "limit")
        continue
      }

      var within = List<Text>()
      if length > 0 { within.push(stretch(1, length)) }
      if is_standing and length + 1_000 <= limit { within.push(extra) }
      shown = labs[i].get("/overlaps/{overlap_between(labs[i], witness)}")
      expect shown.json_at("own_targets") == list_of(within)
    }
  })
}

test "a wide entry that races with the lowering of the limit is never compared" {
  set_time_limit(5m)
  with_server(() => {
    curator = open_consortium(limit: 5_000_000_000)
    (ann, bo) = (member(curator, "ann"), member(curator, "bo"))
    seal(bo, [rht])
    replies = simulate(only: [], () => {
      tasks.map_index(2, i => {
        if i == 0 {
          try_seal(ann, [stretch(1, 700_000_000)])
        } else {
          put_round(curator, 1h, limit: 5_000_000)
        }
      })
    })

    expect replies[1].status() == 200
    close_round()
    expect bo.get(overlaps).body == empty_list
    if replies[0].status() == 200 {
      expect_not_compared(ann, round, "limit")
    } else {
      expect replies[0].text_at("error") == "too_much_territory"
        and ann.get(overlaps).status() == 404
    }
  })
}

test "a lowered limit can be raised again once the last entry has been withdrawn" {
  with_server(() => {
    curator = open_consortium(gene_territory: 1_000)
    (ann, x) = (member(curator, "ann"), gene("wheat", "X"))
    seal(ann, [x])
    stand(member(curator, "bo"), [through("2027-Q4", x)])
    expect put_round(curator, 1h, limit: 2_000, gene_territory: 1_000).status() == 200
    refusal = put_round(curator, 1h, limit: 5_000_000, gene_territory: 1_000)
    expect_refusal(refusal, 409, "limits_fixed")
    expect ann.delete(entry).status() == 204
    expect put_round(curator, 1h, limit: 5_000_000, gene_territory: 1_000).status() == 200
  })
}
