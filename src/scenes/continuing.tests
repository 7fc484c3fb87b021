// An overlap that's found again continues from one round into the next.
import tasks
import server/scenarios { TestClient, becomes_true, kill, set_disk_fault, start, wait }
import /src/main { with_server }
import ./helpers {
  close_round, dismiss, empty_list, expect_selection, gene, list_of, member, next_round,
  only_overlap, open_consortium, overlap_count, overlaps, paged, post_genes, put_round, rht, round,
  round_body, seal, stand, standing, stretch, third_round, through, try_stand,
}

with scenarios

// Ann has agreed to their overlap in Q1, and Bo has then added Lr34. Returns the overlap's id.
fn ann_waits_for_bo(curator: TestClient) -> (TestClient, TestClient, Text) {
  (ann, bo) = (member(curator, "ann"), member(curator, "bo"))
  for lab in [ann, bo] { stand(lab, [through("2027-Q3", rht)]) }
  close_round()
  id = only_overlap(ann, round)
  expect ann.put("/overlaps/{id}/agreement", "").text_at("status") == "agreed"
  stand(bo, [rht, gene("wheat", "Lr34")].map(one => through("2027-Q3", one)))
  (ann, bo, id)
}

fn expect_continued(ann: TestClient, bo: TestClient, id: Str) {
  for (lab, status) in [(ann, "agreed"), (bo, "undecided")] {
    listed = lab.get("{next_round}/overlaps")
    expect only_overlap(lab, next_round) == id and listed.text_at("items.0.status") == status
    expect listed.text_at("items.0.quarter") == "2027-Q1"
    expect lab.get("{next_round}/overlaps?new=true").body == empty_list
  }
}

test "an overlap keeps its id and its agreements until its targets change" {
  with_server(() => {
    (ann, bo, id) = ann_waits_for_bo(open_consortium(round_count: 3))
    close_round()
    expect_continued(ann, bo, id)

    expect bo.put("/overlaps/{id}/agreement", "").text_at("status") == "introduced"
    for lab in [ann, bo] {
      listed = lab.get(overlaps)
      expect listed.text_at("items.0.status") == "introduced" and not listed.contains("through")
      expect lab.get("{next_round}/overlaps").body == listed.body
    }

    both = [rht, gene("wheat", "Lr34")]
    stand(ann, both.map(one => through("2027-Q3", one)))
    close_round()
    for lab in [ann, bo] {
      new = lab.get("/overlaps/{only_overlap(lab, third_round)}")
      expect not new.contains(id) and new.json_at("own_targets") == list_of(both)
      expect new.text_at("status") == "undecided" and not new.contains("partner")
      earlier = lab.get("/overlaps/{id}")
      for part in ["own_targets", "partner.targets"] {
        expect earlier.json_at(part) == list_of([rht])
      }
    }
  })
}

test "whatever fails during closing, an overlap continues once" {
  set_time_limit(5m)
  with_server(() => {
    curator = open_consortium(round_count: 3)
    (ann, bo, id) = ann_waits_for_bo(curator)
    expect put_round(curator, 1s, path: next_round).status() == 200
    simulate(() => wait(2s))
    expect becomes_true(5m, () => curator.get(next_round).text_at("status") == "closed")
    expect_continued(ann, bo, id)
    expect_selection(ann, next_round, [through("2027-Q3", rht)], [], 100_000)
  })
}

test "an agreement and a change of plan that race with closing each count wholly or not at all" {
  set_time_limit(5m)
  lead = each(0ms, 3ms, 10ms, 500ms)
  with_server(() => {
    curator = open_consortium(round_count: 3)
    (ann, bo, id) = ann_waits_for_bo(curator)
    expect put_round(curator, 1s, path: next_round).status() == 200
    (earlier, later) = ([through("2027-Q3", rht)], [through("2027-Q3", gene("wheat", "Q"))])
    replies = simulate(only: [], () => {
      wait(1s - lead)
      tasks.map_index(2, i => {
        if i == 0 { bo.put("/overlaps/{id}/agreement", "") } else { try_stand(ann, later) }
      })
    })

    wait(1m)
    expect replies[0].status() == 200
      and ann.get("/overlaps/{id}").text_at("status") == "introduced"
    if replies[1].status() != 200 { expect replies[1].text_at("error") == "round_closing" }
    expect ann.get(standing).json_at("targets")
      == list_of(if replies[1].status() == 200 { later } else { earlier })
    if ann.get("{next_round}/standing").json_at("taken") == list_of(earlier) {
      expect only_overlap(ann, next_round) == id
    } else {
      expect_selection(ann, next_round, later, [], 100_000)
      expect overlap_count(ann, next_round) == 0
    }
  })
}

test "a kill at any step of closing changes no answer" {
  steps = each(0..5)
  with_server(() => {
    curator = open_consortium(round_count: 3)
    (ann, bo, id) = ann_waits_for_bo(curator)
    expect put_round(curator, 1s, path: next_round).status() == 200
    set_disk_fault(:slow(1s))
    wait(1500ms + 1s * steps)
    kill()
    set_disk_fault(:ok)
    start([])
    wait(1m)
    expect_continued(ann, bo, id)
  })
}

test "overlaps continue if the server was down for both deadlines, or they're the same" {
  is_shared = each(false, true)
  with_server(() => {
    curator = open_consortium(round_count: 3)
    if is_shared {
      same_deadline = round_body(curator.get(round).text_at("closes_at"))
      expect curator.put(next_round, same_deadline).status() == 200
    }

    labs = List.filled_by(4, i => member(curator, "lab{i}"))
    for lab in labs { stand(lab, [through("2027-Q3", rht)]) }
    if not is_shared { kill() }
    wait(150m)
    if not is_shared { start([]) }
    wait(1m)
    for lab in labs {
      expect lab.get("{overlaps}?new=true").int_at("items.size") == 3
      expect lab.get("{next_round}/overlaps").body == lab.get(overlaps).body
    }
  })
}

test "order, repeats and sealing don't make a new overlap, and another spelling or grade does" {
  (vrn, other_name) = (gene("wheat", "Vrn-A1"), gene("wheat", "Rht-D1"))
  change = each("nothing", "spelling", "grade")
  with_server(() => {
    curator = open_consortium(round_count: 3)
    (ann, bo) = (member(curator, "ann"), member(curator, "bo"))
    equivalent = `{"crop":"wheat","name":"Rht-D1","group":"DELLA"}`
    expect post_genes(curator, [equivalent]).status() == 204
    seal(ann, [other_name, gene("wheat", "Vrn-A1", "yield")])
    stand(bo, [rht, vrn].map(one => through("2027-Q3", one)))
    close_round()

    again = gene("wheat", "Vrn-A1", if change == "spelling" { "Yield" } else { "yield" })
    seal(ann, [gene("wheat", "Q"), again, again], next_round)
    stand(ann, [through("2027-Q2", other_name)])
    if change == "grade" {
      expect curator.delete("/genes?crop=wheat&name=Rht-D1").status() == 204
      merged = `{"crop":"wheat","name":"Rht-B1","synonyms":["Rht-D1"]}`
      expect post_genes(curator, [merged]).status() == 204
    }

    close_round()
    expect (only_overlap(bo, next_round) == only_overlap(bo, round)) == (change == "nothing")
  })
}

test "a dismissal withdraws a pending agreement from a continued overlap" {
  with_server(() => {
    curator = open_consortium(round_count: 3)
    (ann, bo, id) = ann_waits_for_bo(curator)
    close_round()
    dismiss(curator, ann)
    expect bo.put("/overlaps/{id}/agreement", "").text_at("status") == "agreed"
    expect ann.get("{next_round}/overlaps").text_at("items.0.status") == "undecided"
  })
}

test "a list's pages have its continued and its new overlaps, or with ?new=true just the new" {
  with_server(() => {
    curator = open_consortium(round_count: 3)
    ann = member(curator, "ann")
    stand(ann, [rht, stretch(1, 6_000_000)].map(one => through("2027-Q3", one)))
    for i in 0..3 { stand(member(curator, "old{i}"), [through("2027-Q3", rht)]) }
    for i in 0..3 { seal(member(curator, "new{i}"), [rht], next_round) }
    close_round()
    close_round()

    path = "{next_round}/overlaps"
    earlier = paged(ann, "{overlaps}?new=true", 1, "id", left_out: 1)
    new = paged(ann, "{path}?new=true", 1, "id", left_out: 1)
    expect earlier.size == 3 and new.size == 3
    expect paged(ann, "{path}?new=false", 1, "id", left_out: 1) == (earlier + new).sorted()
    expect ann.get(path).body == ann.get("{path}?new=false").body
    for bad in ["", "1", "0", "on", "yes", "TRUE", "true&new=1", "1&new=true"] {
      expect ann.get("{path}?new={bad}").status() == 400
    }
  })
}
