// Agreeing to an introduction, and what a dismissal does to that.
import tasks
import server/scenarios { TestClient }
import /src/main { with_server }
import ./helpers {
  admit, agreement_between, ann_and_bo, close_round, column, dismiss, gene, introduce, list_of,
  member, membership_path, next_round, open_consortium, overlaps, put_round, round, seal,
  set_contact,
}

with scenarios

test "once both agree, each is told the other's name and just the targets that overlap" {
  with_server(() => {
    curator = open_consortium()
    (ann, bo, path) = ann_and_bo(curator)
    (agreement, bos_view) = ("{path}/agreement", bo.get(path).body)
    waiting = ann.put(agreement, "")
    expect waiting.text_at("status") == "agreed" and not waiting.contains("partner")
    expect ann.put(agreement, "").body == waiting.body and bo.get(path).body == bos_view

    told_to_bo = bo.put(agreement, "")
    expect told_to_bo.text_at("partner.lab") == "The ann laboratory"
    expect told_to_bo.json_at("partner.targets") == list_of([gene("wheat", "Rht1")])
    told_to_ann = ann.get(overlaps)
    expect told_to_ann.text_at("items.0.status") == "introduced"
    expect told_to_ann.text_at("items.0.partner.contact") == "bo@example.org"
    expect told_to_ann.json_at("items.0.partner.targets")
      == list_of([gene("rice", "SLR1", "lodging")])

    expect ann.delete(agreement).text_at("error") == "introduced"
    for outsider in [curator, member(curator, "cy")] {
      expect outsider.get(path).status() == 404 and outsider.put(agreement, "").status() == 404
    }
  })
}

test "an agreement that was withdrawn doesn't count" {
  with_server(() => {
    (ann, bo, path) = ann_and_bo(open_consortium())
    expect ann.put("{path}/agreement", "").status() == 200
    expect ann.delete("{path}/agreement").status() == 204
    expect bo.put("{path}/agreement", "").text_at("status") == "agreed"
    expect not bo.get(path).contains("partner") and not ann.get(path).contains("partner")
  })
}

test "if one withdraws as the other agrees, both are introduced or neither is" {
  set_time_limit(5m)
  with_server(() => {
    (ann, bo, path) = ann_and_bo(open_consortium())
    agreement = "{path}/agreement"
    expect ann.put(agreement, "").status() == 200
    replies = simulate(() => {
      tasks.map_index(2, i => if i == 0 { ann.delete(agreement) } else { bo.put(agreement, "") })
    })

    is_introduced = ann.get(path).contains("partner")
    expect bo.get(path).contains("partner") == is_introduced
    if replies[0].end is :status(204) { expect not is_introduced }
    if replies[1].end is :status(200) and replies[1].contains("partner") { expect is_introduced }
  })
}

test "a dismissed laboratory gets no new introduction, and keeps those it had" {
  with_server(() => {
    curator = open_consortium()
    (ann, bo, path) = ann_and_bo(curator)
    agreement = "{path}/agreement"
    expect ann.put(agreement, "").status() == 200
    dismiss(curator, ann)
    expect bo.put(agreement, "").text_at("status") == "agreed"
    expect ann.put(agreement, "").text_at("error") == "not_a_member"
    expect not ann.get(path).contains("partner")

    admit(curator, ann)
    expect ann.put(agreement, "").text_at("status") == "introduced"
    dismiss(curator, ann)
    expect bo.get(path).text_at("partner.lab") == "The ann laboratory"
  })
}

fn status_of(lab: TestClient, agreement: Str) -> Text {
  lab.get(agreement.trim_suffix("/agreement")).text_at("status")
}

test "a dismissal withdraws each of its pending agreements in every round, and nobody else's" {
  with_server(() => {
    curator = open_consortium()
    expect put_round(curator, 1h, path: next_round).status() == 201
    [ann, bo, cy, dee] =
      ["ann", "bo", "cy", "dee"].map(name => member(curator, name)) else panic("there are four")
    for path in [round, next_round] {
      // The trait differs, or the first round's overlaps would continue.
      for lab in [ann, bo, cy, dee] { seal(lab, [gene("wheat", "Q", path)], path) }
    }

    // Bo is on one side of his overlaps with Ann, and on the other side of those with Cy.
    close_round()
    var pending = List<(TestClient, Text)>()
    for path in [round, next_round] {
      for other in [ann, cy] { pending.push((other, agreement_between(bo, other, path))) }
    }

    for (_, agreement) in pending { expect bo.put(agreement, "").text_at("status") == "agreed" }
    introduced = introduce(bo, dee)
    dees = [agreement_between(dee, bo, next_round), agreement_between(dee, ann)]
    for agreement in dees { expect dee.put(agreement, "").text_at("status") == "agreed" }

    dismiss(curator, bo)
    if each(false, true) { admit(curator, bo) }
    for (other, agreement) in pending {
      expect status_of(bo, agreement) == "undecided"
      expect other.put(agreement, "").text_at("status") == "agreed"
    }

    for lab in [bo, dee] { expect status_of(lab, introduced) == "introduced" }
    for agreement in dees { expect status_of(dee, agreement) == "agreed" }
  })
}

// The simulation below is too long to try many orders, so this takes each one in turn.
test "Ann and Bo are introduced only if both have agreed before she's dismissed" {
  order = each("abd", "bad", "adb", "bda", "dab", "dba")
  with_server(() => {
    curator = open_consortium()
    (ann, bo, path) = ann_and_bo(curator)
    agreement = "{path}/agreement"
    for at, actor in order.bytes {
      match actor {
        'a' => expect ann.put(agreement, "").status()
          == if order[..at].has('d') { 403 } else { 200 }
        'b' => expect bo.put(agreement, "").status() == 200
        else => dismiss(curator, ann)
      }
    }

    statuses = (status_of(ann, agreement), status_of(bo, agreement))
    expect statuses
      == if order.ends_with("d") { ("introduced", "introduced") } else { ("undecided", "agreed") }
  })
}

test "if both agree as Ann is dismissed, no agreement of hers is left pending" {
  set_time_limit(5m)
  with_server(() => {
    curator = open_consortium()
    (ann, bo, path) = ann_and_bo(curator)
    (agreement, membership) = ("{path}/agreement", membership_path(ann))
    replies = simulate(only: [], () => {
      tasks.map_index(3, i => match i {
        0 => ann.put(agreement, "")
        1 => curator.delete(membership)
        else => bo.put(agreement, "")
      })
    })

    expect replies[0].status() is 200 | 403
    expect replies[1].status() == 204 and replies[2].status() == 200
    statuses = (status_of(ann, agreement), status_of(bo, agreement))
    if replies.any(reply => reply.contains("partner")) {
      expect statuses == ("introduced", "introduced")
    } else {
      expect statuses == ("undecided", "agreed")
    }
  })
}

test "an agreement never lapses, and a dismissed partner goes on seeing later contacts" {
  with_server(() => {
    curator = open_consortium(round_count: 2, gene_territory: 1_000)
    (ann, bo, x) = (member(curator, "ann"), member(curator, "bo"), gene("wheat", "X"))
    for lab in [ann, bo] { seal(lab, [x]) }
    close_round()
    agreement = agreement_between(ann, bo)
    expect ann.put(agreement, "").text_at("status") == "agreed"
    seal(ann, [gene("wheat", "Y")], next_round)
    close_round()
    expect curator.get(next_round).text_at("status") == "closed"

    told = bo.put(agreement, "")
    expect told.text_at("status") == "introduced"
      and told.json_at("partner.targets") == list_of([x])
    dismiss(curator, bo)
    expect set_contact(ann, "the front office").status() == 204
    expect column(bo.get(overlaps), "partner.contact") == ["the front office"]
  })
}
