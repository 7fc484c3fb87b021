// The list of overlaps with `?order=grade`.
import server/scenarios { Reply, TestClient, anonymous }
import /src/main { with_server }
import ./helpers {
  agreement_between, by_grade, close_round, column, dismiss, empty_list, expect_cereal_order,
  expect_refusal, gene, introduce, member, next_round, open_consortium, overlap_between, overlaps,
  paged, rht, seal, stand, stretch, through,
}

with scenarios

// Its overlap with `rht` has this grade.
fn graded(grade: Str) -> Text {
  match grade {
    "high" => rht
    "medium" => gene("wheat", "Rht-B1", "height", "mapping")
    else => gene("wheat", "Rht-B1", "yield", "mapping")
  }
}

// Closes a round in which Ann meets a laboratory of each name and grade. Returns her and them.
fn ann_meets(labs: [(Str, Str)]) -> (TestClient, List<TestClient>) {
  curator = open_consortium()
  ann = member(curator, "ann")
  seal(ann, [rht])
  var others = List<TestClient>()
  for i, (lab_name, grade) in labs {
    other = member(curator, "lab{i}", lab_name)
    seal(other, [graded(grade)])
    others.push(other)
  }

  close_round()
  (ann, others)
}

test "?order=grade lists high, medium and low, on one page or on several" {
  with_server(() => {
    (ann, _) = ann_meets([("A", "low"), ("B", "high"), ("C", "medium")])
    listed = ann.get(by_grade)
    expect column(listed, "grade") == ["high", "medium", "low"]
    for limit in 1..=4 {
      expect paged(ann, by_grade, limit, "id") == column(listed, "id")
    }

    for i, id in column(listed, "id") {
      expect listed.json_at("items.{i}") == ann.get("/overlaps/{id}").body
    }
  })
}

test "within a grade, partners go by name, also with a restart between the pages" {
  with_server(() => {
    (ann, others) = ann_meets([
      ("Zea Group", "high"),
      ("barley lab", "high"),
      ("Oat Lab", "high"),
      ("Avena Unit", "medium"),
    ])
    for other in others { _ = introduce(ann, other) }
    expect_cereal_order(ann)
  })
}

test "in a grade, names go by code point, and those that tie by the overlap's id" {
  with_server(() => {
    (ann, others) =
      ann_meets([("Lab 9", "high"), ("oat lab", "high"), ("Lab 10", "high"), ("Oat Lab", "high")])
    for other in others { _ = introduce(ann, other) }
    ids = others.map(other => overlap_between(ann, other))
    for limit in 1..=4 {
      expect paged(ann, by_grade, limit, "id")
        == [ids[2], ids[0], min(ids[1], ids[3]), max(ids[1], ids[3])]
    }
  })
}

test "a continued overlap takes its place by grade, and ?new=true leaves it out" {
  with_server(() => {
    curator = open_consortium(round_count: 3)
    ann = member(curator, "ann")
    stand(ann, [rht, stretch(1, 6_000_000)].map(one => through("2027-Q3", one)))
    stand(member(curator, "bo"), [through("2027-Q3", graded("medium"))])
    seal(member(curator, "cy"), [graded("low")], next_round)
    seal(member(curator, "di"), [graded("high")], next_round)
    close_round()
    close_round()

    path = "{next_round}/overlaps?order=grade"
    expect column(ann.get(path), "quarter") == ["2027-Q2", "2027-Q1", "2027-Q2"]
    for limit in 1..=3 {
      expect paged(ann, path, limit, "grade", left_out: 1) == ["high", "medium", "low"]
      expect paged(ann, "{path}&new=true", limit, "grade", left_out: 1) == ["high", "low"]
    }
  })
}

// The model: pick out each grade in turn, first the strangers and then the partners by name.
fn ids_in_grade_order(plain: Reply) -> List<Text> {
  var ids = List<Text>()
  for grade in ["high", "medium", "low"] {
    var partners = List<(Text, Text)>()
    for i, id in column(plain, "id") {
      if plain.text_at("items.{i}.grade") != grade { continue }
      if plain.text_at("items.{i}.status") == "introduced" {
        partners.push((plain.text_at("items.{i}.partner.lab").trim().lower_ascii(), id))
      } else {
        ids.push(id)
      }
    }

    for (_, id) in partners.sorted() { ids.push(id) }
  }

  ids
}

test "whoever has agreed, the pages by grade are the plain list in the model's order" {
  with_server(() => {
    names: List<Str> = ["Oat", " zea", "avena", "OAT ", "Oat Lab", "Lab 9", "Lab 10"]
    grades: List<Str> = ["low", "high", "medium"]
    (ann, others) = ann_meets(List.filled_by(15, i => (names[i % 7], grades[i % 3])))
    for i, other in others {
      agreement = agreement_between(ann, other)
      if i % 5 != 0 { expect ann.put(agreement, "").status() == 200 }
      if i % 4 != 0 { expect other.put(agreement, "").status() == 200 }
      expect paged(ann, by_grade, i + 1, "id") == ids_in_grade_order(ann.get(overlaps))
    }

    expect paged(ann, by_grade, 1, "id") == ids_in_grade_order(ann.get(overlaps))
  })
}

test "an introduction between two pages by grade may repeat its overlap, and skips none" {
  (introduced, limit) = (each(0..3), each(1, 2))
  with_server(() => {
    (ann, others) = ann_meets([("Oat", "high"), ("Zea", "high"), ("Avena", "high")])
    before = column(ann.get(by_grade), "id")
    first = ann.get("{by_grade}&limit={limit}")
    moved = overlap_between(ann, others[introduced])
    _ = introduce(ann, others[introduced])
    rest = ann.get("{by_grade}&from={first.text_at("next")}")
    expect column(rest, "id") == before[limit..].filter(id => id != moved) + [moved]
  })
}

test "a `from` of another order or another's list gets the first page by grade" {
  with_server(() => {
    (ann, others) = ann_meets([("Oat", "high"), ("Zea", "medium"), ("Avena", "low")])
    whole = ann.get(by_grade)
    not_hers = overlap_between(others[0], others[1])
    plain_next = ann.get("{overlaps}?limit=1").text_at("next")
    for cursor in [plain_next, "u{not_hers}", "n{not_hers}", "u", "%C3%A9"] {
      expect ann.get("{by_grade}&from={cursor}").body == whole.body
    }

    ordered_next = ann.get("{by_grade}&limit=1").text_at("next")
    expect ann.get("{overlaps}?from={ordered_next}").body == ann.get(overlaps).body
  })
}

test "any order but grade is refused, and the list's other refusals are as they were" {
  with_server(() => {
    curator = open_consortium()
    (ann, bo, cy) = (member(curator, "ann"), member(curator, "bo"), member(curator, "cy"))
    for lab in [ann, bo] { seal(lab, [rht]) }
    dismiss(curator, bo)
    early = ann.get(by_grade)
    expect_refusal(early, 409, "not_closed")

    close_round()
    for bad in ["name", "GRADE", "", "grade+", "grade&order=name", "name&order=grade"] {
      expect ann.get("{overlaps}?order={bad}").status() == 400
    }

    for bad in ["limit=0", "limit=201", "new=", "new=1"] {
      expect ann.get("{by_grade}&{bad}").status() == 400
    }

    skipped = bo.get(by_grade)
    expect_refusal(skipped, 409, "not_compared")
    expect cy.get(by_grade).status() == 404 and anonymous().get(by_grade).status() == 401
    expect ann.get(by_grade).body == empty_list
  })
}
