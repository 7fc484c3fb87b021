// The curator's tables of chromosomes and genes, and the names that they refuse.
import json
import server/scenarios { Reply, TestClient, stored_rows }
import /src/main { with_server }
import ./helpers {
  chromosome_row, chromosomes, close_round, column, dismiss, expect_refusal, expect_second_spelling,
  gene, join, list_body, list_of, location, log_in, member, only_overlap, open_consortium,
  post_chromosomes, post_genes, rht, round, seal, slr1, stand, standing_slr1, stretch, through,
  try_seal, try_stand, wheat_at,
}

with scenarios

// ## The curator's tables

test "members can read the chromosomes in pages, and applicants can't" {
  with_server(() => {
    curator = open_consortium()
    ann = member(curator, "ann")
    first = ann.get("/chromosomes?limit=3")
    expect column(first, "name") == ["1B", "4B", "4D"]
    second = ann.get("/chromosomes?limit=3&from={first.text_at("next")}")
    expect column(second, "reference") == ["S", "S"] and second.json_at("next") == "null"
    expect join("bo").get("/chromosomes").status() == 403
    expect post_chromosomes(ann, chromosomes).status() == 403
  })
}

test "a member looks a gene up by a synonym, until the curator removes it" {
  with_server(() => {
    curator = open_consortium()
    (ann, path) = (member(curator, "ann"), "/genes?crop=wheat&name=rht1")
    expect ann.get(path).text_at("name") == "Rht-B1"
    expect ann.delete(path).status() == 403 and join("bo").get(path).status() == 403
    expect curator.delete("/genes?crop=wheat&name=Rht-B1").status() == 204
    expect ann.get(path).status() == 404
  })
}

test "a batch of genes with a bad one in it changes nothing" {
  with_server(() => {
    curator = open_consortium()
    (bad, code) = each(
      (`{"crop":"wheat","name":"Q","synonyms":["Vrn-A1"]}`, "name_taken"),
      (`{"crop":"wheat","name":"RHT-B1"}`, "listed_twice"),
      (wheat_at("Q", [location(1, 2, "9Z")]), "unlisted_stretch"),
    )
    reply = post_genes(curator, [`{"crop":"wheat","name":"Rht-B1","group":null}`, bad])
    expect reply.text_at("error") == code and reply.contains("genes[1]")
    expect curator.get("/genes?crop=wheat&name=Rht1").text_at("group") == "DELLA"
  })
}

test "a stored stretch is still compared once its chromosome has been shortened" {
  with_server(() => {
    curator = open_consortium(gene_territory: 1_000)
    (ann, bo) = (member(curator, "ann"), member(curator, "bo"))
    plan = [through("2027-Q4", stretch(690_000_000, 690_000_100))]
    for lab in [ann, bo] { stand(lab, plan) }
    rows = [695_000_000, 673_810_255].map(length => chromosome_row("R", "4B", length))
    expect curator.post("/chromosomes", list_body("chromosomes", rows)).status() == 204
    expect ann.get("/chromosomes").json_at("items.1") == rows[1]

    close_round()
    expect only_overlap(ann, round) == only_overlap(bo, round)
    expect_refusal(try_stand(ann, plan), 422, "unlisted_stretch")
  })
}

// ## Correcting a gene

fn read_wheat(client: TestClient, name: Str) -> Reply {
  client.get("/genes?crop=wheat&name={name}")
}

const new_location = location(33_614_435, 33_616_900)
const new_locations = list_of([new_location])

test "a row with only a location keeps the gene's synonyms and group, until a row clears them" {
  with_server(() => {
    curator = open_consortium()
    expect post_genes(curator, [wheat_at("RHT-B1", [new_location])]).status() == 204
    listed = read_wheat(curator, "Rht1")
    expect listed.status() == 200 and listed.json_at("locations") == new_locations
    expect listed.json_at("synonyms") == `["Rht1"]` and listed.text_at("group") == "DELLA"

    (ann, bo) = (member(curator, "ann"), member(curator, "bo"))
    seal(ann, [gene("wheat", "Rht1")])
    seal(bo, [slr1])
    close_round()
    expect only_overlap(ann, round) == only_overlap(bo, round)

    expect post_genes(curator, [`{"crop":"wheat","name":"Rht-B1","synonyms":[]}`]).status() == 204
    expect read_wheat(curator, "Rht1").status() == 404
    expect read_wheat(curator, "Rht-B1").text_at("group") == "DELLA"
    expect post_genes(curator, [`{"crop":"wheat","name":"Rht-B1","group":null}`]).status() == 204
    expect read_wheat(curator, "Rht-B1").body
      == `{"crop":"wheat","name":"Rht-B1","synonyms":[],"locations":` + new_locations + "}"
  })
}

test "removing a synonym is refused, and names the gene" {
  with_server(() => {
    curator = open_consortium()
    listed = read_wheat(curator, "Rht1").body
    refusal = curator.delete("/genes?crop=wheat&name=Rht1")
    expect_refusal(refusal, 409, "is_synonym")
    expect refusal.text_at("message").contains("Rht-B1")
    expect read_wheat(curator, "Rht1").body == listed

    expect curator.delete("/genes?crop=wheat&name=rht-b1").status() == 204
    for name in ["Rht1", "Rht-B1"] { expect read_wheat(curator, name).status() == 404 }
  })
}

type Sent = left_out | cleared | replaced

// Adds a field to a row, and returns what the gene should then have.
fn Sent.add_to(self, edit row: Text, field: Str, listed: Str, cleared: Str, replaced: Str) -> Text {
  if self is :left_out { return listed }
  value = if self is :cleared { cleared } else { replaced }
  row.add(",\"{field}\":{value}")
  value
}

test "a row changes just the fields that it gives, and a new gene has none but those" {
  with_server(() => {
    curator = open_consortium()
    whole = read_wheat(curator, "Rht-B1")
    for is_listed in [true, false] {
      for choice in 0..27 {
        expect post_genes(curator, [whole.body]).status() == 204
        if not is_listed {
          expect curator.delete("/genes?crop=wheat&name=Rht-B1").status() == 204
        }

        had = [("synonyms", "[]"), ("group", "null"), ("locations", "[]")].map(
          ((field, empty)) => if is_listed { whole.json_at(field) } else { "{empty}" }
        )

        var row: Text = `{"crop":"Wheat","name":"rht-b1 "`
        synonyms = Sent.all[choice % 3].add_to(edit row, "synonyms", had[0], "[]", `["Sd1"]`)
        group = Sent.all[choice / 3 % 3].add_to(edit row, "group", had[1], "null", `"GAI"`)
        locations = Sent.all[choice / 9].add_to(edit row, "locations", had[2], "[]", new_locations)
        expect post_genes(curator, [row + "}"]).status() == 204

        stored = read_wheat(curator, "Rht-B1")
        expect stored.json_at("synonyms") == synonyms and stored.json_at("locations") == locations
        expect group == if stored.contains("group") { stored.json_at("group") } else { "null" }
        expect (read_wheat(curator, "Rht1").status() == 200) == synonyms.contains("Rht1")
      }
    }
  })
}

test "what a row keeps isn't checked again, still can't be another's, and a null list is refused" {
  with_server(() => {
    curator = open_consortium()
    (listed, bare) = (read_wheat(curator, "Rht1").body, `{"crop":"wheat","name":"Rht-B1"}`)
    expect post_chromosomes(curator, [("R", "4B")], length: 500).status() == 204
    expect post_genes(curator, [bare]).status() == 204
    expect post_genes(curator, [listed]).text_at("error") == "unlisted_stretch"
    rival = `{"crop":"wheat","name":"Rht-D1","synonyms":["Rht1"]}`
    expect post_genes(curator, [rival, bare]).text_at("error") == "name_taken"
    expect post_genes(curator, [bare, rival]).text_at("error") == "name_taken"

    for field in ["synonyms", "locations"] {
      expect post_genes(curator, [bare.replace("}", ",\"{field}\":null}")]).status() == 400
    }

    expect read_wheat(curator, "Rht1").body == listed
  })
}

test "a gene is removed by its own name, however that's spelled, and by no other" {
  with_server(() => {
    curator = log_in("curator")
    row = `{"crop":"wheat","name":"Rht-B1 \"a\"","synonyms":["Rht1","RHT-B1 \"A\"","Sd 1"]}`
    tries = [(`Rht-B1 "a"`, 204), (` rht-b1 "A"`, 204), ("RHT1 ", 409), ("sd 1", 409), ("Rht", 404)]
    for (name, status) in tries {
      expect post_genes(curator, [row]).status() == 204
      reply = curator.delete("/genes?crop=WHEAT&name={name.percent_encode()}")
      expect reply.status() == status
      if status == 409 { expect reply.text_at("message").contains(`Rht-B1 "a"`) }
      expect read_wheat(curator, "Rht1").status() == if status == 204 { 404 } else { 200 }
    }
  })
}

// ## Spellings

test "a batch that brings in a second spelling is refused whole, and is told the first" {
  with_server(() => {
    curator = open_consortium()
    listed = curator.get("/chromosomes").body
    refusal = post_chromosomes(curator, [("R", "5B"), ("R", "4b ")])
    expect_second_spelling(refusal, 1, "4B")
    expect_second_spelling(post_chromosomes(curator, [("r", "3A")]), 0, "R")
    for (first, second) in [("6B", "6b"), ("6B ", "\u{a0}6B"), (`Ü"{n}\`, `ü"{n}\`)] {
      expect_second_spelling(post_chromosomes(curator, [("v3", first), ("v3", second)]), 1, first)
      expect_second_spelling(post_chromosomes(curator, [(first, "1A"), (second, "2A")]), 1, first)
    }

    expect_second_spelling(post_chromosomes(curator, [("R", "6B"), ("R", "6b")]), 1, "6B")
    expect curator.get("/chromosomes").body == listed
  })
}

test "another reference may spell a name its own way, and a listed chromosome can be corrected" {
  with_server(() => {
    curator = open_consortium()
    ann = member(curator, "ann")
    expect post_chromosomes(curator, [("S", "4d")]).status() == 204
    expect post_chromosomes(curator, [("R", "4D")], length: 500).status() == 204
    seal(ann, [stretch(1, 500, "4D"), stretch(1, 501, "4d", "S")])
    for unlisted in [stretch(1, 501, "4D"), stretch(1, 500, "4d"), stretch(1, 500, "4D", "r")] {
      expect try_seal(ann, [unlisted]).text_at("error") == "unlisted_stretch"
    }
  })
}

// ## Invisible characters

fn expect_invisible(refusal: Reply, position: Str, code_point: Str) {
  expect_refusal(refusal, 422, "invisible_character")
  message = refusal.text_at("message")
  expect message.contains(position) and message.contains(code_point)
}

test "a name with an invisible character is refused, and one that's only different isn't" {
  with_server(() => {
    curator = open_consortium()
    ann = member(curator, "ann", "Oat\u{200c}Lab")
    seal(ann, [rht])
    stand(ann, [standing_slr1])
    rows = stored_rows()

    marked = post_chromosomes(curator, [("R", "5D"), ("\u{feff}R", "4B")])
    expect_invisible(marked, "chromosomes[1]", "U+FEFF")
    expect_invisible(post_chromosomes(curator, [("R", "4B\u{200b}")]), "chromosomes[0]", "U+200B")
    d8 = `{"crop":"maize","name":"D8","group":"DELLA\u200b"}`
    expect_invisible(post_genes(curator, [d8]), "genes[0]", "U+200B")
    expect_invisible(try_seal(ann, [gene("wheat", "Rht\u{ad}-B1")]), "targets[0]", "U+00AD")
    plan = [through("2027-Q4", gene("\u{feff}wheat", "Rht-B1"))]
    expect_invisible(try_stand(ann, plan), "targets[0]", "U+FEFF")
    expect stored_rows() == rows

    expect post_chromosomes(curator, [("R", "chr4B")]).status() == 204
    seal(ann, [gene("wheat", "Rht\u{2011}B1", "hei\u{ad}ght", "edit\u{200b}ing")])
  })
}

// Each sends one good row or target, and then one that has `text` in a different field.
fn send_in_each_field(curator: TestClient, lab: TestClient, text: Str) -> List<Reply> {
  good = `{"crop":"oat","name":"Dw6"}`
  synonyms: List<Text> = ["Dw7", text]
  gene_rows = [
    json.object().put("name", "Q").put("crop", text).finish(),
    json.object().put("crop", "oat").put("name", text).finish(),
    json.object().put("crop", "oat").put("name", "Q").put("synonyms", synonyms).finish(),
    json.object().put("crop", "oat").put("name", "Q").put("group", text).finish(),
  ]

  var replies = gene_rows.map(row => post_genes(curator, [good, row]))
  replies.push(post_chromosomes(curator, [("R", "5D"), (text, "4B")]))
  replies.push(post_chromosomes(curator, [("R", "5D"), ("R", text)]))
  for one in [gene(text, "Q"), gene("oat", text)] {
    replies.push(try_seal(lab, [rht, one]))
    replies.push(try_stand(lab, [standing_slr1, through("2027-Q4", one)]))
  }

  replies
}

// These are from the ends of Unicode's ranges. Marks of direction get 400, as in any name.
test "each kind of invisible character is refused, in each name that's matched" {
  (text, code_point) = each(
    ("\u{ad}x", "U+00AD"),
    ("x\u{34f}", "U+034F"),
    ("\u{115f}", "U+115F"),
    ("é\u{180e}x", "U+180E"),
    ("x\u{200d}\u{200b}", "U+200D"),
    ("x \u{2060}", "U+2060"),
    ("\u{3164}", "U+3164"),
    ("x\u{fe0f}", "U+FE0F"),
    ("\u{feff}", "U+FEFF"),
    ("x\u{1d173}", "U+1D173"),
    ("x\u{e0fff}", "U+E0FFF"),
    ("x\u{200e}", ""),
    ("\u{200b}\u{202e}x", ""),
  )
  with_server(() => {
    curator = open_consortium()
    (ann, rows) = (member(curator, "ann"), stored_rows())
    for refusal in send_in_each_field(curator, ann, text) {
      if code_point == "" {
        expect refusal.status() == 400
      } else {
        expect_invisible(refusal, "[1]", code_point)
      }
    }

    expect stored_rows() == rows
  })
}

// Sends the targets as an entry, and as a standing plan.
fn try_both_ways(lab: TestClient, targets: [Text]) -> List<Reply> {
  [try_seal(lab, targets), try_stand(lab, targets.map(one => through("2027-Q4", one)))]
}

test "an entry and a standing plan are refused for the same things, in the same order" {
  with_server(() => {
    curator = open_consortium(gene_territory: 1_000)
    (ann, bo) = (member(curator, "ann"), member(curator, "bo"))
    dismiss(curator, bo)
    targets = [stretch(1, 700_000_001), gene("wheat", "X\u{200b}")]
    for refusal in try_both_ways(ann, targets) { expect_invisible(refusal, "targets[1]", "U+200B") }
    for refusal in try_both_ways(ann, targets[..1]) {
      expect_refusal(refusal, 422, "unlisted_stretch")
      expect refusal.text_at("message").contains("targets[0]")
    }

    for refusal in try_both_ways(bo, targets) { expect_refusal(refusal, 403, "not_a_member") }
    close_round()
    expect_refusal(try_seal(ann, targets), 409, "round_closed")
  })
}
