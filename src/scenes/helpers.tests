// The steps that the scenes share. A helper that only one file needs is in that file.
import json
import server/scenarios { Reply, TestClient, anonymous, as_user, kill, start, wait }

// ## Bodies and replies

pub fn list_of(items: [Text]) -> Text { "[{items.join(",")}]" }

// A batch, an entry and a standing plan are each sent as an object that has one list.
pub fn list_body(field: Str, items: [Text]) -> Text { "\{{json.quote(field)}:{list_of(items)}}" }

pub fn expect_refusal(reply: Reply, status: Int, code: Str) {
  expect reply.status() == status and reply.text_at("error") == code
}

pub const empty_list = `{"items":[],"next":null,"left_out":0}`

pub fn column(page: Reply, field: Str) -> List<Text> {
  List.filled_by(page.int_at("items.size"), i => page.text_at("items.{i}.{field}"))
}

// Follows `next` to the end, and returns one field of each overlap. `path` has to have a query.
pub fn paged(lab: TestClient, path: Str, limit: Int, field: Str, left_out: Int = 0) -> List<Text> {
  var all = List<Text>(), cursor = ""
  loop {
    page = lab.get("{path}&limit={limit}&from={cursor}")
    expect page.int_at("left_out") == left_out and 1 <= page.int_at("items.size") <= limit
    all.extend(column(page, field))
    if page.json_at("next") == "null" { return all }
    expect page.int_at("items.size") == limit
    cursor = page.text_at("next")
  }
}

// ## Accounts

pub fn try_join(name: Str, lab_name: Str?) -> Reply {
  form = json.object()
    .put("name", name)
    .put("password", "{name} password")
    .put("lab", lab_name else "The {name} laboratory")
    .put("contact", "{name}@example.org")
  anonymous().post("/join", form.finish())
}

pub fn join(name: Str, lab_name: Str? = none) -> TestClient {
  as_user(name).with_login(try_join(name, lab_name))
}

pub fn try_log_in(name: Str) -> Reply {
  anonymous().post("/login", "name={name}&password={name}+password", :form)
}

pub fn log_in(name: Str) -> TestClient { as_user(name).with_login(try_log_in(name)) }

pub fn set_contact(lab: TestClient, contact: Str) -> Reply {
  lab.put("/me/contact", json.object().put("contact", contact).finish())
}

pub fn membership_path(lab: TestClient) -> Text {
  "/labs/{lab.get("/me").text_at("id")}/membership"
}

pub fn admit(curator: TestClient, lab: TestClient) {
  expect curator.put(membership_path(lab), "").status() == 204
}

pub fn dismiss(curator: TestClient, lab: TestClient) {
  expect curator.delete(membership_path(lab)).status() == 204
}

pub fn member(curator: TestClient, name: Str, lab_name: Str? = none) -> TestClient {
  lab = join(name, lab_name)
  admit(curator, lab)
  lab
}

// An empty name is as if it weren't set.
pub fn restart_naming(name: Str) {
  start(["CURATOR_NAME={name}", "CURATOR_PASSWORD={name} password"])
}

// The service has just started with Carol's name. `former` has a token of the first curator's.
pub fn expect_only_carol_curates(former: TestClient, bo: TestClient) {
  for i, next_name in ["", "curator", "bo", "Carol", ""] {
    _ = member(log_in("carol"), "lab{i}")
    expect try_log_in("curator").status() == 401
    expect former.delete(membership_path(bo)).status() == 401
    expect bo.get("/me").json_at("is_member") == "true"
    expect log_in("bo").get("/labs").status() == 403
    restart_naming(next_name)
  }
}

// ## The curator's tables

pub fn chromosome_row(reference: Str, name: Str, length: Int) -> Text {
  json.object().put("reference", reference).put("name", name).put("length", length).finish()
}

fn chromosomes_body(rows: [(Str, Str)], length: Int = 700_000_000) -> Text {
  list_body("chromosomes", rows.map(((reference, name)) => chromosome_row(reference, name, length)))
}

pub fn post_chromosomes(
  curator: TestClient,
  rows: [(Str, Str)],
  length: Int = 700_000_000,
) -> Reply {
  curator.post("/chromosomes", chromosomes_body(rows, length))
}

pub fn expect_second_spelling(refusal: Reply, at: Int, first: Str) {
  expect_refusal(refusal, 409, "name_taken")
  message = refusal.text_at("message")
  expect message.contains("chromosomes[{at}]") and message.contains("\"{first}\"")
}

pub fn location(first: Int, last: Int, chromosome: Str = "4B", reference: Str = "R") -> Text {
  json.object()
    .put("reference", reference)
    .put("chromosome", chromosome)
    .put("start", first)
    .put("end", last)
    .finish()
}

// A row for a wheat gene that gives just its locations.
pub fn wheat_at(name: Str, locations: [Text]) -> Text {
  "\{\"crop\":\"wheat\",\"name\":{json.quote(name)},\"locations\":{list_of(locations)}}"
}

pub fn post_genes(curator: TestClient, rows: [Text]) -> Reply {
  curator.post("/genes", list_body("genes", rows))
}

// Each is a reference and a name, and is loaded with 700,000,000 positions.
pub const chromosomes: List<(Str, Str)> = [
  ("R", "1B"),
  ("R", "4B"),
  ("R", "4D"),
  ("S", "1B"),
  ("S", "4B"),
]

// Rht-B1 and SLR1 are equivalent. Yr9 is wider than the usual limit, and Qx lies in three places.
pub const genes: List<Text> = [
  """
    \{"crop": "wheat", "name": "Rht-B1", "synonyms": ["Rht1"], "group": "DELLA",
      "locations": [{location(33_614_435, 33_616_890)}]}
    """,
  `{"crop": "rice", "name": "SLR1", "group": "DELLA"}`,
  `{"crop": "wheat", "name": "Vrn-A1"}`,
  """
    \{"crop": "wheat", "name": "Yr9", "synonyms": ["1RS"],
      "locations": [{location(1, 240_000_000, "1B")}]}
    """,
  wheat_at("Qx", [
    location(1, 2_000_000, "1B"),
    location(1, 2_500_000, "1B", "S"),
    location(1, 1_000_000),
  ]),
]

pub fn load_tables(curator: TestClient) {
  expect post_chromosomes(curator, chromosomes).status() == 204
  expect post_genes(curator, genes).status() == 204
}

// ## Rounds

pub const round = "/rounds/2027-Q1"
pub const next_round = "/rounds/2027-Q2"
pub const third_round = "/rounds/2027-Q3"

// A round has these terms unless a scene gives others.
pub const usual_limit = 5_000_000
const usual_gene_territory = 100_000

pub fn round_body(
  closes_at: Str,
  limit: Int = usual_limit,
  gene_territory: Int = usual_gene_territory,
) -> Text {
  json.object()
    .put("closes_at", closes_at)
    .put("territory_limit", limit)
    .put("gene_territory", gene_territory)
    .finish()
}

pub fn put_round(
  curator: TestClient,
  time_left: Duration,
  path: Str = round,
  limit: Int = usual_limit,
  gene_territory: Int = usual_gene_territory,
) -> Reply {
  curator.put(path, round_body("{Clock.now() + time_left}", limit, gene_territory))
}

pub fn expect_quarter_passed(curator: TestClient, path: Str) {
  refusal = put_round(curator, 1h, path: path)
  expect_refusal(refusal, 409, "quarter_passed")
  expect curator.get(path).status() == 404
}

// Loads the tables, opens the first rounds of 2027, and returns the curator. The rounds close an
// hour apart, so each `close_round` closes the next.
pub fn open_consortium(
  round_count: Int = 1,
  limit: Int = usual_limit,
  gene_territory: Int = usual_gene_territory,
) -> TestClient {
  curator = log_in("curator")
  load_tables(curator)
  for i in 1..=round_count {
    expect put_round(curator, 1h * i, "/rounds/2027-Q{i}", limit, gene_territory).status() == 201
  }

  curator
}

// Waits until a round that had an hour left has closed.
pub fn close_round() { wait(61m) }

// ## Targets

fn target(locus: Str, trait_name: Str, method: Str) -> Text {
  "\{\"locus\":{locus},\"trait\":{json.quote(trait_name)},\"method\":{json.quote(method)}}"
}

pub fn gene(crop: Str, name: Str, trait_name: Str = "height", method: Str = "editing") -> Text {
  locus = json.object().put("type", "gene").put("crop", crop).put("name", name)
  target(locus.finish(), trait_name, method)
}

// Its trait and method are those of a `gene`, unless another method is given.
pub fn stretch(
  first: Int,
  last: Int,
  chromosome: Str = "4B",
  reference: Str = "R",
  method: Str = "editing",
) -> Text {
  locus = json.object()
    .put("type", "stretch")
    .put("reference", reference)
    .put("chromosome", chromosome)
    .put("start", first)
    .put("end", last)
  target(locus.finish(), "height", method)
}

// Makes a standing target of an entry's target.
pub fn through(quarter: Str, one_target: Str) -> Text {
  "{one_target.trim_suffix("}")},\"through\":{json.quote(quarter)}}"
}

pub const rht = gene("wheat", "Rht-B1")
pub const slr1 = gene("rice", "SLR1")
pub const standing_slr1 = through("2027-Q4", slr1)

// ## Entries and standing plans

pub const entry = "{round}/entry"

pub fn try_seal(lab: TestClient, targets: [Text], path: Str = round) -> Reply {
  lab.put("{path}/entry", list_body("targets", targets))
}

pub fn seal(lab: TestClient, targets: [Text], path: Str = round) {
  expect try_seal(lab, targets, path).status() == 200
}

pub const standing = "/me/standing"

pub fn try_stand(lab: TestClient, targets: [Text]) -> Reply {
  lab.put(standing, list_body("targets", targets))
}

pub fn stand(lab: TestClient, targets: [Text]) { expect try_stand(lab, targets).status() == 200 }

pub fn expect_selection(
  lab: TestClient,
  path: Str,
  taken: [Text],
  left_out: [Text],
  territory: Int,
) {
  expect lab.get("{path}/standing").body
    == "\{\"taken\":{list_of(taken)},\"left_out\":{list_of(left_out)},\"territory\":{territory}}"
}

// ## Overlaps

pub const overlaps = "{round}/overlaps"
pub const by_grade = "{overlaps}?order=grade"

// Returns none for a laboratory that's told that it wasn't compared.
pub fn overlap_count(lab: TestClient, path: Str = round) -> Int? {
  reply = lab.get("{path}/overlaps")
  if reply.status() == 409 and reply.text_at("error") == "not_compared" { return none }
  reply.int_at("items.size")
}

pub fn expect_not_compared(lab: TestClient, path: Str, reason: Str) {
  refusal = lab.get("{path}/overlaps")
  expect_refusal(refusal, 409, "not_compared")
  expect refusal.text_at("message").contains(reason)
}

pub fn only_overlap(lab: TestClient, path: Str, query: Str = "") -> Text {
  listed = lab.get("{path}/overlaps{query}")
  expect listed.int_at("items.size") == 1
  listed.text_at("items.0.id")
}

// The id of the one overlap that two laboratories have in a round.
pub fn overlap_between(one: TestClient, other: TestClient, path: Str = round) -> Text {
  (own, theirs) = (one.get("{path}/overlaps"), other.get("{path}/overlaps"))
  [id] = column(own, "id").filter(id => theirs.contains(id)) else panic("they have one overlap")
  id
}

pub fn agreement_between(one: TestClient, other: TestClient, path: Str = round) -> Text {
  "/overlaps/{overlap_between(one, other, path)}/agreement"
}

// Returns their agreement.
pub fn introduce(one: TestClient, other: TestClient) -> Text {
  agreement = agreement_between(one, other)
  expect one.put(agreement, "").text_at("status") == "agreed"
  expect other.put(agreement, "").text_at("status") == "introduced"
  agreement
}

// Ann and Bo overlap on one gene, and each has a secret target too. Returns the overlap's path.
pub fn ann_and_bo(curator: TestClient) -> (TestClient, TestClient, Text) {
  (ann, bo) = (member(curator, "ann"), member(curator, "bo"))
  seal(ann, [gene("wheat", "AnnsSecret"), gene("wheat", "Rht1")])
  seal(bo, [gene("rice", "SLR1", "lodging"), gene("rice", "BosSecret")])
  close_round()
  (ann, bo, "/overlaps/{ann.get(overlaps).text_at("items.0.id")}")
}

// Ann has been introduced to these four, and only her overlap with Avena Unit isn't high.
pub fn expect_cereal_order(ann: TestClient) {
  expect column(ann.get(by_grade), "partner.lab")
    == ["barley lab", "Oat Lab", "Zea Group", "Avena Unit"]
  first = ann.get("{by_grade}&limit=2")
  expect column(first, "partner.lab") == ["barley lab", "Oat Lab"]
  kill()
  start([])
  second = ann.get("{by_grade}&limit=2&from={first.text_at("next")}")
  expect column(second, "partner.lab") == ["Zea Group", "Avena Unit"]
  expect second.json_at("next") == "null"
}

// ## Every route

// A body that the route accepts from somebody. A new route that has a body needs a line here.
pub fn valid_body(route: Str, name: Str) -> Text {
  body = json.object()
  match route {
    "POST /join" => body
      .put("name", "{name}-twin")
      .put("password", "a long password")
      .put("lab", "Twin")
      .put("contact", "twin@example.org")
      .finish()
    "POST /login" => body.put("name", name).put("password", "{name} password").finish()
    "POST /me/password" =>
      body.put("password", "{name} password").put("new_password", "{name} password").finish()
    "PUT /me/contact" => `{"contact":"the front office"}`
    "POST /chromosomes" => chromosomes_body(chromosomes)
    "POST /genes" => list_body("genes", genes)
    "PUT /rounds/:quarter" => round_body("2100-01-01T00:00:00Z")
    "PUT /rounds/:quarter/entry" => list_body("targets", [gene("wheat", "Q")])
    "PUT /me/standing" => list_body("targets", [through("2027-Q4", rht)])
    else => ""
  }
}
