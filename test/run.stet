// Takes the built server through two rounds, with entries and then standing plans of the largest
// size. It's killed as each round closes, to show that the data is really on the disk.
import exec
import json { Json }
import settings
import tasks
import unix
import web

const lab_count = 25  // more than closing compares with in one step
const max_targets = 200
const max_batch = 1_000

data Login is Json { name: Text, password: Text }
data Application is Json { name: Text, password: Text, lab: Text, contact: Text }
data Session is Json { id: Text, token: Text }
data Gene is Json { crop: Text, name: Text, synonyms: List<Text> }
data Locus { kind: Text, crop: Text, name: Text }
Locus is Json { kind as "type" }
data Target { locus: Locus, trait_name: Text, method: Text }
Target is Json { trait_name as "trait" }
data Standing { locus: Locus, trait_name: Text, method: Text, through: Text }
Standing is Json { trait_name as "trait" }
data Selection is Json { taken: List<Standing>, territory: Int }
data Round is Json { status: Text }
data Partner is Json { lab: Text, targets: List<Target> }
data Overlap is Json { id: Text, grade: Text, partner: Partner? }
data Overlaps is Json { items: List<Overlap>, next: Text? }

// Starts the server, and waits until it says that it's ready.
fn start() -> exec.Child {
  program = settings.program("PROGRAM") else panic("PROGRAM isn't set")
  options = exec.Start {
    output: :pipe,
    error: :inherit,
    overrides: exec.any_environment(),
    env: [
      exec.Variable { name: "CURATOR_NAME", value: "curator" },
      exec.Variable { name: "CURATOR_PASSWORD", value: "a long password" },
    ],
  }

  :started(server) = exec.start(program, options) else panic("the server didn't start")
  if Exec.stream(server, :output)?.next() is none { panic("the server didn't start") }
  server
}

fn client(token: Text? = none) -> web.Client {
  url = settings.url("URL") else panic("URL isn't set")
  var api = web.Client { site: web.site(url) }
  if token is some(secret) { api.auth = web.bearer_from_secret(copy secret, url) }
  api
}

fn put(api: web.Client, path: Url, body: json.Whole) {
  _ = api.request(path, web.Request { method: "PUT", body: :json(body) })
}

fn longest(name: Str) -> Text { name.pad_start(100, 'x') }

// One laboratory uses the genes' names, and the next their synonyms.
fn largest_plan(lab: Int) -> List<Target> {
  List.filled_by(max_targets, i => {
    name = longest(if lab % 2 == 0 { "gene {i}" } else { "synonym {i}" })
    Target {
      locus: Locus { kind: "gene", crop: longest("wheat"), name },
      trait_name: longest("height"),
      method: longest("editing"),
    }
  })
}

fn standing_plan(lab: Int) -> List<Standing> {
  largest_plan(lab).reversed().map(one => {
    Standing {
      locus: one.locus,
      trait_name: one.trait_name,
      method: one.method,
      through: "2027-Q2",
    }
  })
}

fn set_deadline(curator: web.Client, quarter: Str, time_left: Duration) {
  terms = json.object()
    .put("closes_at", "{Clock.now() + time_left}")
    .put("territory_limit", max_targets)
    .put("gene_territory", 1)
  put(curator, "/rounds/{quarter}", terms.finish())
}

fn seal_as_new_member(curator: web.Client, lab: Int) -> web.Client {
  form = Application {
    name: "lab{lab}",
    password: "a long password",
    lab: "Lab {lab}",
    contact: "a@example.org",
  }

  session = client().post_json<Session>("/join", json.encode(form))
  put(curator, "/labs/{session.id}/membership", json.object().finish())
  member = client(session.token)
  put(member, "/rounds/2027-Q1/entry", json.object().put("targets", largest_plan(lab)).finish())
  member
}

fn page_of(member: web.Client, quarter: Str, is_by_grade: Bool, cursor: Str) -> Overlaps {
  if is_by_grade {
    member.get_json<Overlaps>("/rounds/{quarter}/overlaps?order=grade&from={cursor}")
  } else {
    member.get_json<Overlaps>("/rounds/{quarter}/overlaps?from={cursor}")
  }
}

fn overlaps_of(
  member: web.Client,
  quarter: Str = "2027-Q1",
  is_by_grade: Bool = false,
) -> List<Overlap> {
  var all = List<Overlap>(), cursor = ""
  loop {
    page = page_of(member, quarter, is_by_grade, cursor)
    all.extend(page.items)
    cursor = page.next else return all
  }
}

fn close_with_a_kill(edit server: exec.Child, curator: web.Client, quarter: Str) {
  round: Url = "/rounds/{quarter}"
  set_deadline(curator, quarter, 3s)
  while curator.get_json<Round>(round).status == "open" { _ = tasks.sleep(20ms) }
  _ = exec.stop(server, :kill, 0s)
  server = start()
  give_up_at = Clock.monotonic() + 60s
  while curator.get_json<Round>(round).status != "closed" {
    if Clock.monotonic() > give_up_at { panic("the round didn't close") }
    _ = tasks.sleep(100ms)
  }
}

fn main() {
  var server = start()
  login = Login { name: "curator", password: "a long password" }
  curator = client(client().post_json<Session>("/login", json.encode(login)).token)
  genes = List.filled_by(max_batch, i => {
    Gene { crop: longest("wheat"), name: longest("gene {i}"), synonyms: [longest("synonym {i}")] }
  })

  _ = curator.post("/genes", :json(json.object().put("genes", genes).finish()))
  set_deadline(curator, "2027-Q1", 1h)
  var labs = List<web.Client>()
  for lab in 0..lab_count { labs.push(seal_as_new_member(curator, lab)) }

  close_with_a_kill(edit server, curator, "2027-Q1")
  for member in labs {
    found = overlaps_of(member)
    if found.size != lab_count - 1 { panic("an overlap is lost, or was found twice") }
    for overlap in found {
      if overlap.grade != "high" or overlap.partner is not none { panic("an overlap is wrong") }
    }
  }

  for member in labs[..2] {
    for overlap in overlaps_of(member) {
      put(member, "/overlaps/{overlap.id}/agreement", json.object().finish())
    }
  }

  partners = overlaps_of(labs[0]).filter_map(overlap => overlap.partner)
  if partners != [Partner { lab: "Lab 1", targets: largest_plan(1) }] {
    panic("the wrong laboratories were introduced")
  }

  // All are high, so only the partner moves. Overlaps this large end a page before its limit.
  plain = overlaps_of(labs[0])
  partner_last = plain.sorted_by(overlap => overlap.partner is not none)
  if overlaps_of(labs[0], is_by_grade: true) != partner_last { panic("the order is wrong") }
  if page_of(labs[0], "2027-Q1", true, "").next is none { panic("a page is too large") }

  for lab, member in labs {
    put(member, "/me/standing", json.object().put("targets", standing_plan(lab)).finish())
  }

  close_with_a_kill(edit server, curator, "2027-Q2")
  for lab, member in labs {
    selection = member.get_json<Selection>("/rounds/2027-Q2/standing")
    if selection != (Selection { taken: standing_plan(lab), territory: max_targets }) {
      panic("a standing target wasn't taken")
    }

    if overlaps_of(member, "2027-Q2") != overlaps_of(member) { panic("an overlap didn't continue") }
  }

  // On Windows, :term is a kill.
  stopped = exec.stop(server, :term, 10s)
  if stopped is not :exited(0) and Process.system() is not :windows {
    panic("the server didn't stop cleanly")
  }
}
