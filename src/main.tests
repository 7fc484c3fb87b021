// A scene runs the real server on a simulated network, disk and clock. This file starts it, and has
// the scenes that try every route. Those on one subject are in src/scenes.
import json
import server/access_test { Customer }
import server/request_search
import server/scenarios { TestClient, fill_in_path, served_routes, stored_rows, wait }
import ./scenes/helpers {
  ann_and_bo, gene, join, load_tables, log_in, member, next_round, open_consortium, put_round, seal,
  stand, stretch, through, valid_body,
}

with scenarios

pub const curator_login: [Str; 2] = ["CURATOR_NAME=curator", "CURATOR_PASSWORD=curator password"]

// Runs a scene with these environment variables, on a disk that has these files.
pub fn with_server_on(files: [(Str, [u8])], settings: [Str], scenario: fn()) {
  scenarios.run(main, settings: settings, files: files, scenario)
}

pub fn with_server(scenario: fn()) { with_server_on([], curator_login, scenario) }

// ## Every route

// Gives `lab` an overlap with a partner, in a round that no other customer has used.
fn overlap_in_past_round(curator: TestClient, lab: TestClient, name: Str) {
  past_round = "/rounds/{2000 + curator.get("/rounds").int_at("items.size")}-Q1"
  partner = member(curator, "{name}-partner")
  expect put_round(curator, 5s, path: past_round).status() == 201
  for each_lab in [lab, partner] { seal(each_lab, [gene("wheat", "{name}-0")], past_round) }
  wait(6s)
  id = lab.get("{past_round}/overlaps").text_at("items.0.id")
  expect lab.get("/overlaps/{id}").status() == 200
}

fn set_up_customer(name: Str) -> Customer {
  curator = log_in("curator")
  load_tables(curator)
  expect curator.delete("/genes?crop=wheat&name=Vrn-A1").status() == 204
  _ = put_round(curator, 24h)
  same_password =
    json.object().put("password", "{name} password").put("new_password", "{name} password")
  expect member(curator, name).post("/me/password", same_password.finish()).status() == 200
  (owner, spare) = (log_in(name), log_in(name))
  expect owner.get("/genes?crop=wheat&name=Rht1").status() == 200
  overlap_in_past_round(curator, owner, name)
  stand(owner, [through("2027-Q4", stretch(1, 5))])
  stand(owner, [through("2027-Q4", gene("wheat", "{name}-2"))])
  seal(owner, [stretch(1, 5)])
  seal(owner, [gene("wheat", "{name}-1")])
  Customer {
    people: [owner],
    staff: [curator],
    staff_only: ["/labs/*", "POST /chromosomes", "POST DELETE /genes", "PUT /rounds/:quarter"],
    leavers: [(spare, spare.new_request("POST", "/logout", ""))],
  }
}

test "each route keeps laboratories apart" {
  set_time_limit(5m)

  // The tables and the rounds are the whole consortium's.
  access_test.run(with_server, set_up_customer, [
    :shared("/chromosomes"),
    :shared("/genes"),
    :shared("GET /rounds"),
    :shared("GET /rounds/:quarter"),
    :shared_input("/rounds/:quarter/*", "quarter"),
  ])
}

// Sends every write, each in a session of its own and under a new idempotency key, and returns the
// routes that accepted it. Ending with a new password leaves the caller just one session.
fn send_every_write(name: Str, ids: [Text], pass: Int) -> List<Text> {
  var accepted = List<Text>()
  for (method, pattern) in served_routes().sorted_by(route => route.1 == "/me/password") {
    if method == "GET" { continue }
    route = "{method} {pattern}"
    query = if route == "DELETE /genes" { "?crop=rice&name=SLR1" } else { "" }
    for i, path in fill_in_path(pattern, ids) {
      sender = log_in(name).with_header("idempotency-key", "{pass}-{method}-{pattern}-{i}")
      if sender.call(method, path + query, valid_body(route, name)).status() < 300 {
        accepted.push(route)
      }
    }
  }

  accepted
}

test "no caller makes the store grow by sending the same writes again" {
  set_time_limit(5m)
  with_server(() => {
    curator = open_consortium()
    (_, _, overlap) = ann_and_bo(curator)
    expect put_round(curator, 24h, path: next_round).status() == 201
    _ = join("applicant")
    other_id = join("cy").get("/me").text_at("id")
    ids: List<Text> = ["2027-Q2", overlap.trim_prefix("/overlaps/"), other_id]

    var accepted = Set<Text>(), sizes = List<Int>()
    for pass in 0..3 {
      for name in ["applicant", "ann", "curator"] {
        accepted.extend(send_every_write(name, ids, pass))
      }

      sizes.push(stored_rows().size)
    }

    for (method, pattern) in served_routes() {
      expect method == "GET" or accepted.has("{method} {pattern}")
    }

    expect sizes[2] == sizes[1]
  })
}

// This fails if a generated request breaks a rule in state_rules.stet, causes a panic or gets
// a 500.
test "no sequence of requests breaks a rule" (seed: request_search.Seed) {
  set_time_limit(5m)
  request_search.run(with_server, seed, set_up_customer)
}
