// These tests run the real server on a simulated network, disk and clock.
import json
import server/access_test { Customer }
import server/request_search
import server/scenarios { TestClient, anonymous, as_user, kill, start }

with scenarios

fn with_server(scenario: fn()) {
  curator_login = ["CURATOR_NAME=curator", "CURATOR_PASSWORD=curator password"]
  scenarios.run(main, settings: curator_login, scenario)
}

// ## Accounts

fn join(name: Str) -> TestClient {
  form = json.object()
    .put("name", name)
    .put("password", "{name} password")
    .put("lab", "The {name} laboratory")
    .put("contact", "{name}@example.org")
  as_user(name).with_login(anonymous().post("/join", form.finish()))
}

fn log_in(name: Str) -> TestClient {
  as_user(name)
    .with_login(anonymous().post("/login", "name={name}&password={name}+password", :form))
}

test "a laboratory's account survives a crash" {
  with_server(() => {
    _ = join("ann")
    kill()
    start([])
    expect log_in("ann").get("/me").text_at("lab") == "The ann laboratory"
    expect anonymous().get("/me").status() == 401
  })
}

// ## Membership

fn membership_path(lab: TestClient) -> Text { "/labs/{lab.get("/me").text_at("id")}/membership" }

fn member(curator: TestClient, name: Str) -> TestClient {
  lab = join(name)
  expect curator.put(membership_path(lab), "").status() == 204
  lab
}

test "the curator admits and dismisses a laboratory, and nobody else can" {
  with_server(() => {
    (curator, ann) = (log_in("curator"), join("ann"))
    path = membership_path(ann)
    expect ann.put(path, "").status() == 403 and ann.get("/labs").status() == 403
    expect curator.get("/labs").text_at("items.0.lab") == "The ann laboratory"
    expect curator.get("/labs").json_at("items.0.is_member") == "false"

    expect curator.put(path, "").status() == 204
    expect ann.get("/me").json_at("is_member") == "true"
    expect curator.delete(path).status() == 204
    expect ann.get("/me").json_at("is_member") == "false"
    expect curator.put("/labs/nobody/membership", "").status() == 404
  })
}

// ## The curator's tables

const chromosomes = """
  \{"chromosomes": [
    \{"reference": "IWGSC-2.1", "name": "4B", "length": 673810255},
    \{"reference": "IWGSC-2.1", "name": "4D", "length": 518332611},
    \{"reference": "IWGSC-1.0", "name": "4B", "length": 673617499}
  ]}
  """

fn load_tables(curator: TestClient) {
  expect curator.post("/chromosomes", chromosomes).status() == 204
}

test "members can read the chromosomes in pages, and applicants can't" {
  with_server(() => {
    curator = log_in("curator")
    load_tables(curator)
    ann = member(curator, "ann")
    first = ann.get("/chromosomes?limit=2")
    expect first.int_at("items.size") == 2
    second = ann.get("/chromosomes?limit=2&from={first.text_at("next")}")
    expect second.text_at("items.0.name") == "4D" and second.json_at("next") == "null"
    expect join("bo").get("/chromosomes").status() == 403
    expect ann.post("/chromosomes", chromosomes).status() == 403
  })
}

// ## Every route

fn set_up_customer(name: Str) -> Customer {
  curator = log_in("curator")
  load_tables(curator)
  (owner, spare) = (member(curator, name), log_in(name))
  Customer {
    people: [owner],
    staff: [curator],
    staff_only: ["/labs/*", "POST /chromosomes"],
    leavers: [(spare, spare.new_request("POST", "/logout", ""))],
  }
}

test "each route keeps laboratories apart" {
  set_time_limit(5m)
  access_test.run(with_server, set_up_customer, [:shared("/chromosomes")])
}

// This fails if a generated request breaks a rule in state.stet, causes a panic or gets a 500.
test "no sequence of requests breaks a rule" (seed: request_search.Seed) {
  request_search.run(with_server, seed, set_up_customer)
}
