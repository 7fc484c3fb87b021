// Laboratories' accounts, their membership, and replacing the curator.
import json
import server/scenarios {
  TestClient, anonymous, as_user, fill_in_path, kill, served_routes, start, stored_rows,
}
import /src/main { with_server }
import ./helpers {
  expect_only_carol_curates, join, log_in, member, membership_path, restart_naming, set_contact,
  try_join, try_log_in, valid_body,
}

with scenarios

// ## Accounts

test "a laboratory's account survives a crash" {
  with_server(() => {
    _ = join("ann")
    kill()
    start([])
    expect log_in("ann").get("/me").text_at("lab") == "The ann laboratory"
    expect anonymous().get("/me").status() == 401
  })
}

test "a laboratory can change its contact and its password" {
  with_server(() => {
    ann = join("ann")
    expect ann.put("/me/contact", `{"contact":"office@example.org"}`).status() == 204
    expect ann.post("/me/password", `{"password":"a guess","new_password":"another secret"}`)
        .status()
      == 403
    changed =
      ann.post("/me/password", `{"password":"ann password","new_password":"another secret"}`)
    expect ann.get("/me").status() == 401

    me = as_user("ann").with_login(changed).get("/me")
    expect me.text_at("contact") == "office@example.org"
      and me.text_at("lab") == "The ann laboratory"
  })
}

// Anyone may join, and once the store is full no member can seal an entry.
test "an applicant can't fill the store by setting its contact again and again" {
  with_server(() => {
    (applicant, rows) = (join("ann"), stored_rows().size)
    for i in 0..20 {
      sender = applicant.with_header("idempotency-key", "key-{i}")
      expect set_contact(sender, "the front office").status() == 204
    }

    expect stored_rows().size == rows
  })
}

// ## Membership

test "the curator admits and dismisses a laboratory, and nobody else can" {
  with_server(() => {
    (curator, ann) = (log_in("curator"), join("ann"))
    path = membership_path(ann)
    expect ann.put(path, "").status() == 403 and ann.get("/labs").status() == 403
    expect curator.get("/labs").text_at("items.0.lab") == "The ann laboratory"
    expect curator.get("/labs").json_at("items.0.is_member") == "false"

    expect curator.put(path, "").status() == 204
    expect ann.get("/me").json_at("is_member") == "true"
    expect curator.delete(path).status() == 204
    expect ann.get("/me").json_at("is_member") == "false"
    expect curator.put("/labs/nobody/membership", "").status() == 404
  })
}

// ## Replacing the curator

test "a restart with a new curator's name shuts the former one out for good" {
  with_server(() => {
    former = log_in("curator")
    bo = member(former, "bo")
    restart_naming("carol")
    expect_only_carol_curates(former, bo)
  })
}

test "a curator outlasts a new password alone, and a new name with no usable password" {
  (name, password) = each(("curator", "another password"), ("carol", ""), ("carol", "x"))
  with_server(() => {
    curator = log_in("curator")
    start(["CURATOR_NAME={name}", "CURATOR_PASSWORD={password}"])
    for client in [curator, log_in("curator")] { expect client.get("/labs").status() == 200 }
    form = json.object().put("name", name).put("password", "another password")
    expect anonymous().post("/login", form.finish()).status() == 401
  })
}

type Named = nobody | curator | carol | dan | bo

fn expect_shut_out(name: Str, former: TestClient, ids: [Text]) {
  expect try_log_in(name).status() == 401 and try_join(name, none).status() == 409
  for (method, pattern) in served_routes() {
    if pattern is "/join" | "/login" | "/healthz" { continue }
    for path in fill_in_path(pattern, ids) {
      expect former.call(method, path, valid_body("{method} {pattern}", name)).status() == 401
    }
  }
}

test "whatever names the service starts with, one curator works and the former ones can do nothing" {
  set_time_limit(5m)
  restarts = [each(Named.all), each(Named.all), each(Named.curator, Named.carol)]
  with_server(() => {
    var curators: List<(Text, TestClient)> = [("curator", log_in("curator"))]
    bo = member(curators[0].1, "bo")
    ids: List<Text> = ["2027-Q1", bo.get("/me").text_at("id")]
    for named in restarts {
      kill()
      restart_naming(if named is :nobody { "" } else { named.name })
      if named is not :nobody | :bo and not curators.any(((name, _)) => name == named.name) {
        curators.push((named.name, log_in(named.name)))
      }

      for at, (_, curator) in curators {
        expect curator.get("/labs").status() == if at == curators.size - 1 { 200 } else { 401 }
      }

      expect bo.get("/rounds").status() == 200 and bo.get("/labs").status() == 403
    }

    for (name, former) in curators[..curators.size - 1] { expect_shut_out(name, former, ids) }
  })
}
