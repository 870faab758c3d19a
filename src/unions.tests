import json
import keys
import server/scenarios
import ./scene {
  Given, Office, Person, admin, aliases_of, candidate, is_conflict, new_panel_member, pass, race,
  record, standing, test_keys, try_merge, try_unite, void_result, with_two_offices,
}

with scenarios
with Keys, keys.KeyChecks = test_keys()

// Dev failed safeguarding on application 1, and has been hired on 2. Returns Pat, who's on 1's
// panel.
fn enter_dev_twice(south: Office) -> Person {
  job = south.advertise(["exam", "safeguarding"])
  (pat, quinn) = (new_panel_member("pat"), new_panel_member("quinn"))
  south.assign(south.apply(job, "Dev Lama", "dev@example.org"), pat)
  pass(1, ["exam"])
  expect record(admin(), 1, "safeguarding", "failed").status() == 201
  south.assign(south.apply(job, "Dev K. Lama", "+9779800000001"), quinn)
  pass(2, ["exam", "safeguarding"])
  expect south.settle(south.offer(2), "accepted").status() == 200
  pat
}

test "a united application has all that both had, so a failed check stops its hire" {
  with_two_offices((_, south) => {
    pat = enter_dev_twice(south)
    expect try_unite(2, 1, by: south.client).status() == 403
    kept = try_unite(2, 1)
    expect kept.status() == 200 and kept.body == admin().get("/applications/2").body
    expect kept.text_at("name") == "Dev K. Lama" and kept.text_at("contact") == "+9779800000001"
    expect kept.int_at("assessments.size") == 4 and kept.text_at("offers.0.status") == "accepted"
    expect kept.json_at("panel") == json.encode([pat.id, pat.id + 1])
    expect kept.json_at("aliases") == `[{"name":"Dev Lama","contact":"dev@example.org"}]`
    expect admin().get("/applications").int_at("items.size") == 1

    expect standing(2) == "failed at safeguarding"
    void_result(2, 2)
    expect standing(2) == "hired"
  })
}

test "uniting takes two applications to one open vacancy, with at most one offer" {
  with_two_offices((north, south) => {
    job = south.advertise(["exam"], openings: 2)
    made = ["amina", "bilal"].map(name => south.offer(south.ready(job, name, ["exam"])))
    _ = north.apply(north.advertise(["exam"]), "chen")
    before = admin().get("/applications").body
    expect try_unite(1, 1).status() == 400
    expect try_unite(1, 99).status() == 404 and try_unite(99, 1).status() == 404
    expect is_conflict(try_unite(1, 3), "different_vacancies")
    expect is_conflict(try_unite(1, 2), "two_offers")
    expect admin().get("/applications").body == before

    status: Str = each("declined", "accepted")
    for path in made { _ = south.settle(path, status) }
    south.cancel(job)
    expect is_conflict(try_unite(1, 2), "vacancy_removed")
    expect is_conflict(try_unite(1, 3), "different_vacancies")
  })
}

test "of two opposite unions, one is made" {
  with_two_offices((north, _) => {
    job = north.advertise(["medical"])
    (dev, lama) = (north.ready(job, "dev"), north.apply(job, "lama"))
    expect race(() => try_unite(dev, lama), () => try_unite(lama, dev)) == [200, 404]
    left = admin().get("/applications")
    expect left.int_at("items.size") == 1 and left.text_at("items.0.standing.status") == "ready"
  })
}

// ## Removed ids

test "a removed id and its contact lead to the application that it became" {
  with_two_offices((north, south) => {
    pat = enter_dev_twice(south)
    expect try_unite(2, 1).status() == 200
    void_result(2, 2)
    expect pat.client.get("/applications/1").int_at("id") == 2
    hidden = north.client.get("/applications/1")
    expect hidden.status() == 404 and hidden.body == north.client.get("/applications/99").body
    expect south.apply(1, "Lama, Dev", "dev@example.org") == 2
    expect is_conflict(south.try_apply(1, "Dev K. Lama", "dev@example.org"), "names_differ")

    survivor = north.advertise(["exam"])
    kept = north.apply(survivor, "Dev Lama", "dev@example.org")
    contests = admin().get("/competition")
    expect contests.int_at("items.size") == 1
    expect contests.text_at("items.0.contact") == "dev@example.org"
    expect [0, 1].map(at => contests.int_at("items.0.applications.{at}.id")) == [2, kept]

    expect try_merge(1, survivor).int_at("united.0.kept_id") == kept
    expect standing(kept) == "hired"
    expect aliases_of(kept) == [Given { name: "Dev K. Lama", contact: "+9779800000001" }]
    for path in ["/applications/1", "/applications/2"] {
      expect admin().get(path).body == admin().get("/applications/{kept}").body
      expect south.client.get(path).status() == 404
    }
  })
}

test "a write to a removed id gets 404" {
  with_two_offices((north, south) => {
    pat = enter_dev_twice(south)
    united = try_unite(2, 1).body
    writes: List<(Text, Text, Text)> = [
      ("POST", "withdraw", ""),
      ("PUT", "candidate", json.encode(candidate("dev"))),
      ("POST", "unite", `{"duplicate_id":2}`),
      ("POST", "assessments", `{"step":"exam","outcome":"passed"}`),
      ("POST", "assessments/2/void", ""),
      ("POST", "offers", ""),
      ("PATCH", "offers/1", `{"status":"declined"}`),
      ("PUT", "panel/{pat.id}", ""),
      ("DELETE", "panel/{pat.id}", ""),
    ]
    for (method, path, body) in writes {
      expect admin().call(method, "/applications/1/{path}", body).status() == 404
    }

    expect try_unite(2, 1).status() == 404
    expect try_merge(north.advertise(["exam"]), 1, same_people: [[1, 2]]).status() == 400
    expect admin().get("/applications/2").body == united
  })
}
