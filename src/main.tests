// Tests of the whole service: races, failures, and who can reach what.
import json
import keys
import tasks
import server/access_test { Customer }
import server/request_search
import server/scenarios { Call }
import server/test_db
import ./scene {
  admin, candidate, merge_request, new_panel_member, pass, record, staffed_office, standing,
  steps_request, test_keys, try_merge, try_unite, unite_request, with_catalog, with_two_offices,
}

with scenarios
with Keys, keys.KeyChecks = test_keys()

test "whatever is accepted while a merge runs is carried into the survivor" {
  merge_turn = each(0..4)
  with_two_offices((north, south) => {
    (source, survivor) = (north.advertise(["medical"]), south.advertise(["medical"]))
    (amina, bilal) = (north.ready(source, "amina"), north.apply(source, "bilal"))
    statuses = tasks.map_index(4, turn => match (turn - merge_turn).floor_mod(4) {
      0 => try_merge(source, survivor).status()
      1 => north.by(admin()).try_offer(amina).status()
      2 => record(admin(), bilal, "medical", "failed").status()
      else => north.by(admin()).try_apply(source, "chen").status()
    })

    has_applied = statuses[(merge_turn + 3) % 4] == 200
    expect south.client.get("/applications").int_at("items.size") == if has_applied { 3 } else { 2 }
    expect standing(amina) == "offered" and standing(bilal) == "failed at medical"
  })
}

test "of two opposite merges, one is made" {
  with_two_offices((north, south) => {
    jobs = [north.advertise(["medical"]), south.advertise(["medical"])]
    statuses = tasks.map_index(2, i => try_merge(jobs[i], jobs[1 - i]).status())
    expect statuses.sorted() == [200, 409]
  })
}

test "of an offer and a cancellation that arrive together, one is refused" {
  with_two_offices((north, _) => {
    job = north.advertise(["medical"])
    paths = ["/applications/{north.ready(job, "amina")}/offers", "/vacancies/{job}/cancel"]
    first = each(0, 1)
    statuses = tasks.map_index(2, i => north.client.post(paths[(first + i) % 2], "").status())
    expect statuses.sorted() is [200 | 201, 409]
  })
}

// Sends two requests at once, in each order, and returns their statuses from the lowest.
fn race(calls: [Call]) -> List<Int> {
  first = each(0, 1)
  tasks.map_index(2, i => calls[(first + i) % 2].send().status()).sorted()
}

test "an offer races a withdrawal or a cut in openings, and one of them is refused" {
  with_two_offices((north, _) => {
    job = north.advertise(["medical"], openings: 2)
    _ = north.offer(north.ready(job, "amina"))
    path = "/applications/{north.ready(job, "bilal")}"
    rivals = [
      admin().new_request("POST", "{path}/withdraw", ""),
      admin().new_request("PATCH", "/vacancies/{job}", `{"openings":1}`),
    ]
    expect race([admin().new_request("POST", "{path}/offers", ""), rivals[each(0, 1)]])
      is [200 | 201, 409]
  })
}

test "a cancellation races a write that sets its hire back, and one of them is refused" {
  with_two_offices((north, _) => {
    job = north.advertise(["exam"])
    (hana, _) = north.hire(job, "hana", ["exam"])
    merge = merge_request(north.advertise(["medical"]), job, 1, [])
    rivals = [
      admin().new_request("POST", "/applications/{hana}/assessments/1/void", ""),
      admin().new_request("POST", "/merges", merge),
      admin().new_request("PATCH", "/vacancies/{job}", steps_request(["exam", "essay"])),
    ]
    cancel = north.client.new_request("POST", "/vacancies/{job}/cancel", "")
    expect race([cancel, rivals[each(0..3)]]) == [200, 409]
    is_cancelled = admin().get("/vacancies/{job}").text_at("state") == "cancelled"
    expect is_cancelled == (standing(hana) == "hired")
  })
}

test "a change of steps doesn't overwrite a check that's added at the same time" {
  with_two_offices((north, _) => {
    job = north.advertise(["exam"])
    path = "/vacancies/{job}"
    rivals = [
      admin()
        .new_request("POST", "/merges", merge_request(north.advertise(["medical"]), job, 1, [])),
      admin().new_request("PATCH", path, steps_request(["essay", "medical"])),
    ]
    change = north.client.new_request("PATCH", path, steps_request(["essay"]))
    expect race([change, rivals[each(0, 1)]]) is [200, 200 | 409]
    expect admin().get(path).text_at("steps.1.name") == "medical"
  })
}

test "an acceptance that races a new check doesn't make a hire" {
  with_two_offices((north, _) => {
    job = north.advertise(["exam"])
    id = north.ready(job, "amina", ["exam"])
    accept = admin().new_request("PATCH", north.offer(id), `{"status":"accepted"}`)
    steps = steps_request(["exam", "medical"])
    statuses = race([accept, north.client.new_request("PATCH", "/vacancies/{job}", steps)])
    expect statuses is [200, 200 | 409] and standing(id) == "in_progress at medical"
    pass(id, ["medical"])
    expect standing(id) == if statuses[1] == 200 { "hired" } else { "offered" }
  })
}

test "a failed check stops the hire whatever it races, unless a cancellation refuses it" {
  with_two_offices((north, _) => {
    job = north.advertise(["medical"])
    id = north.ready(job, "amina")
    made = north.offer(id)
    body = `{"step":"medical","outcome":"failed"}`
    failure = north.client.new_request("POST", "/applications/{id}/assessments", body)
    match each("accept", "fail", "cancel") {
      "accept" => {
        accept = admin().new_request("PATCH", made, `{"status":"accepted"}`)
        expect race([failure, accept]) is [200, 201] | [201, 409]
      }
      "fail" => expect race([failure, failure]) == [201, 409]
      else => {
        _ = north.settle(made, "accepted")
        cancel = admin().new_request("POST", "/vacancies/{job}/cancel", "")
        expect race([failure, cancel]) is [200 | 201, 409]
      }
    }

    is_cancelled = admin().get("/vacancies/{job}").text_at("state") == "cancelled"
    expect standing(id) == if is_cancelled { "hired" } else { "failed at medical" }
  })
}

test "an acceptance that races an offer's withdrawal doesn't bring it back" {
  with_two_offices((north, _) => {
    id = north.ready(north.advertise(["medical"]), "amina")
    made = north.offer(id)
    bodies = [`{"status":"accepted"}`, `{"status":"withdrawn"}`]
    expect race(bodies.map(body => admin().new_request("PATCH", made, body))) is [200, 200 | 409]
    expect standing(id) == "ready"
  })
}

test "of two opposite unions, one is made" {
  with_two_offices((north, _) => {
    job = north.advertise(["medical"])
    (dev, lama) = (north.ready(job, "dev"), north.apply(job, "lama"))
    expect race([unite_request(dev, lama), unite_request(lama, dev)]) == [200, 404]
    left = admin().get("/applications")
    expect left.int_at("items.size") == 1 and left.text_at("items.0.standing.status") == "ready"
  })
}

test "a failure that races a union is kept, or else refused" {
  with_two_offices((north, _) => {
    job = north.advertise(["medical"])
    (dev, lama) = (north.ready(job, "dev"), north.apply(job, "lama"))
    body = `{"step":"medical","outcome":"failed"}`
    failure = north.client.new_request("POST", "/applications/{lama}/assessments", body)
    statuses = race([unite_request(dev, lama), failure])
    expect statuses is [200, 201 | 404]
    expect standing(dev) == if statuses[1] == 201 { "failed at medical" } else { "ready" }
  })
}

test "of an alias and an application that want one contact, one is refused" {
  with_two_offices((north, _) => {
    job = north.advertise(["medical"])
    body = `{"name":"dev","contact":"dev@example.org",`
      + `"aliases":[{"name":"dev","contact":"eli@example.org"}]}`
    correct = admin().new_request("PUT", "/applications/{north.apply(job, "dev")}/candidate", body)
    apply =
      admin().new_request("POST", "/vacancies/{job}/applications", json.encode(candidate("eli")))
    expect race([correct, apply]) == [200, 409]
  })
}

test "whatever fails, a merge is made whole or not at all" {
  set_time_limit(5m)
  with_two_offices((north, south) => {
    (source, survivor) = (north.advertise(["medical"]), south.advertise(["exam"]))
    _ = north.offer(north.ready(source, "amina"))
    kept = south.ready(survivor, "amina", ["exam"])
    before = admin().get("/applications").body

    retrying = admin().with_header("idempotency-key", "k")
    _ = simulate(() => try_merge(source, survivor, by: retrying))
    between = admin().get("/applications").body

    expect try_merge(source, survivor, by: retrying).int_at("united.size") == 1
    expect standing(kept) == "offered"
    expect between == before or between == admin().get("/applications").body
  })
}

fn set_up_office(name: Str) -> Customer {
  (office, member) = (staffed_office(name), new_panel_member("{name} panel"))
  job = office.advertise(["medical", "essay"], openings: 3)
  office.set_steps(job, ["medical", "essay"])
  assigned = office.apply(job, "{name}-assigned")
  office.assign(assigned, member)
  (ready, hired) = (office.apply(job, "{name}-ready"), office.apply(job, "{name}-hired"))
  for id in [ready, hired] {
    result = json.object().put("step", "medical").put("outcome", "passed")
    _ = office.client.post(
      "/applications/{id}/assessments",
      result.put("notes", "{name} findings").finish(),
    )
    _ = record(office.client, id, "essay")
  }

  _ = try_unite(ready, office.apply(job, "{name}-duplicate"))
  _ = admin().post("/accounts", `{"name":"deputy","role":"coordinator"}`)
  _ = office.settle(office.offer(hired), "accepted")
  merge = merge_request(office.advertise(["exam"]), job, 3, [("exam", "essay")])
  for path in ["/merges/preview", "/merges"] { _ = admin().post(path, merge) }
  for path in ["/applications", "/vacancies", "/steps"] {
    _ = office.client.get("{path}?after={office.client.get("{path}?limit=1").text_at("next")}")
  }

  Customer {
    people: [office.client, member.client],
    staff: [admin()],
    staff_only: [
      "POST /offices",
      "POST /steps",
      "POST DELETE /accounts/*",
      "/merges/*",
      "/competition",
      "/applications/:id/candidate",
      "/applications/:id/unite",
      "/applications/:id/assessments/:assessment_id/void",
    ],
    refused: [
      (member.client, "/* except /applications /applications/:id /applications/:id/assessments"),
    ],
    never_sees: [
      ([member.client], "select contact from application where id <> {assigned}"),
      ([member.client], "select name from application where id in ({ready}, {hired})"),
      ([member.client], "select contact from alias where application_id <> {assigned}"),
    ],
    never_changes: [
      ([member.client], "select * from assessment where application_id <> {assigned}"),
    ],
  }
}

test "each route keeps offices apart, and panel members to their own candidates" {
  set_time_limit(5m)
  shared = [
    access_test.Exception.shared_reply("GET /offices"),
    :shared_reply("GET /accounts"),
    :shared_reply("GET /steps"),

    // Panel members belong to no office, so any office may assign one.
    :shared_input("PUT /applications/:id/panel/:member_id", "member_id"),
  ]
  access_test.run(with_catalog, set_up_office, shared, read_rows: test_db.rows)
}

// A seed takes half a minute, so this doesn't try all 128.
test "no generated request gets a 500" {
  set_time_limit(10m)
  request_search.run(with_catalog, u8(each(0..4)), set_up_office)
}

test "an idempotency key doesn't fetch another caller's reply" {
  with_two_offices((north, south) => {
    job = north.advertise(["medical"])
    statuses = [north.client, south.client, new_panel_member("pat").client].map(client => {
      north.by(client.with_header("idempotency-key", "k")).try_apply(job, "amina").status()
    })

    expect statuses == [200, 404, 403]
  })
}
