// Tests of every route at once: who can reach what, and that nothing gets a 500.
import json
import keys
import server/access_test { Customer }
import server/request_search
import server/scenarios
import server/test_db
import ./scene {
  admin, merge_request, new_panel_member, record, staffed_office, test_keys, try_unite,
  with_catalog, with_two_offices,
}

with scenarios
with Keys, keys.KeyChecks = test_keys()

fn set_up_office(name: Str) -> Customer {
  (office, member) = (staffed_office(name), new_panel_member("{name} panel"))
  job = office.advertise(["medical", "essay"], openings: 3)
  office.set_steps(job, ["medical", "essay"])
  assigned = office.apply(job, "{name}-assigned")
  office.assign(assigned, member)
  (ready, hired) = (office.apply(job, "{name}-ready"), office.apply(job, "{name}-hired"))
  for id in [ready, hired] {
    result = json.object().put("step", "medical").put("outcome", "passed")
    _ = office.client.post(
      "/applications/{id}/assessments",
      result.put("notes", "{name} findings").finish(),
    )
    _ = record(office.client, id, "essay")
  }

  _ = try_unite(ready, office.apply(job, "{name}-duplicate"))
  _ = admin().post("/accounts", `{"name":"deputy","role":"coordinator"}`)
  _ = office.settle(office.offer(hired), "accepted")
  merge = merge_request(office.advertise(["exam"]), job, 3, [("exam", "essay")])
  for path in ["/merges/preview", "/merges"] { _ = admin().post(path, merge) }
  for path in ["/applications", "/vacancies", "/steps"] {
    _ = office.client.get("{path}?after={office.client.get("{path}?limit=1").text_at("next")}")
  }

  Customer {
    people: [office.client, member.client],
    staff: [admin()],
    staff_only: [
      "POST /offices",
      "POST /steps",
      "POST DELETE /accounts/*",
      "/merges/*",
      "/competition",
      "/applications/:id/candidate",
      "/applications/:id/unite",
      "/applications/:id/assessments/:assessment_id/void",
    ],
    refused: [
      (member.client, "/* except /applications /applications/:id /applications/:id/assessments"),
    ],
    never_sees: [
      ([member.client], "select contact from application where id <> {assigned}"),
      ([member.client], "select name from application where id in ({ready}, {hired})"),
      ([member.client], "select contact from alias where application_id <> {assigned}"),
    ],
    never_changes: [
      ([member.client], "select * from assessment where application_id <> {assigned}"),
    ],
  }
}

test "each route keeps offices apart, and panel members to their own candidates" {
  set_time_limit(5m)
  shared = [
    access_test.Exception.shared_reply("GET /offices"),
    :shared_reply("GET /accounts"),
    :shared_reply("GET /steps"),

    // Panel members belong to no office, so any office may assign one.
    :shared_input("PUT /applications/:id/panel/:member_id", "member_id"),
  ]
  access_test.run(with_catalog, set_up_office, shared, read_rows: test_db.rows)
}

// A seed takes half a minute, so this doesn't try all 128.
test "no generated request gets a 500" {
  set_time_limit(10m)
  request_search.run(with_catalog, u8(each(0..4)), set_up_office)
}

test "an idempotency key doesn't fetch another caller's reply" {
  with_two_offices((north, south) => {
    job = north.advertise(["medical"])
    statuses = [north.client, south.client, new_panel_member("pat").client].map(client => {
      north.by(client.with_header("idempotency-key", "k")).try_apply(job, "amina").status()
    })

    expect statuses == [200, 404, 403]
  })
}
