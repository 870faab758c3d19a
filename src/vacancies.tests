import keys
import server/scenarios
import ./scene {
  admin, is_conflict, new_panel_member, pass, record, standing, test_keys, try_merge,
  with_two_offices,
}

with scenarios
with Keys, keys.KeyChecks = test_keys()

test "a vacancy takes its steps from the catalog, in its own order" {
  with_two_offices((north, _) => {
    shown = north.client.get("/vacancies/{north.advertise(["safeguarding", "interview"])}")
    expect shown.json_at("steps.0") == `{"name":"safeguarding","is_required_check":true}`
    expect shown.json_at("steps.1") == `{"name":"interview","is_required_check":false}`
    expect north.try_advertise([]).status() == 400
    expect north.try_advertise(["juggling"]).status() == 400
    expect north.try_advertise(["interview", "interview"]).status() == 400
    expect north.try_advertise(["interview"], openings: 0).status() == 400
  })
}

test "a recruiter reaches only their own office's vacancies" {
  with_two_offices((north, south) => {
    path = "/vacancies/{north.advertise(["interview"])}"
    expect south.client.get("/vacancies").int_at("items.size") == 0
    expect south.client.get(path).status() == 404
    expect south.client.patch(path, `{"openings":2}`).status() == 404
    expect south.client.post("{path}/cancel", "").status() == 404
    expect scene.Office { ..south, id: north.id }.try_advertise(["interview"]).status() == 403
    expect new_panel_member("pat").client.get(path).status() == 403
    expect admin().get(path).status() == 200
  })
}

test "a vacancy can be changed until it's cancelled" {
  with_two_offices((north, _) => {
    path = "/vacancies/{north.advertise(["interview"])}"
    expect north.client.patch(path, `{"openings":3}`).text_at("title") == "Nurse"
    expect north.client.patch(path, `{"title":"Medic"}`).int_at("openings") == 3
    expect north.client.post("{path}/cancel", "").text_at("state") == "cancelled"
    expect north.client.get("/vacancies?state=open").int_at("items.size") == 0
    expect north.client.get("/vacancies?state=cancelled").text_at("items.0.title") == "Medic"
    expect is_conflict(north.client.patch(path, `{"openings":2}`), "vacancy_removed")
    expect is_conflict(north.client.post("{path}/cancel", ""), "vacancy_removed")
  })
}

test "a vacancy isn't cancelled until a hire has passed the check that a merge gave them" {
  with_two_offices((north, south) => {
    (source, job) = (north.advertise(["exam"]), south.advertise(["exam", "medical"]))
    (fay, _) = north.hire(source, "fay", ["exam"])
    expect try_merge(source, job).status() == 200
    expect is_conflict(south.try_cancel(job), "steps_lacking")
    expect south.client.get("/vacancies/{job}").text_at("state") == "open"

    pass(fay, ["medical"])
    expect south.try_cancel(job).status() == 200
    expect standing(fay) == "hired"
  })
}

test "someone who accepted and then failed stops a cancellation until their offer ends" {
  with_two_offices((north, south) => {
    (source, job) = (north.advertise(["exam"]), south.advertise(["exam", "medical"]))
    (fay, fays_offer) = north.hire(source, "fay", ["exam"])
    expect try_merge(source, job, openings: 2).status() == 200
    expect record(south.client, fay, "medical", "failed").status() == 201
    expect is_conflict(south.try_cancel(job), "steps_lacking")

    gus = south.ready(job, "gus", ["exam", "medical"])
    made = south.offer(gus)
    expect is_conflict(south.try_cancel(job), "outstanding_offer")
    expect south.settle(made, "accepted").status() == 200
    expect is_conflict(south.try_cancel(job), "steps_lacking")

    expect south.settle(fays_offer, each("withdrawn", "declined")).status() == 200
    expect south.try_cancel(job).status() == 200
    expect standing(gus) == "hired"
  })
}

test "a hire whose pass is void stops a cancellation" {
  with_two_offices((north, _) => {
    job = north.advertise(["exam"])
    (hana, _) = north.hire(job, "hana", ["exam"])
    expect admin().post("/applications/{hana}/assessments/1/void", "").status() == 200
    expect is_conflict(north.try_cancel(job), "steps_lacking")
  })
}

test "a vacancy that was once cancelled under an unfinished hire stays cancelled" {
  with_two_offices((north, _) => {
    job = north.advertise(["exam"])
    (hana, made) = north.hire(job, "hana", ["exam"])
    scene.send_sql("update assessment set voided_by = 1")
    scene.send_sql("update vacancy set state = 'cancelled'")
    expect is_conflict(north.try_cancel(job), "vacancy_removed")
    expect standing(hana) == "in_progress at exam"
    expect north.settle(made, "withdrawn").status() == 200
  })
}
