import json
import keys
import server/scenarios
import ./scene {
  admin, is_conflict, new_panel_member, pass, record, result_of, send_sql, standing, test_keys,
  try_merge, void_result, with_two_offices,
}

with scenarios
with Keys, keys.KeyChecks = test_keys()

test "a vacancy takes its steps from the catalog, in its own order" {
  with_two_offices((north, _) => {
    shown = north.client.get("/vacancies/{north.advertise(["safeguarding", "interview"])}")
    expect shown.json_at("steps.0") == `{"name":"safeguarding","is_required_check":true}`
    expect shown.json_at("steps.1") == `{"name":"interview","is_required_check":false}`
    expect north.try_advertise([]).status() == 400
    expect north.try_advertise(["juggling"]).status() == 400
    expect north.try_advertise(["interview", "interview"]).status() == 400
    expect north.try_advertise(["interview"], openings: 0).status() == 400
  })
}

test "a recruiter reaches only their own office's vacancies" {
  with_two_offices((north, south) => {
    job = north.advertise(["interview"])
    path = "/vacancies/{job}"
    expect south.client.get("/vacancies").int_at("items.size") == 0
    expect south.client.get(path).status() == 404
    expect south.client.patch(path, `{"openings":2}`).status() == 404
    expect south.try_cancel(job).status() == 404
    expect north.by(south.client).try_advertise(["interview"]).status() == 403
    expect new_panel_member("pat").client.get(path).status() == 403
    expect admin().get(path).status() == 200
  })
}

test "a vacancy can be changed until it's cancelled" {
  with_two_offices((north, _) => {
    job = north.advertise(["interview"])
    path = "/vacancies/{job}"
    expect north.client.patch(path, `{"openings":3}`).text_at("title") == "Nurse"
    expect north.client.patch(path, `{"title":"Medic"}`).int_at("openings") == 3
    expect north.try_cancel(job).text_at("state") == "cancelled"
    expect north.client.get("/vacancies?state=open").int_at("items.size") == 0
    expect north.client.get("/vacancies?state=cancelled").text_at("items.0.title") == "Medic"
    expect is_conflict(north.client.patch(path, `{"openings":2}`), "vacancy_removed")
    expect is_conflict(north.try_cancel(job), "vacancy_removed")
  })
}

// ## Cancelling

test "a vacancy isn't cancelled until a hire has passed the check that a merge gave them" {
  with_two_offices((north, south) => {
    (source, job) = (north.advertise(["exam"]), south.advertise(["exam", "medical"]))
    (fay, _) = north.hire(source, "fay", ["exam"])
    expect try_merge(source, job).status() == 200
    expect is_conflict(south.try_cancel(job), "steps_lacking")
    expect south.client.get("/vacancies/{job}").text_at("state") == "open"

    pass(fay, ["medical"])
    south.cancel(job)
    expect standing(fay) == "hired"
  })
}

test "someone who accepted and then failed stops a cancellation until their offer ends" {
  with_two_offices((north, south) => {
    (source, job) = (north.advertise(["exam"]), south.advertise(["exam", "medical"]))
    (fay, fays_offer) = north.hire(source, "fay", ["exam"])
    expect try_merge(source, job, openings: 2).status() == 200
    expect record(south.client, fay, "medical", "failed").status() == 201
    expect is_conflict(south.try_cancel(job), "steps_lacking")

    gus = south.ready(job, "gus", ["exam", "medical"])
    made = south.offer(gus)
    expect is_conflict(south.try_cancel(job), "outstanding_offer")
    expect south.settle(made, "accepted").status() == 200
    expect is_conflict(south.try_cancel(job), "steps_lacking")

    expect south.settle(fays_offer, each("withdrawn", "declined")).status() == 200
    south.cancel(job)
    expect standing(gus) == "hired"
  })
}

test "a hire whose pass is void stops a cancellation" {
  with_two_offices((north, _) => {
    job = north.advertise(["exam"])
    (hana, _) = north.hire(job, "hana", ["exam"])
    void_result(hana, result_of(hana, "exam"))
    expect is_conflict(north.try_cancel(job), "steps_lacking")
  })
}

test "a vacancy that was once cancelled under an unfinished hire stays cancelled" {
  with_two_offices((north, _) => {
    job = north.advertise(["exam"])
    (hana, made) = north.hire(job, "hana", ["exam"])
    send_sql("update assessment set voided_by = 1")
    send_sql("update vacancy set state = 'cancelled'")
    expect is_conflict(north.try_cancel(job), "vacancy_removed")
    expect standing(hana) == "in_progress at exam"
    expect north.settle(made, "withdrawn").status() == 200
  })
}

// ## Changing steps

fn step_names(vacancy: scenarios.Reply) -> List<Text> {
  json.parse(vacancy.body).at("steps").items().map(step => step.at("name").text())
}

test "new steps place everyone at once, and a dropped step's results count once it's back" {
  with_two_offices((north, _) => {
    job = north.advertise(["exam", "interview", "safeguarding"])
    amina = north.ready(job, "amina", ["exam"])
    (ben, chen) = (north.apply(job, "ben"), north.apply(job, "chen"))
    expect record(admin(), ben, "exam", "failed").status() == 201

    changed = north.try_set_steps(job, ["interview", "safeguarding"])
    expect changed.status() == 200 and step_names(changed) == ["interview", "safeguarding"]
    expect changed.body == north.client.get("/vacancies/{job}").body
    for id in [amina, ben, chen] { expect standing(id) == "in_progress at interview" }
    for (id, outcome) in [(amina, "passed"), (ben, "failed")] {
      shown = north.client.get("/applications/{id}")
      expect shown.text_at("assessments.0.step") == "exam"
      expect shown.text_at("assessments.0.outcome") == outcome
    }

    expect is_conflict(record(north.client, chen, "exam"), "not_next_step")
    for id in [amina, chen] {
      pass(id, ["interview", "safeguarding"])
      expect standing(id) == "ready"
    }

    north.set_steps(job, ["interview", "exam", "safeguarding"])
    expect [amina, ben, chen].map(id => standing(id))
      == ["ready", "failed at interview", "in_progress at exam"]
  })
}

test "an offer or a hire keeps its opening, and waits for a step that's added" {
  with_two_offices((north, _) => {
    job = north.advertise(["exam"], openings: 2)
    (dev, _) = north.hire(job, "dev", ["exam"])
    eli = north.ready(job, "eli", ["exam"])
    elis_offer = north.offer(eli)

    added: Str = each("safeguarding", "interview")
    north.set_steps(job, ["exam", added])
    for (id, status) in [(dev, "accepted"), (eli, "outstanding")] {
      expect standing(id) == "in_progress at {added}"
      expect north.client.get("/applications/{id}").text_at("offers.0.status") == status
    }

    expect is_conflict(north.settle(elis_offer, "accepted"), "steps_lacking")
    expect is_conflict(
      north.try_offer(north.ready(job, "fay", ["exam", added])),
      "too_few_openings",
    )
    pass(dev, [added])
    expect standing(dev) == "hired"
  })
}

test "a refused change of steps changes nothing, and a request without them leaves them alone" {
  with_two_offices((north, south) => {
    job = north.advertise(["exam"], openings: 3)
    for name in ["amina", "ben"] { _ = north.offer(north.ready(job, name, ["exam"])) }
    path = "/vacancies/{job}"
    before = north.client.get(path).body

    for steps in [`[]`, `["exam","exam"]`, `null`, `["juggling"]`, `[null]`, `"exam"`] {
      for others in ["", `"title":"Midwife",`, `"openings":1,`] {
        expect north.client.patch(path, `{` + others + `"steps":` + steps + `}`).status() == 400
      }
    }

    crowded = north.client.patch(path, `{"title":"Midwife","openings":1,"steps":["interview"]}`)
    expect is_conflict(crowded, "too_few_openings")
    expect south.try_set_steps(job, ["interview"]).status() == 404
    pat = new_panel_member("pat")
    expect north.by(pat.client).try_set_steps(job, ["interview"]).status() == 403
    expect north.client.get(path).body == before

    renamed = north.client.patch(path, `{"title":"Midwife"}`)
    expect renamed.text_at("title") == "Midwife" and step_names(renamed) == ["exam"]
    _ = north.client.patch(path, `{"title":"Medic","openings":2,"steps":["essay"]}`)
    saved = north.client.get(path)
    expect saved.text_at("title") == "Medic" and saved.int_at("openings") == 2
    expect step_names(saved) == ["essay"]
  })
}

test "a required check can be moved, but nobody can drop it to hire someone who failed it" {
  with_two_offices((north, _) => {
    job = north.advertise(["safeguarding", "exam"])
    ben = north.apply(job, "ben")
    expect record(admin(), ben, "safeguarding", "failed").status() == 201
    path = "/vacancies/{job}"
    before = admin().get(path).body
    for client in [north.client, admin()] {
      for body in [`{"title":"Midwife","steps":["exam"]}`, `{"steps":["medical","exam"]}`] {
        expect is_conflict(client.patch(path, body), "required_check")
      }
    }

    expect admin().get(path).body == before
    north.set_steps(job, ["exam", "safeguarding"])
    expect standing(ben) == "failed at exam"
  })
}

test "too few openings are refused before a dropped check is" {
  with_two_offices((north, _) => {
    job = north.advertise(["medical"], openings: 2)
    for name in ["amina", "ben"] { _ = north.offer(north.ready(job, name)) }
    for (openings, code) in [(1, "too_few_openings"), (2, "required_check")] {
      body = json.object().put("steps", ["exam"]).put("openings", openings).finish()
      expect is_conflict(north.client.patch("/vacancies/{job}", body), code)
    }
  })
}

test "a cancelled vacancy's steps can't be changed" {
  with_two_offices((north, _) => {
    job = north.advertise(["medical"])
    north.cancel(job)
    expect is_conflict(north.try_set_steps(job, [each("medical", "exam")]), "vacancy_removed")
    expect north.try_set_steps(job, ["juggling"]).status() == 400
  })
}

test "a new list has up to 50 steps, and a vacancy that a merge took past that can be renamed" {
  with_two_offices((north, _) => {
    names = List.filled_by(50, n => "step-{n}")
    for name in names {
      body = json.object().put("name", name).put("is_required_check", false).finish()
      expect admin().post("/steps", body).status() == 201
    }

    fifty = names.map(name => name[..])
    job = north.advertise(["exam"])
    north.set_steps(job, fifty)
    expect try_merge(north.advertise(["medical"]), job).status() == 200
    renamed = north.client.patch("/vacancies/{job}", `{"title":"Midwife"}`)
    expect renamed.status() == 200 and step_names(renamed) == names + ["medical"]
    expect north.try_set_steps(job, fifty + ["medical"]).status() == 400
    north.set_steps(job, fifty[1..] + ["medical"])
  })
}
