import json
import keys
import server/scenarios
import ./scene {
  admin, is_conflict, new_coordinator, new_panel_member, pass, race, race_all, record, standing,
  test_keys, try_void, void_result, with_two_offices,
}

with scenarios
with Keys, keys.KeyChecks = test_keys()

test "a candidate takes each step once, in order" {
  with_two_offices((north, south) => {
    id = north.apply(north.advertise(["safeguarding", "interview"]), "amina")
    expect standing(id) == "in_progress at safeguarding"
    expect is_conflict(record(north.client, id, "interview"), "not_next_step")
    expect record(south.client, id, "safeguarding").status() == 404
    expect record(north.client, id, "safeguarding").status() == 201
    expect is_conflict(record(north.client, id, "safeguarding"), "not_next_step")
    expect standing(id) == "in_progress at interview"
    pass(id, ["interview"])
    expect standing(id) == "ready"
  })
}

test "notes have up to 2,000 characters" {
  with_two_offices((north, _) => {
    path = "/applications/{north.apply(north.advertise(["exam"]), "amina")}/assessments"
    for (size, status) in [(2_001, 400), (2_000, 201)] {
      result = json.object().put("step", "exam").put("outcome", "passed")
      expect north.client.post(path, result.put("notes", "é".repeat(size)).finish()).status()
        == status
    }
  })
}

test "of two results that arrive together, one is recorded" {
  with_two_offices((north, _) => {
    id = north.apply(north.advertise(["exam"]), "amina")
    statuses = race(
      () => record(north.client, id, "exam", "passed"),
      () => record(north.client, id, "exam", "failed"),
    )
    expect statuses == [201, 409]
  })
}

// ## Voiding

test "a failure outlasts applying again, until a coordinator voids it" {
  with_two_offices((north, _) => {
    job = north.advertise(["medical"])
    (id, other) = (north.apply(job, "amina"), north.apply(job, "bilal"))
    failure = record(north.client, id, "medical", "failed").int_at("id")
    north.withdraw(id)
    expect standing(id) == "withdrawn at medical"
    expect standing(north.apply(job, "amina")) == "failed at medical"
    expect is_conflict(record(north.client, id, "medical"), "not_in_progress")

    expect try_void(id, failure, by: north.client).status() == 403
    expect try_void(other, failure).status() == 404
    expect try_void(id, failure).int_at("voided_by") == 1
    pass(id, ["medical"])
    expect standing(id) == "ready"
  })
}

test "a result that's voided twice keeps the first coordinator's id" {
  with_two_offices((north, _) => {
    id = north.apply(north.advertise(["exam"]), "amina")
    taken = record(north.client, id, "exam").int_at("id")
    (first, second) = (new_coordinator("first"), new_coordinator("second"))
    for coordinator in [first, second] {
      voided = try_void(id, taken, by: coordinator.client)
      expect voided.status() == 200 and voided.int_at("voided_by") == first.id
    }
  })
}

// ## A required check's late failure

const both: [Str] = ["interview", "safeguarding"]

fn fail_check(id: Int) -> scenarios.Reply { record(admin(), id, "safeguarding", "failed") }

test "a check that fails after an offer stops the hire, until a coordinator voids the failure" {
  with_two_offices((north, _) => {
    (job, member) = (north.advertise(both), new_panel_member("pat"))
    (amina, ben) = (north.ready(job, "amina", both), north.ready(job, "ben", both))
    north.assign(amina, member)
    made = north.offer(amina)
    failure = record(member.client, amina, "safeguarding", "failed")
    expect failure.status() == 201
    expect admin().get("/applications/{amina}").int_at("assessments.size") == 3
    expect standing(amina) == "failed at safeguarding"
    expect is_conflict(north.settle(made, "accepted"), "steps_lacking")
    expect is_conflict(north.try_offer(ben), "too_few_openings")
    expect is_conflict(fail_check(amina), "not_in_progress")

    void_result(amina, failure.int_at("id"))
    expect standing(amina) == "offered"
    expect north.settle(made, "accepted").status() == 200
  })
}

test "a hire who then fails a check keeps the opening until their offer is withdrawn" {
  with_two_offices((north, _) => {
    job = north.advertise(both)
    (amina, made) = north.hire(job, "amina", both)
    ben = north.ready(job, "ben", both)
    expect fail_check(amina).status() == 201
    expect standing(amina) == "failed at safeguarding"
    expect is_conflict(north.try_cancel(job), "steps_lacking")
    expect is_conflict(north.try_offer(ben), "too_few_openings")
    expect north.settle(made, "withdrawn").status() == 200
    expect north.try_offer(ben).status() == 201
  })
}

test "only a failure of one of the vacancy's own checks can come out of turn" {
  with_two_offices((north, _) => {
    job = north.advertise(both)
    chen = north.apply(job, "chen")
    expect is_conflict(record(admin(), chen, "safeguarding"), "not_next_step")
    expect is_conflict(record(admin(), chen, "medical", "failed"), "not_next_step")
    expect fail_check(chen).status() == 201
    expect standing(chen) == "failed at interview"

    dina = north.ready(job, "dina", ["interview"])
    expect is_conflict(record(admin(), dina, "interview", "failed"), "not_next_step")
  })
}

test "a check can be failed after another step was, and outlasts that failure" {
  with_two_offices((north, _) => {
    id = north.apply(north.advertise(both), "fay")
    first = record(admin(), id, "interview", "failed").int_at("id")
    expect fail_check(id).status() == 201
    void_result(id, first)
    expect standing(id) == "failed at interview"
  })
}

test "someone who has withdrawn can fail a check, unless the vacancy has been removed" {
  with_two_offices((north, _) => {
    job = north.advertise(both)
    (eli, ben) = (north.ready(job, "eli", both), north.ready(job, "ben", both))
    north.withdraw(eli)
    expect fail_check(eli).status() == 201
    expect standing(eli) == "withdrawn at safeguarding"
    expect standing(north.apply(job, "eli")) == "failed at safeguarding"

    north.cancel(job)
    for id in [eli, ben] { expect is_conflict(fail_check(id), "vacancy_removed") }
  })
}

test "a check's failure is recorded when a pass arrives with it, and the pass only if it's first" {
  with_two_offices((north, _) => {
    id = north.apply(north.advertise(["medical"]), "amina")
    outcomes = ["passed", "failed"]
    replies = race_all(2, at => record(north.client, id, "medical", outcomes[at]))
    saved = json.parse(admin().get("/applications/{id}").body)
      .at("assessments")
      .items()
      .map(taken => taken.at("outcome").text())
    expect saved == ["passed", "failed"] or saved == ["failed"]
    for at, reply in replies {
      expect reply.status() == if saved.has(outcomes[at]) { 201 } else { 409 }
    }

    expect standing(id) == "failed at medical"
  })
}
