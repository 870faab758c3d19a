import keys
import server/scenarios
import ./scene {
  admin, is_conflict, pass, race, race_all, record, sorted_statuses, standing, test_keys,
  void_result, with_two_offices,
}

with scenarios
with Keys, keys.KeyChecks = test_keys()

test "an offer follows the last step, and accepting it hires the candidate" {
  with_two_offices((north, south) => {
    id = north.apply(north.advertise(["medical"], openings: 2), "amina")
    expect is_conflict(north.try_offer(id), "not_ready")
    pass(id, ["medical"])
    expect south.try_offer(id).status() == 404
    made = north.offer(id)
    expect standing(id) == "offered"
    expect is_conflict(north.try_offer(id), "not_ready")
    expect is_conflict(north.try_withdraw(id), "has_offer")
    expect south.settle(made, "accepted").status() == 404
    expect north.settle(made, "accepted").status() == 200
    expect north.settle(made, "outstanding").status() == 400
    expect standing(id) == "hired"
  })
}

test "an offer holds its opening until it's declined or withdrawn, and can't come back" {
  with_two_offices((north, _) => {
    job = north.advertise(["medical"])
    (amina, bilal) = (north.ready(job, "amina"), north.ready(job, "bilal"))
    made = north.offer(amina)
    expect is_conflict(north.try_offer(bilal), "too_few_openings")
    _ = north.settle(made, "accepted")
    expect is_conflict(north.try_offer(bilal), "too_few_openings")
    expect north.settle(made, each("declined", "withdrawn")).status() == 200
    expect north.try_offer(bilal).status() == 201
    expect is_conflict(north.settle(made, "accepted"), "offer_ended")
  })
}

test "openings can't be cut below the offers, and an outstanding offer stops a cancellation" {
  with_two_offices((north, _) => {
    job = north.advertise(["medical"], openings: 3)
    made = ["amina", "bilal"].map(name => north.offer(north.ready(job, name)))
    _ = north.settle(made[0], "accepted")
    expect north.client.patch("/vacancies/{job}", `{"openings":2}`).status() == 200
    expect is_conflict(north.client.patch("/vacancies/{job}", `{"openings":1}`), "too_few_openings")
    expect is_conflict(north.try_cancel(job), "outstanding_offer")
    _ = north.settle(made[1], "declined")
    north.cancel(job)
    expect north.settle(made[0], "declined").status() == 200
  })
}

test "an offer can't be accepted once a check behind it is void" {
  with_two_offices((north, _) => {
    id = north.apply(north.advertise(["medical"]), "amina")
    medical = record(north.client, id, "medical").int_at("id")
    made = north.offer(id)
    void_result(id, medical)
    expect is_conflict(north.settle(made, "accepted"), "steps_lacking")
  })
}

test "of several offers for the last opening, one is made" {
  with_two_offices((north, _) => {
    job = north.advertise(["medical"])
    ids = ["amina", "bilal", "chen"].map(name => north.ready(job, name))
    expect sorted_statuses(race_all(3, at => north.try_offer(ids[at]))) == [201, 409, 409]
  })
}

test "an acceptance that races an offer's withdrawal doesn't bring it back" {
  with_two_offices((north, _) => {
    id = north.ready(north.advertise(["medical"]), "amina")
    (made, by_admin) = (north.offer(id), north.by(admin()))
    statuses =
      race(() => by_admin.settle(made, "accepted"), () => by_admin.settle(made, "withdrawn"))
    expect statuses is [200, 200 | 409] and standing(id) == "ready"
  })
}

test "a retry gets the offer that it made, even if a reply is lost" {
  with_two_offices((north, _) => {
    id = north.ready(north.advertise(["medical"]), "amina")
    retrying = north.by(north.client.with_header("idempotency-key", "k"))
    _ = simulate(only: [:lost_reply], () => retrying.try_offer(id))
    expect retrying.try_offer(id).status() == 201
    expect admin().get("/applications/{id}").int_at("offers.size") == 1
  })
}
