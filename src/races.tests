// Requests to different routes that arrive together. A route's race with itself is among its tests.
import keys
import server/scenarios
import ./scene {
  Given, Office, admin, candidate, pass, race, race_all, record, result_of, standing, test_keys,
  try_correct, try_merge, try_unite, try_void, with_two_offices,
}

with scenarios
with Keys, keys.KeyChecks = test_keys()

// ## Offers and cancelling

test "of an offer and a cancellation that arrive together, one is refused" {
  with_two_offices((north, _) => {
    job = north.advertise(["medical"])
    amina = north.ready(job, "amina")
    expect race(() => north.try_offer(amina), () => north.try_cancel(job)) is [200 | 201, 409]
  })
}

test "an offer races a withdrawal or a cut in openings, and one of them is refused" {
  with_two_offices((north, _) => {
    job = north.advertise(["medical"], openings: 2)
    _ = north.offer(north.ready(job, "amina"))
    (bilal, rival) = (north.ready(job, "bilal"), each("withdraw", "cut"))
    statuses = race(
      () => north.by(admin()).try_offer(bilal),
      () => match rival {
        "withdraw" => north.by(admin()).try_withdraw(bilal)
        else => admin().patch("/vacancies/{job}", `{"openings":1}`)
      },
    )

    expect statuses is [200 | 201, 409]
  })
}

test "a cancellation races a write that sets its hire back, and one of them is refused" {
  with_two_offices((north, _) => {
    (job, strict) = (north.advertise(["exam"]), north.advertise(["medical"]))
    (hana, _) = north.hire(job, "hana", ["exam"])
    (exam, rival) = (result_of(hana, "exam"), each("void", "merge", "add a step"))
    statuses = race(
      () => north.try_cancel(job),
      () => match rival {
        "void" => try_void(hana, exam)
        "merge" => try_merge(strict, job)
        else => north.by(admin()).try_set_steps(job, ["exam", "essay"])
      },
    )

    expect statuses == [200, 409]
    is_cancelled = admin().get("/vacancies/{job}").text_at("state") == "cancelled"
    expect is_cancelled == (standing(hana) == "hired")
  })
}

// ## Required checks

test "a change of steps doesn't overwrite a check that's added at the same time" {
  with_two_offices((north, _) => {
    (job, strict) = (north.advertise(["exam"]), north.advertise(["medical"]))
    rival = each("merge", "add a check")
    statuses = race(
      () => north.try_set_steps(job, ["essay"]),
      () => match rival {
        "merge" => try_merge(strict, job)
        else => north.by(admin()).try_set_steps(job, ["essay", "medical"])
      },
    )

    expect statuses is [200, 200 | 409]
    expect admin().get("/vacancies/{job}").text_at("steps.1.name") == "medical"
  })
}

test "an acceptance that races a new check doesn't make a hire" {
  with_two_offices((north, _) => {
    job = north.advertise(["exam"])
    id = north.ready(job, "amina", ["exam"])
    made = north.offer(id)
    statuses = race(
      () => north.by(admin()).settle(made, "accepted"),
      () => north.try_set_steps(job, ["exam", "medical"]),
    )
    expect statuses is [200, 200 | 409] and standing(id) == "in_progress at medical"
    pass(id, ["medical"])
    expect standing(id) == if statuses[1] == 200 { "hired" } else { "offered" }
  })
}

fn fail_medical(office: Office, id: Int) -> scenarios.Reply {
  record(office.client, id, "medical", "failed")
}

test "a failed check stops the hire whatever it races, unless a cancellation refuses it" {
  with_two_offices((north, _) => {
    job = north.advertise(["medical"])
    id = north.ready(job, "amina")
    (made, rival) = (north.offer(id), north.by(admin()))
    match each("accept", "fail", "cancel") {
      "accept" => {
        statuses = race(() => fail_medical(north, id), () => rival.settle(made, "accepted"))
        expect statuses is [200, 201] | [201, 409]
      }
      "fail" => {
        expect race(() => fail_medical(north, id), () => fail_medical(north, id)) == [201, 409]
      }
      else => {
        _ = north.settle(made, "accepted")
        expect race(() => fail_medical(north, id), () => rival.try_cancel(job)) is [200 | 201, 409]
      }
    }

    is_cancelled = admin().get("/vacancies/{job}").text_at("state") == "cancelled"
    expect standing(id) == if is_cancelled { "hired" } else { "failed at medical" }
  })
}

// ## Merging, uniting and correcting

test "whatever is accepted while a merge runs is carried into the survivor" {
  with_two_offices((north, south) => {
    (source, survivor) = (north.advertise(["medical"]), south.advertise(["medical"]))
    (amina, bilal) = (north.ready(source, "amina"), north.apply(source, "bilal"))
    replies = race_all(4, at => match at {
      0 => try_merge(source, survivor)
      1 => north.by(admin()).try_offer(amina)
      2 => record(admin(), bilal, "medical", "failed")
      else => north.by(admin()).try_apply(source, "chen")
    })

    has_applied = replies[3].status() == 200
    expect south.client.get("/applications").int_at("items.size") == if has_applied { 3 } else { 2 }
    expect standing(amina) == "offered" and standing(bilal) == "failed at medical"
  })
}

test "a failure that races a union is kept, or else refused" {
  with_two_offices((north, _) => {
    job = north.advertise(["medical"])
    (dev, lama) = (north.ready(job, "dev"), north.apply(job, "lama"))
    statuses = race(() => try_unite(dev, lama), () => fail_medical(north, lama))
    expect statuses is [200, 201 | 404]
    expect standing(dev) == if statuses[1] == 201 { "failed at medical" } else { "ready" }
  })
}

test "of an alias and an application that want one contact, one is refused" {
  with_two_offices((north, _) => {
    job = north.advertise(["medical"])
    dev = north.apply(job, "dev")
    alias = Given { name: "dev", contact: "eli@example.org" }
    statuses = race(
      () => try_correct(dev, candidate("dev"), [alias]),
      () => north.by(admin()).try_apply(job, "eli"),
    )
    expect statuses == [200, 409]
  })
}
