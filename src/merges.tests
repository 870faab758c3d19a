// What a merge carries. merges/ has the tests of credit, matching, clashes and the report.
import keys
import server/scenarios
import ./scene {
  admin, is_conflict, new_panel_member, pass, race, record, standing, test_keys, try_merge,
  united_json, unknown_id, with_two_offices,
}

with scenarios
with Keys, keys.KeyChecks = test_keys()

test "a merge takes a coordinator and two open vacancies" {
  with_two_offices((north, _) => {
    (source, survivor) = (north.advertise(["exam"]), north.advertise(["exam"]))
    expect try_merge(source, survivor, by: north.client).status() == 403
    expect try_merge(source, source).status() == 400
    expect try_merge(source, unknown_id).status() == 404
    expect try_merge(source, survivor).status() == 200
    expect is_conflict(try_merge(source, survivor), "vacancy_removed")
    expect is_conflict(try_merge(survivor, source), "vacancy_removed")
  })
}

test "a merge unites repeat applications, and places everyone at the first step they lack" {
  with_two_offices((north, south) => {
    source = north.advertise(["interview", "screening"])
    survivor = south.advertise(["screening", "interview", "exam"])
    (moved, kept) =
      (north.ready(source, "amina", ["interview"]), south.ready(survivor, "Amina", ["screening"]))
    bilal = north.ready(source, "bilal", ["interview"])

    report = try_merge(source, survivor, openings: 3)
    expect report.int_at("survivor.openings") == 3
    expect report.json_at("united") == united_json([(moved, kept)])
    expect report.int_at("placements.size") == 2
    expect report.text_at("placements.0.standing.next_step") == "exam"
    expect north.client.get("/vacancies/{source}").int_at("merged_into") == survivor
    expect north.client.get("/applications").int_at("items.size") == 0
    expect south.client.get("/applications").int_at("items.size") == 2

    expect standing(bilal) == "in_progress at screening"
    pass(bilal, ["screening"])
    expect standing(bilal) == "in_progress at exam"
  })
}

test "a panel member keeps their candidates through a merge, and gains none" {
  with_two_offices((north, south) => {
    (source, survivor) = (north.advertise(["exam"]), south.advertise(["exam"]))
    pat = new_panel_member("pat")
    north.assign(north.apply(source, "amina"), pat)
    kept = south.apply(survivor, "amina")
    _ = south.apply(survivor, "bilal")
    _ = try_merge(source, survivor)
    listed = pat.client.get("/applications")
    expect listed.int_at("items.size") == 1 and listed.int_at("items.0.id") == kept
  })
}

// ## Required checks

test "an offer or a hire waits for the other vacancy's check, whichever survives" {
  with_two_offices((north, _) => {
    (lax, strict) = (north.advertise(["medical"], openings: 2), north.advertise(["safeguarding"]))
    (amina, bilal) = (north.ready(lax, "amina"), north.ready(lax, "bilal"))
    outstanding = north.offer(amina)
    _ = north.settle(north.offer(bilal), "accepted")

    (source, survivor) = if each(true, false) { (lax, strict) } else { (strict, lax) }
    expect is_conflict(try_merge(source, survivor, openings: 1), "too_few_openings")
    expect try_merge(source, survivor, openings: 2).text_at("placements.1.offer") == "accepted"
    expect is_conflict(north.settle(outstanding, "accepted"), "steps_lacking")
    expect is_conflict(north.try_cancel(survivor), "outstanding_offer")
    for id in [amina, bilal] {
      expect standing(id) == "in_progress at safeguarding"
      pass(id, ["safeguarding"])
    }

    expect standing(amina) == "offered" and standing(bilal) == "hired"
    expect north.settle(outstanding, "accepted").status() == 200
  })
}

test "a pass in one office doesn't hide a failure in the other" {
  with_two_offices((north, _) => {
    jobs = [north.advertise(["medical"]), north.advertise(["medical"])]
    _ = record(admin(), north.apply(jobs[0], "amina"), "medical", "failed")
    _ = north.ready(jobs[1], "amina")
    first = each(0, 1)
    expect try_merge(jobs[first], jobs[1 - first]).text_at("placements.0.standing.status")
      == "failed"
  })
}

test "a check that was added goes through a merge, and the survivor can't drop it" {
  with_two_offices((north, south) => {
    (source, survivor) = (north.advertise(["exam"]), south.advertise(["exam"]))
    (fay, _) = north.hire(source, "fay", ["exam"])
    north.set_steps(source, ["exam", "safeguarding"])
    expect try_merge(source, survivor).status() == 200
    expect is_conflict(south.try_set_steps(survivor, ["exam"]), "required_check")
    expect standing(fay) == "in_progress at safeguarding"
    south.set_steps(survivor, ["safeguarding"])
    pass(fay, ["safeguarding"])
    expect standing(fay) == "hired"
  })
}

// ## Races, failures and retries

test "of two opposite merges, one is made" {
  with_two_offices((north, south) => {
    (one, other) = (north.advertise(["medical"]), south.advertise(["medical"]))
    expect race(() => try_merge(one, other), () => try_merge(other, one)) == [200, 409]
  })
}

test "whatever fails, a merge is made whole or not at all" {
  set_time_limit(5m)
  with_two_offices((north, south) => {
    (source, survivor) = (north.advertise(["medical"]), south.advertise(["exam"]))
    _ = north.offer(north.ready(source, "amina"))
    kept = south.ready(survivor, "amina", ["exam"])
    before = admin().get("/applications").body

    retrying = admin().with_header("idempotency-key", "k")
    _ = simulate(() => try_merge(source, survivor, by: retrying))
    between = admin().get("/applications").body

    expect try_merge(source, survivor, by: retrying).int_at("united.size") == 1
    expect standing(kept) == "offered"
    expect between == before or between == admin().get("/applications").body
  })
}

test "a retry doesn't tell the removed vacancy's office whom the survivor also had" {
  with_two_offices((north, south) => {
    (source, survivor) = (north.advertise(["medical"]), south.advertise(["medical"]))
    senders = ["amina", "bilal"].map(name => {
      (name, north.by(north.client.with_header("idempotency-key", name)))
    })

    for (name, office) in senders { expect office.try_apply(source, name).status() == 200 }
    _ = south.apply(survivor, "amina")
    expect try_merge(source, survivor).status() == 200
    for (name, office) in senders { expect office.try_apply(source, name).status() == 200 }
  })
}
