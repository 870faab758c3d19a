import keys
import server/scenarios
import ./access { ApplicationId }
import ./saving { United }
import ./scene {
  Given, Office, Person, admin, aliases_of, candidate, dev_by_email, dev_by_phone, is_conflict,
  merge_request, new_panel_member, pass, race, record, result_of, standing, test_keys, try_correct,
  try_merge, try_unite, void_result, with_two_offices,
}

with scenarios
with Keys, keys.KeyChecks = test_keys()

test "a merge unites repeat applications, and places everyone at the first step they lack" {
  with_two_offices((north, south) => {
    source = north.advertise(["interview", "screening"])
    survivor = south.advertise(["screening", "interview", "exam"])
    (moved, kept) =
      (north.ready(source, "amina", ["interview"]), south.ready(survivor, "Amina", ["screening"]))
    bilal = north.ready(source, "bilal", ["interview"])

    report = try_merge(source, survivor, openings: 3)
    expect report.int_at("survivor.openings") == 3
    expect report.json_at("united")
      == json.encode([United { removed_id: ApplicationId(moved), kept_id: ApplicationId(kept) }])
    expect report.int_at("placements.size") == 2
    expect report.text_at("placements.0.standing.next_step") == "exam"
    expect north.client.get("/vacancies/{source}").int_at("merged_into") == survivor
    expect north.client.get("/applications").int_at("items.size") == 0
    expect south.client.get("/applications").int_at("items.size") == 2

    expect standing(bilal) == "in_progress at screening"
    pass(bilal, ["screening"])
    expect standing(bilal) == "in_progress at exam"
  })
}

test "an offer or a hire waits for the other vacancy's check, whichever survives" {
  with_two_offices((north, _) => {
    (lax, strict) = (north.advertise(["medical"], openings: 2), north.advertise(["safeguarding"]))
    (amina, bilal) = (north.ready(lax, "amina"), north.ready(lax, "bilal"))
    outstanding = north.offer(amina)
    _ = north.settle(north.offer(bilal), "accepted")

    (source, survivor) = if each(true, false) { (lax, strict) } else { (strict, lax) }
    expect is_conflict(try_merge(source, survivor, openings: 1), "too_few_openings")
    expect try_merge(source, survivor, openings: 2).text_at("placements.1.offer") == "accepted"
    expect is_conflict(north.settle(outstanding, "accepted"), "steps_lacking")
    expect is_conflict(north.try_cancel(survivor), "outstanding_offer")
    for id in [amina, bilal] {
      expect standing(id) == "in_progress at safeguarding"
      pass(id, ["safeguarding"])
    }

    expect standing(amina) == "offered" and standing(bilal) == "hired"
    expect north.settle(outstanding, "accepted").status() == 200
  })
}

test "a pass in one office doesn't hide a failure in the other" {
  with_two_offices((north, _) => {
    jobs = [north.advertise(["medical"]), north.advertise(["medical"])]
    _ = record(admin(), north.apply(jobs[0], "amina"), "medical", "failed")
    _ = north.ready(jobs[1], "amina")
    first = each(0, 1)
    expect try_merge(jobs[first], jobs[1 - first]).text_at("placements.0.standing.status")
      == "failed"
  })
}

test "two offers to one candidate stop a merge until one ends" {
  with_two_offices((north, south) => {
    (source, survivor) = (north.advertise(["medical"]), south.advertise(["medical"]))
    _ = north.offer(north.ready(source, "amina"))
    kept = south.ready(survivor, "amina")
    second = south.offer(kept)
    before = admin().get("/applications").body
    expect is_conflict(try_merge(source, survivor, openings: 2), "two_offers")
    expect admin().get("/applications").body == before

    _ = south.settle(second, "declined")
    south.withdraw(kept)
    expect try_merge(source, survivor).status() == 200
    expect standing(kept) == "offered"
  })
}

test "a panel member keeps their candidates through a merge, and gains none" {
  with_two_offices((north, south) => {
    (source, survivor) = (north.advertise(["exam"]), south.advertise(["exam"]))
    pat = new_panel_member("pat")
    north.assign(north.apply(source, "amina"), pat)
    kept = south.apply(survivor, "amina")
    _ = south.apply(survivor, "bilal")
    _ = try_merge(source, survivor)
    listed = pat.client.get("/applications")
    expect listed.int_at("items.size") == 1 and listed.int_at("items.0.id") == kept
  })
}

test "a merge takes a coordinator and two open vacancies" {
  with_two_offices((north, _) => {
    (source, survivor) = (north.advertise(["exam"]), north.advertise(["exam"]))
    expect try_merge(source, survivor, by: north.client).status() == 403
    expect try_merge(source, source).status() == 400
    expect try_merge(source, 99).status() == 404
    expect try_merge(source, survivor).status() == 200
    expect is_conflict(try_merge(source, survivor), "vacancy_removed")
    expect is_conflict(try_merge(survivor, source), "vacancy_removed")
  })
}

test "an equivalent step is credited, whether it was passed or failed" {
  with_two_offices((north, _) => {
    (source, survivor) = (north.advertise(["essay"]), north.advertise(["exam", "interview"]))
    amina = north.ready(source, "amina", ["essay"])
    (bilal, chen) = (north.apply(source, "bilal"), north.apply(source, "chen"))
    _ = record(admin(), bilal, "essay", "failed")
    expect try_merge(source, survivor, equivalent: [("essay", "exam")]).status() == 200
    expect standing(amina) == "in_progress at interview"
    expect standing(bilal) == "failed at exam"
    expect standing(chen) == "in_progress at exam"
  })
}

test "credit lasts through later merges, and ends if its assessment is voided" {
  with_two_offices((north, _) => {
    (first, second) = (north.advertise(["essay"]), north.advertise(["exam"]))
    third = north.advertise(["essay", "exam", "screening", "interview"])
    id = north.ready(first, "amina", ["essay"])
    _ = try_merge(first, second, equivalent: [("essay", "exam")])
    _ = try_merge(second, third, equivalent: [("exam", "screening")])
    expect standing(id) == "in_progress at interview"
    void_result(id, result_of(id, "essay"))
    pass(id, ["essay"])
    expect standing(id) == "in_progress at exam"
  })
}

test "nothing can be declared equivalent to a required check, or to a step that isn't there" {
  with_two_offices((north, _) => {
    source = north.advertise(["essay", "medical"])
    survivor = north.advertise(["exam", "safeguarding"])
    for pair in [
      ("essay", "safeguarding"),
      ("medical", "safeguarding"),
      ("essay", "medical"),
      ("essay", "interview"),
      ("interview", "exam"),
    ] {
      expect try_merge(source, survivor, equivalent: [pair]).status() == 400
    }
  })
}

data Chain { source: Int, survivor: Int, gus: Int, ida: Int, jo: Int }

// Gus passed an essay and Ida failed it, two merges before the source. Jo applied to the survivor.
fn Chain.new(office: Office) -> Chain {
  first = office.advertise(["essay"])
  (second, source) = (office.advertise(["interview"]), office.advertise(["interview"]))
  survivor = office.advertise(["exam", "interview", "medical"])
  (gus, ida) = (office.ready(first, "gus", ["essay"]), office.apply(first, "ida"))
  expect record(admin(), ida, "essay", "failed").status() == 201
  expect try_merge(first, second).status() == 200 and try_merge(second, source).status() == 200
  Chain { source, survivor, gus, ida, jo: office.apply(survivor, "jo") }
}

fn Chain.try_merge(self, step: Str, counts_as: Str) -> scenarios.Reply {
  try_merge(@source, @survivor, equivalent: [(step, counts_as)])
}

test "a step that an earlier merge dropped can be credited, and isn't added" {
  with_two_offices((north, _) => {
    chain = Chain(north)
    steps = admin().get("/vacancies/{chain.survivor}").json_at("steps")
    expect chain.try_merge("essay", "exam").json_at("survivor.steps") == steps
    expect standing(chain.gus) == "in_progress at interview"
    expect standing(chain.ida) == "failed at exam"
    expect standing(chain.jo) == "in_progress at exam"
  })
}

test "a dropped step can't stand in for a check, and has to be from the source's side" {
  with_two_offices((north, south) => {
    chain = Chain(north)
    expect chain.try_merge("essay", "medical").status() == 400
    expect try_merge(south.advertise(["screening"]), chain.survivor).status() == 200
    expect chain.try_merge("screening", "exam").status() == 400

    // It's enough that any one of the vacancies merged into the source had it.
    expect try_merge(south.advertise(["screening"]), chain.source).status() == 200
    expect chain.try_merge("screening", "exam").status() == 200
  })
}

test "a dropped step earns nothing for a result that's on the survivor's side" {
  with_two_offices((north, south) => {
    (chain, other) = (Chain(north), south.advertise(["essay"]))
    _ = south.ready(other, "jo", ["essay"])
    expect try_merge(other, chain.survivor).int_at("united.size") == 1
    expect chain.try_merge("essay", "exam").status() == 200
    expect standing(chain.jo) == "in_progress at exam"
  })
}

test "a preview changes nothing, and gives the same report as the merge and its retry" {
  with_two_offices((north, south) => {
    _ = north.offer(north.ready(north.advertise(["medical"]), "amina"))
    _ = south.apply(south.advertise(["exam"]), "amina")
    body = `{"source_id":1,"survivor_id":2,"openings":2}`
    lists = ["/vacancies", "/applications"]
    before = lists.map(path => admin().get(path).body)
    retrying = admin().with_header("idempotency-key", "k")
    previewed = retrying.post("/merges/preview", body)
    expect previewed.text_at("placements.0.offer") == "outstanding"
    expect lists.map(path => admin().get(path).body) == before
    expect north.client.post("/merges/preview", body).status() == 403
    for _ in 0..2 { expect retrying.post("/merges", body).body == previewed.body }
  })
}

test "a retry doesn't tell the removed vacancy's office whom the survivor also had" {
  with_two_offices((north, south) => {
    (source, survivor) = (north.advertise(["medical"]), south.advertise(["medical"]))
    senders = ["amina", "bilal"].map(name => {
      (name, north.by(north.client.with_header("idempotency-key", name)))
    })

    for (name, office) in senders { expect office.try_apply(source, name).status() == 200 }
    _ = south.apply(survivor, "amina")
    expect try_merge(source, survivor).status() == 200
    for (name, office) in senders { expect office.try_apply(source, name).status() == 200 }
  })
}

test "a refusal lists every clash in order of their ids, unless something else is wrong too" {
  with_two_offices((north, south) => {
    (source, survivor) = (north.advertise(["medical"]), south.advertise(["medical"]))
    _ = south.offer(south.ready(survivor, "chen"))
    for name in ["amina", "bilal"] { _ = north.apply(source, name) }
    _ = north.offer(north.ready(source, "chen"))
    for name in ["bilal", "amina"] { _ = south.apply(survivor, "relative", "{name}@example.org") }

    crowded = try_merge(source, survivor, openings: 1)
    expect is_conflict(crowded, "too_few_openings") and not crowded.contains("clashes")
    refused = try_merge(source, survivor, openings: 2)
    expect is_conflict(refused, "two_offers") and refused.text_at("error").contains("1 and 4")
    expect refused.json_at("clashes")
      == `[{"code":"two_offers","application_ids":[1,4]},`
        + `{"code":"names_differ","application_ids":[2,6]},`
        + `{"code":"names_differ","application_ids":[3,5]}]`
  })
}

test "each list in same_people needs two different applications to the two vacancies" {
  with_two_offices((north, south) => {
    (source, survivor) = (north.advertise(["exam"]), south.advertise(["exam"], openings: 2))
    for name in ["amina", "bilal"] { _ = south.offer(south.ready(survivor, name, ["exam"])) }
    _ = north.apply(source, "chen")
    elsewhere = north.apply(north.advertise(["exam"]), "dawa")
    before = admin().get("/applications").body
    lists: List<List<Int>> = [[], [1], [1, 1], [1, 99], [1, 3, elsewhere]]
    for list in lists {
      for openings in [1, 2] {
        expect try_merge(source, survivor, openings, same_people: [[2, 3], list]).status() == 400
      }
    }

    expect admin().get("/applications").body == before
    expect try_merge(source, survivor, 2, same_people: [[3, 3, 1]]).int_at("united.size") == 1
  })
}

test "lists that overlap are one person, who keeps the survivor's lowest id or else the source's" {
  with_two_offices((north, south) => {
    (source, survivor) = (north.advertise(["essay"]), south.advertise(["exam", "essay"]))
    for name in ["a", "b", "c"] { _ = north.apply(source, name) }
    for name in ["d", "e", "a", "f", "g"] { _ = south.apply(survivor, name) }
    pass(2, ["essay"])
    pass(8, ["exam", "essay"])
    void_result(8, 2)

    same_people: List<List<Int>> = [[6, 5], [3, 2], [5, 4], [8, 7]]
    report = try_merge(source, survivor, equivalent: [("essay", "exam")], same_people: same_people)
    expect report.json_at("united")
      == `[{"removed_id":1,"kept_id":4},{"removed_id":3,"kept_id":2},`
        + `{"removed_id":5,"kept_id":4},{"removed_id":6,"kept_id":4},{"removed_id":8,"kept_id":7}]`
    expect standing(2) == "ready" and standing(7) == "in_progress at exam"
  })
}

test "an alias in the source unites two of the survivor's applications, unless both have offers" {
  has_offers = each(false, true)
  with_two_offices((north, south) => {
    (source, survivor) = (north.advertise(["essay"]), south.advertise(["exam"], openings: 2))
    for given in [dev_by_email, dev_by_phone] {
      id = south.apply(survivor, given.name, given.contact)
      if has_offers {
        pass(id, ["exam"])
        _ = south.offer(id)
      }
    }

    moved = north.apply(source, "Dev Lama", "+9779800000001")
    expect try_correct(moved, dev_by_phone, [dev_by_email]).status() == 200
    pass(moved, ["essay"])

    reply = try_merge(source, survivor, 2, [("essay", "exam")])
    if has_offers {
      expect is_conflict(reply, "two_offers")
      expect reply.json_at("clashes") == `[{"code":"two_offers","application_ids":[1,2]}]`
    } else {
      expect reply.json_at("united")
        == `[{"removed_id":2,"kept_id":1},{"removed_id":3,"kept_id":1}]`
      expect standing(1) == "ready" and aliases_of(1) == [dev_by_phone]
    }
  })
}

test "an application that only moves takes its aliases along" {
  with_two_offices((north, south) => {
    (source, survivor) = (north.advertise(["exam"]), south.advertise(["exam"]))
    dev = north.apply(source, "dev")
    _ = try_correct(dev, dev_by_email, [dev_by_phone])
    expect try_merge(source, survivor).status() == 200
    expect south.apply(survivor, "Dev Lama", "+9779800000001") == dev
  })
}

test "a coordinator settles every clash at once, and is shown who else looks alike" {
  with_two_offices((north, south) => {
    (source, survivor) = (north.advertise(["exam"]), south.advertise(["exam"]))
    _ = north.apply(source, "Amina Rai", "amina@example.org")
    _ = north.apply(source, "Ben Oro", "ben@example.org")
    _ = north.apply(source, "Chen Wu", "chen@example.org")
    _ = south.apply(survivor, "Amina K. Rai", "amina@example.org")
    _ = south.apply(survivor, "Ben Oro", "ben@example.org")
    _ = south.apply(survivor, "Wu, Chen", "+8613800000001")
    for id in [2, 5] { pass(id, ["exam"]) }
    (first_offer, _) = (north.offer(2), south.offer(5))

    for path in ["/merges/preview", "/merges"] {
      refused = admin().post(path, merge_request(source, survivor, 2, []))
      expect is_conflict(refused, "names_differ")
      expect refused.json_at("clashes")
        == `[{"code":"names_differ","application_ids":[1,4]},`
          + `{"code":"two_offers","application_ids":[2,5]}]`
    }

    expect north.settle(first_offer, "declined").status() == 200
    previewed = admin().post("/merges/preview", merge_request(source, survivor, 2, [], [[1, 4]]))
    expect previewed.json_at("united")
      == `[{"removed_id":1,"kept_id":4},{"removed_id":2,"kept_id":5}]`
    expect previewed.json_at("lookalikes") == "[[3,6]]"
    expect admin().get("/applications/1").int_at("id") == 1

    report = try_merge(source, survivor, same_people: [[1, 4], [3, 6]])
    expect report.int_at("placements.size") == 3 and report.json_at("lookalikes") == "[]"
    expect [0, 1, 2].map(at => report.int_at("placements.{at}.application_id")) == [4, 5, 6]
    expect [4, 5, 6].map(id => aliases_of(id).size) == [1, 0, 1]
  })
}

test "lookalikes go by their own names, in order, from either vacancy" {
  with_two_offices((north, south) => {
    (source, survivor) = (north.advertise(["exam"]), south.advertise(["exam"]))
    for at, name in ["Zara Wu", "Ali Hassan", "Hassan, Ali", "Hassan Ali", "ZARA WU"] {
      _ = south.apply(survivor, name, "{at}@example.org")
    }

    _ = north.apply(source, "Wu, Zara", "zara@example.org")
    alias = Given { name: "Hassan Ali", contact: "hassan@example.org" }
    expect try_correct(north.apply(source, "dev"), dev_by_email, [alias]).status() == 200
    expect try_merge(source, survivor).json_at("lookalikes") == "[[1,5,6],[2,3]]"
  })
}

// ## Changed steps

test "credit counts again when its step is put back, and a merged vacancy's steps are final" {
  with_two_offices((north, south) => {
    (survivor, source) = (north.advertise(["exam"]), south.advertise(["essay"]))
    fay = south.ready(source, "fay", ["essay"])
    expect try_merge(source, survivor, equivalent: [("essay", "exam")]).status() == 200
    expect standing(fay) == "ready"
    north.set_steps(survivor, ["interview"])
    expect standing(fay) == "in_progress at interview"
    north.set_steps(survivor, ["exam"])
    expect standing(fay) == "ready"
    late = south.by(admin()).try_set_steps(source, ["exam"])
    expect is_conflict(late, "vacancy_removed")
  })
}

test "credit outlasts the step that earned it, for a pass or a failure" {
  with_two_offices((north, south) => {
    (survivor, source) = (north.advertise(["essay", "exam"]), south.advertise(["essay"]))
    (fay, ida) = (south.ready(source, "fay", ["essay"]), south.apply(source, "ida"))
    expect record(admin(), ida, "essay", "failed").status() == 201
    expect try_merge(source, survivor, equivalent: [("essay", "exam")]).status() == 200
    north.set_steps(survivor, ["exam"])
    expect standing(fay) == "ready" and standing(ida) == "failed at exam"
  })
}

test "a step that the source has dropped can't start an equivalence until it's put back" {
  with_two_offices((north, south) => {
    (source, survivor) = (north.advertise(["essay", "interview"]), south.advertise(["exam"]))
    gus = north.ready(source, "gus", ["essay"])
    north.set_steps(source, ["interview"])
    body = merge_request(source, survivor, 1, [("essay", "exam")])
    expect admin().post("/merges/preview", body).status() == 400
    north.set_steps(source, ["interview", "essay"])
    expect admin().post("/merges", body).status() == 200
    expect standing(gus) == "ready"
  })
}

test "a step of a vacancy that was merged into the source still starts one, whatever it drops" {
  with_two_offices((north, _) => {
    chain = Chain(north)
    for step in ["essay", "screening"] { north.set_steps(chain.source, [step]) }
    expect chain.try_merge("essay", "exam").status() == 200
    expect standing(chain.gus) == "in_progress at interview"
  })
}

test "a check that was added goes through a merge, and the survivor can't drop it" {
  with_two_offices((north, south) => {
    (source, survivor) = (north.advertise(["exam"]), south.advertise(["exam"]))
    (fay, _) = north.hire(source, "fay", ["exam"])
    north.set_steps(source, ["exam", "safeguarding"])
    expect try_merge(source, survivor).status() == 200
    expect is_conflict(south.try_set_steps(survivor, ["exam"]), "required_check")
    expect standing(fay) == "in_progress at safeguarding"
    south.set_steps(survivor, ["safeguarding"])
    pass(fay, ["safeguarding"])
    expect standing(fay) == "hired"
  })
}

// ## Uniting

// Dev failed safeguarding on application 1, and has been hired on 2. Returns Pat, who's on 1's
// panel.
fn enter_dev_twice(south: Office) -> Person {
  job = south.advertise(["exam", "safeguarding"])
  (pat, quinn) = (new_panel_member("pat"), new_panel_member("quinn"))
  south.assign(south.apply(job, "Dev Lama", "dev@example.org"), pat)
  pass(1, ["exam"])
  expect record(admin(), 1, "safeguarding", "failed").status() == 201
  south.assign(south.apply(job, "Dev K. Lama", "+9779800000001"), quinn)
  pass(2, ["exam", "safeguarding"])
  expect south.settle(south.offer(2), "accepted").status() == 200
  pat
}

test "a united application has all that both had, so a failed check stops its hire" {
  with_two_offices((_, south) => {
    pat = enter_dev_twice(south)
    expect try_unite(2, 1, by: south.client).status() == 403
    kept = try_unite(2, 1)
    expect kept.status() == 200 and kept.body == admin().get("/applications/2").body
    expect kept.text_at("name") == "Dev K. Lama" and kept.text_at("contact") == "+9779800000001"
    expect kept.int_at("assessments.size") == 4 and kept.text_at("offers.0.status") == "accepted"
    expect kept.json_at("panel") == json.encode([pat.id, pat.id + 1])
    expect kept.json_at("aliases") == `[{"name":"Dev Lama","contact":"dev@example.org"}]`
    expect admin().get("/applications").int_at("items.size") == 1

    expect standing(2) == "failed at safeguarding"
    void_result(2, 2)
    expect standing(2) == "hired"
  })
}

test "uniting takes two applications to one open vacancy, with at most one offer" {
  with_two_offices((north, south) => {
    job = south.advertise(["exam"], openings: 2)
    made = ["amina", "bilal"].map(name => south.offer(south.ready(job, name, ["exam"])))
    _ = north.apply(north.advertise(["exam"]), "chen")
    before = admin().get("/applications").body
    expect try_unite(1, 1).status() == 400
    expect try_unite(1, 99).status() == 404 and try_unite(99, 1).status() == 404
    expect is_conflict(try_unite(1, 3), "different_vacancies")
    expect is_conflict(try_unite(1, 2), "two_offers")
    expect admin().get("/applications").body == before

    status: Str = each("declined", "accepted")
    for path in made { _ = south.settle(path, status) }
    south.cancel(job)
    expect is_conflict(try_unite(1, 2), "vacancy_removed")
    expect is_conflict(try_unite(1, 3), "different_vacancies")
  })
}

test "a father isn't matched by his son's alias, since that name goes with another contact" {
  with_two_offices((north, south) => {
    (source, survivor) = (north.advertise(["safeguarding"]), south.advertise(["safeguarding"]))
    pass(north.apply(source, "Ali Hassan", "+252615550100"), ["safeguarding"])
    expect try_unite(1, north.apply(source, "Hassan Ali", "ali@example.org")).status() == 200
    father = south.apply(survivor, "Hassan Ali", "+252615550100")
    refused = try_merge(source, survivor)
    expect is_conflict(refused, "names_differ")
    expect refused.json_at("clashes") == `[{"code":"names_differ","application_ids":[1,3]}]`

    _ = try_correct(father, Given { name: "Hassan Ali", contact: "+252615550101" })
    expect try_merge(source, survivor).json_at("united") == "[]"
    expect standing(father) == "in_progress at safeguarding"
  })
}

test "a removed id and its contact lead to the application that it became" {
  with_two_offices((north, south) => {
    pat = enter_dev_twice(south)
    expect try_unite(2, 1).status() == 200
    void_result(2, 2)
    expect pat.client.get("/applications/1").int_at("id") == 2
    hidden = north.client.get("/applications/1")
    expect hidden.status() == 404 and hidden.body == north.client.get("/applications/99").body
    expect south.apply(1, "Lama, Dev", "dev@example.org") == 2
    expect is_conflict(south.try_apply(1, "Dev K. Lama", "dev@example.org"), "names_differ")

    survivor = north.advertise(["exam"])
    kept = north.apply(survivor, "Dev Lama", "dev@example.org")
    contests = admin().get("/competition")
    expect contests.int_at("items.size") == 1
    expect contests.text_at("items.0.contact") == "dev@example.org"
    expect [0, 1].map(at => contests.int_at("items.0.applications.{at}.id")) == [2, kept]

    expect try_merge(1, survivor).int_at("united.0.kept_id") == kept
    expect standing(kept) == "hired"
    expect aliases_of(kept) == [Given { name: "Dev K. Lama", contact: "+9779800000001" }]
    for path in ["/applications/1", "/applications/2"] {
      expect admin().get(path).body == admin().get("/applications/{kept}").body
      expect south.client.get(path).status() == 404
    }
  })
}

test "a write to a removed id gets 404" {
  with_two_offices((north, south) => {
    pat = enter_dev_twice(south)
    united = try_unite(2, 1).body
    writes: List<(Text, Text, Text)> = [
      ("POST", "withdraw", ""),
      ("PUT", "candidate", json.encode(candidate("dev"))),
      ("POST", "unite", `{"duplicate_id":2}`),
      ("POST", "assessments", `{"step":"exam","outcome":"passed"}`),
      ("POST", "assessments/2/void", ""),
      ("POST", "offers", ""),
      ("PATCH", "offers/1", `{"status":"declined"}`),
      ("PUT", "panel/{pat.id}", ""),
      ("DELETE", "panel/{pat.id}", ""),
    ]
    for (method, path, body) in writes {
      expect admin().call(method, "/applications/1/{path}", body).status() == 404
    }

    expect try_unite(2, 1).status() == 404
    expect try_merge(north.advertise(["exam"]), 1, same_people: [[1, 2]]).status() == 400
    expect admin().get("/applications/2").body == united
  })
}

test "a check's late failure isn't credited as the step that its pass was" {
  with_two_offices((north, south) => {
    (source, survivor) = (north.advertise(["medical"]), south.advertise(["exam"]))
    amina = north.ready(source, "amina")
    expect try_merge(source, survivor, equivalent: [("medical", "exam")]).status() == 200
    expect standing(amina) == "ready"
    expect record(admin(), amina, "medical", "failed").status() == 201
    expect standing(amina) == "failed at medical"
    shown = admin().get("/applications/{amina}")
    expect shown.json_at("assessments.0.credited_as") == `["exam"]`
    expect shown.json_at("assessments.1.credited_as") == "[]"
  })
}

test "two offers in one vacancy are listed as a clash by a merge, but not by uniting" {
  with_two_offices((north, south) => {
    (source, survivor) = (north.advertise(["medical"], openings: 2), south.advertise(["medical"]))
    (dev, lama) = (north.ready(source, "dev"), north.ready(source, "lama"))
    for id in [dev, lama] { _ = north.offer(id) }
    not_united = try_unite(dev, lama)
    expect is_conflict(not_united, "two_offers") and not not_united.contains("clashes")

    refused = try_merge(source, survivor, openings: 2, same_people: [[lama, dev]])
    expect is_conflict(refused, "two_offers") and refused.int_at("clashes.size") == 1
    expect refused.json_at("clashes.0.application_ids") == json.encode([dev, lama])
  })
}

test "a merge that's refused for a clash can be sent again under the same key" {
  with_two_offices((north, south) => {
    (source, survivor) = (north.advertise(["exam"]), south.advertise(["exam"]))
    _ = north.apply(source, "Amina Rai", "rai@example.org")
    bilal = south.apply(survivor, "Bilal Rai", "rai@example.org")
    retrying = admin().with_header("idempotency-key", "k")
    first = try_merge(source, survivor, by: retrying)
    second = try_merge(source, survivor, by: retrying)
    expect is_conflict(first, "names_differ") and is_conflict(second, "names_differ")
    expect first.int_at("clashes.size") == 1 and second.body == first.body

    _ = try_correct(bilal, Given { name: "Bilal Rai", contact: "bilal@example.org" })
    merged = try_merge(source, survivor, by: retrying)
    expect merged.status() == 200 and merged.json_at("united") == "[]"
  })
}

test "of two opposite merges, one is made" {
  with_two_offices((north, south) => {
    (one, other) = (north.advertise(["medical"]), south.advertise(["medical"]))
    expect race(() => try_merge(one, other), () => try_merge(other, one)) == [200, 409]
  })
}

test "of two opposite unions, one is made" {
  with_two_offices((north, _) => {
    job = north.advertise(["medical"])
    (dev, lama) = (north.ready(job, "dev"), north.apply(job, "lama"))
    expect race(() => try_unite(dev, lama), () => try_unite(lama, dev)) == [200, 404]
    left = admin().get("/applications")
    expect left.int_at("items.size") == 1 and left.text_at("items.0.standing.status") == "ready"
  })
}
