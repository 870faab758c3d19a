import json
import keys
import server/scenarios
import ./scene {
  Given, Office, Person, admin, aliases_of, candidate, is_conflict, new_panel_member, pass, race,
  record, result_of, standing, test_keys, try_correct, try_merge, try_unite, try_void, unknown_id,
  void_result, with_two_offices,
}

with scenarios
with Keys, keys.KeyChecks = test_keys()

// Dev has two applications to one vacancy. Pat is on the first one's panel, and Quinn the second's.
data Dev { job: Int, failed: Int, hired: Int, pat: Person, quinn: Person }

// He failed safeguarding on the first, and has been hired on the second.
fn Dev.new(office: Office) -> Dev {
  job = office.advertise(["exam", "safeguarding"])
  (pat, quinn) = (new_panel_member("pat"), new_panel_member("quinn"))
  failed = office.apply(job, "Dev Lama", "dev@example.org")
  office.assign(failed, pat)
  pass(failed, ["exam"])
  expect record(admin(), failed, "safeguarding", "failed").status() == 201

  hired = office.apply(job, "Dev K. Lama", "+9779800000001")
  office.assign(hired, quinn)
  pass(hired, ["exam", "safeguarding"])
  expect office.settle(office.offer(hired), "accepted").status() == 200
  Dev { job, failed, hired, pat, quinn }
}

test "a united application has all that both had, so a failed check stops its hire" {
  with_two_offices((_, south) => {
    dev = Dev(south)
    failure = result_of(dev.failed, "safeguarding", "failed")
    expect try_unite(dev.hired, dev.failed, by: south.client).status() == 403
    kept = try_unite(dev.hired, dev.failed)
    expect kept.status() == 200 and kept.body == admin().get("/applications/{dev.hired}").body
    expect kept.text_at("name") == "Dev K. Lama" and kept.text_at("contact") == "+9779800000001"
    expect kept.int_at("assessments.size") == 4 and kept.text_at("offers.0.status") == "accepted"
    expect kept.json_at("panel") == json.encode([dev.pat.id, dev.quinn.id])
    expect kept.json_at("aliases") == `[{"name":"Dev Lama","contact":"dev@example.org"}]`
    expect admin().get("/applications").int_at("items.size") == 1

    expect standing(dev.hired) == "failed at safeguarding"
    void_result(dev.hired, failure)
    expect standing(dev.hired) == "hired"
  })
}

test "uniting takes two applications to one open vacancy, with at most one offer" {
  with_two_offices((north, south) => {
    job = south.advertise(["exam"], openings: 2)
    (amina, bilal) = (south.ready(job, "amina", ["exam"]), south.ready(job, "bilal", ["exam"]))
    made = [amina, bilal].map(id => south.offer(id))
    elsewhere = north.apply(north.advertise(["exam"]), "chen")
    before = admin().get("/applications").body
    expect try_unite(amina, amina).status() == 400
    expect try_unite(amina, unknown_id).status() == 404
    expect try_unite(unknown_id, amina).status() == 404
    expect is_conflict(try_unite(amina, elsewhere), "different_vacancies")
    expect is_conflict(try_unite(amina, bilal), "two_offers")
    expect admin().get("/applications").body == before

    status: Str = each("declined", "accepted")
    for path in made { _ = south.settle(path, status) }
    south.cancel(job)
    expect is_conflict(try_unite(amina, bilal), "vacancy_removed")
    expect is_conflict(try_unite(amina, elsewhere), "different_vacancies")
  })
}

test "of two opposite unions, one is made" {
  with_two_offices((north, _) => {
    job = north.advertise(["medical"])
    (dev, lama) = (north.ready(job, "dev"), north.apply(job, "lama"))
    expect race(() => try_unite(dev, lama), () => try_unite(lama, dev)) == [200, 404]
    left = admin().get("/applications")
    expect left.int_at("items.size") == 1 and left.text_at("items.0.standing.status") == "ready"
  })
}

// ## Removed ids

test "a removed id and its contact lead to the application that it became" {
  with_two_offices((north, south) => {
    dev = Dev(south)
    expect try_unite(dev.hired, dev.failed).status() == 200
    void_result(dev.hired, result_of(dev.hired, "safeguarding", "failed"))
    expect dev.pat.client.get("/applications/{dev.failed}").int_at("id") == dev.hired
    hidden = north.client.get("/applications/{dev.failed}")
    expect hidden.status() == 404
    expect hidden.body == north.client.get("/applications/{unknown_id}").body
    expect south.apply(dev.job, "Lama, Dev", "dev@example.org") == dev.hired
    expect is_conflict(south.try_apply(dev.job, "Dev K. Lama", "dev@example.org"), "names_differ")

    survivor = north.advertise(["exam"])
    kept = north.apply(survivor, "Dev Lama", "dev@example.org")
    contests = admin().get("/competition")
    expect contests.int_at("items.size") == 1
    expect contests.text_at("items.0.contact") == "dev@example.org"
    expect [0, 1].map(at => contests.int_at("items.0.applications.{at}.id")) == [dev.hired, kept]

    expect try_merge(dev.job, survivor).int_at("united.0.kept_id") == kept
    expect standing(kept) == "hired"
    expect aliases_of(kept) == [Given { name: "Dev K. Lama", contact: "+9779800000001" }]
    for removed in [dev.failed, dev.hired] {
      expect admin().get("/applications/{removed}").body == admin().get("/applications/{kept}").body
      expect south.client.get("/applications/{removed}").status() == 404
    }
  })
}

test "a write to a removed id gets 404" {
  with_two_offices((north, south) => {
    dev = Dev(south)
    (removed, failure) = (dev.failed, result_of(dev.failed, "safeguarding", "failed"))
    united = try_unite(dev.hired, removed)
    (path, by_admin) = ("/applications/{removed}", south.by(admin()))
    replies = [
      by_admin.try_withdraw(removed),
      try_correct(removed, candidate("dev")),
      try_unite(removed, dev.hired),
      record(admin(), removed, "exam"),
      try_void(removed, failure),
      by_admin.try_offer(removed),
      by_admin.settle("{path}/offers/{united.int_at("offers.0.id")}", "declined"),
      admin().put("{path}/panel/{dev.pat.id}", ""),
      admin().delete("{path}/panel/{dev.pat.id}"),
      try_unite(dev.hired, removed),
    ]
    for reply in replies { expect reply.status() == 404 }

    source = north.advertise(["exam"])
    expect try_merge(source, dev.job, same_people: [[removed, dev.hired]]).status() == 400
    expect admin().get("/applications/{dev.hired}").body == united.body
  })
}
