// What's hidden from someone mustn't show in any reply to them, even as a count or a refusal. Each
// test runs in two worlds that differ in a secret, and compares all that the outsiders are sent.
import keys
import server/scenarios { Call, Reply, TestClient }
import server/two_worlds { Worlds }
import ./scene {
  admin, candidate, new_panel_member, record, send_sql, staffed_office, test_keys, try_correct,
  try_merge, with_catalog,
}

with scenarios
with Keys, keys.KeyChecks = test_keys()

// Ids come from counters, so a gap shows that some row was added, though not whose (README.md).
// This moves the counters to the same place in both worlds, and hides no other difference.
fn hide(edit worlds: Worlds, outsiders: [TestClient], make_secret: fn() -> Reply) -> Reply {
  made = worlds.secretly(owner: admin(), outsiders, make_secret)
  send_sql("""
    select setval(name || '_id_seq', 100)
    from unnest(array['vacancy', 'application', 'assessment', 'offer']) name
    """)
  made
}

// A correction that got as far as `already_applied` would show who else has a contact.
fn probe_by_correcting(outsiders: [TestClient], id: Int) {
  (own, alias) = (candidate("amina"), candidate("chen"))
  for client in outsiders {
    expect try_correct(id, own, [alias], by: client).status() == 403
  }
}

test "a panel member's replies don't depend on candidates who aren't assigned to them" {
  set_time_limit(15m)
  two_worlds.run(with_catalog, worlds => {
    (north, pat, quinn) =
      (staffed_office("North"), new_panel_member("pat"), new_panel_member("quinn"))
    job = north.advertise(["medical", "exam"])
    amina = north.apply(job, "amina")
    north.assign(amina, pat)

    bilal = hide(edit worlds, [pat.client], () => {
      // Chen takes the only opening, and Pat used to be on Bilal's panel.
      _ = north.offer(north.ready(job, "chen", ["medical", "exam"]))
      id = north.ready(job, "bilal")
      for member in [pat, quinn] { north.assign(id, member) }
      expect north.client.delete("/applications/{id}/panel/{pat.id}").status() == 204
      north.client.get("/applications/{id}")
    }).int_at("id")

    for step in ["medical", "exam"] { expect record(pat.client, bilal, step).status() == 404 }
    expect record(pat.client, amina, "medical").status() == 201
    worlds.also_get(["/applications?limit=1", "/applications?vacancy_id={job}&limit=1"])
  })
}

test "an office can't tell that its candidates also applied to another" {
  set_time_limit(15m)
  two_worlds.run(with_catalog, worlds => {
    (north, south, pat) =
      (staffed_office("North"), staffed_office("South"), new_panel_member("pat"))
    (job, rival) =
      (north.advertise(["medical"], openings: 3), south.advertise(["medical"], openings: 2))
    amina = north.apply(job, "amina")
    north.assign(amina, pat)

    // The South hires Amina, fails Bilal, makes Chen an offer, and has Dawa's contact for a
    // relative.
    _ = hide(edit worlds, [north.client, pat.client], () => {
      expect south.settle(south.offer(south.ready(rival, "amina")), "accepted").status() == 200
      expect record(south.client, south.apply(rival, "bilal"), "medical", "failed").status() == 201
      _ = south.offer(south.ready(rival, "chen"))
      south.try_apply(rival, "pema", "dawa@example.org")
    })

    probe_by_correcting([north.client, pat.client], amina)
    for name in ["amina", "bilal", "chen", "dawa"] {
      id = north.apply(job, name)
      north.assign(id, pat)
      expect north.try_offer(id).status() == 409
      expect record(pat.client, id, "medical").status() == 201
      made = north.offer(id)
      expect north.try_withdraw(id).status() == 409
      expect north.try_cancel(job).status() == 409
      for status in ["accepted", "declined"] { expect north.settle(made, status).status() == 200 }
    }

    worlds.also_get([
      "/applications?limit=1",
      "/applications?limit=4",
      "/applications?vacancy_id={rival}",
    ])
  })
}

test "an office can't tell which of its candidates the survivor of a merge also had" {
  set_time_limit(15m)
  two_worlds.run(with_catalog, worlds => {
    (north, south) = (staffed_office("North"), staffed_office("South"))
    (source, survivor) = (north.advertise(["medical"]), south.advertise(["medical"]))
    amina = north.ready(source, "amina")
    _ = hide(edit worlds, [north.client], () => south.try_apply(survivor, "amina"))

    // In one world her application is united and deleted, and in the other it only moves.
    expect try_merge(source, survivor).status() == 200
    expect north.client.get("/applications/{amina}").status() == 404
    probe_by_correcting([north.client], amina)
    expect north.try_offer(amina).status() == 404
    expect north.try_apply(source, "amina").status() == 409
  })
}

// Writes that were each sent under an idempotency key of their own.
data Sent { calls: List<Call> = [] }

fn Sent.send(edit self, client: TestClient, method: Str, path: Str, body: Str = "") -> Reply {
  call = client.with_header("idempotency-key", "key-{@calls.size}").new_request(method, path, body)
  reply = call.send()
  expect reply.status() is 200 | 201 | 204
  @calls.push(call)
  reply
}

test "repeating a write doesn't tell anyone whether its application has since been united" {
  set_time_limit(15m)
  two_worlds.run(with_catalog, worlds => {
    (north, south, pat) =
      (staffed_office("North"), staffed_office("South"), new_panel_member("pat"))
    (source, survivor) = (north.advertise(["medical"]), south.advertise(["medical"]))
    (job, result) = ("/vacancies/{source}", `{"step":"medical","outcome":"passed"}`)
    var sent = Sent {}
    applied = sent.send(north.client, "POST", "{job}/applications", json.encode(candidate("amina")))
    path = "/applications/{applied.int_at("id")}"
    _ = sent.send(north.client, "PUT", "{path}/panel/{pat.id}")
    _ = sent.send(pat.client, "POST", "{path}/assessments", result)
    _ = sent.send(north.client, "DELETE", "{path}/panel/{pat.id}")
    made = sent.send(north.client, "POST", "{path}/offers").int_at("id")
    _ = sent.send(north.client, "PATCH", "{path}/offers/{made}", `{"status":"declined"}`)
    _ = sent.send(north.client, "POST", "{path}/withdraw")
    _ = sent.send(north.client, "PATCH", job, `{"openings":2}`)

    _ = hide(edit worlds, [north.client, pat.client], () => south.try_apply(survivor, "amina"))
    expect try_merge(source, survivor).status() == 200
    for call in sent.calls { _ = call.send() }
    probe_by_correcting([north.client, pat.client], applied.int_at("id"))
  })
}
