import keys
import server/scenarios
import ./scene {
  Given, admin, dev_by_email, dev_by_phone, family_phone, new_panel_member, record, test_keys,
  try_correct, try_merge, unknown_id, with_two_offices,
}

with scenarios
with Keys, keys.KeyChecks = test_keys()

test "only a coordinator sees who is competing for whom, and a merge ends the competition" {
  with_two_offices((north, south) => {
    (first, second) = (north.advertise(["medical"]), south.advertise(["exam"]))
    _ = north.offer(north.ready(first, "amina"))
    _ = south.apply(second, "AMINA")
    _ = south.apply(second, "bilal")

    shown = admin().get("/competition")
    expect shown.int_at("items.size") == 1
    expect shown.text_at("items.0.contact") == "amina@example.org"
    expect shown.int_at("items.0.applications.0.office_id") == north.id
    expect shown.text_at("items.0.applications.0.offer") == "outstanding"
    expect shown.int_at("items.0.applications.1.office_id") == south.id
    expect shown.text_at("items.0.applications.1.standing.next_step") == "exam"
    expect north.client.get("/competition").status() == 403
    expect new_panel_member("pat").client.get("/competition").status() == 403

    _ = try_merge(first, second)
    expect admin().get("/competition").int_at("items.size") == 0
  })
}

test "withdrawing or cancelling ends a competition, except for someone who was hired" {
  with_two_offices((north, south) => {
    (first, second) = (north.advertise(["medical"]), south.advertise(["exam"]))
    for name in ["amina", "bilal", "chen"] { _ = south.apply(second, name) }
    _ = north.settle(north.offer(north.ready(first, "amina")), "accepted")
    north.withdraw(north.apply(first, "bilal"))
    _ = north.apply(first, "chen")

    next = admin().get("/competition?limit=1").text_at("next")
    expect admin().get("/competition?after={next}").text_at("items.0.contact") == "chen@example.org"
    expect admin().get("/competition?vacancy_id={first}").int_at("items.size") == 2
    expect admin().get("/competition?vacancy_id={unknown_id}").int_at("items.size") == 0

    north.cancel(first)
    left = admin().get("/competition")
    expect left.int_at("items.size") == 1 and left.contains("amina")
  })
}

test "an alias competes like an application's own pair, under the name that goes with it" {
  with_two_offices((north, south) => {
    (first, second) = (north.advertise(["exam"]), south.advertise(["exam"]))
    (dev, rival) = (north.apply(first, "dev"), south.apply(second, "lama"))
    longer = Given { name: "Dev K. Lama", contact: "dev@example.org" }
    by_phone = dev_by_phone
    _ = try_correct(dev, longer, [by_phone, Given { ..by_phone, name: "D. Lama" }])
    expect admin().get("/competition").int_at("items.size") == 0

    _ = try_correct(rival, dev_by_email, [by_phone])
    shown = admin().get("/competition?vacancy_id={second}")
    expect shown.int_at("items.size") == 2 and shown.int_at("items.0.applications.size") == 2
    expect shown.text_at("items.0.contact") == by_phone.contact
    expect shown.text_at("items.0.applications.0.name") == "Dev Lama"
    expect shown.text_at("items.1.applications.0.name") == "Dev K. Lama"

    if each(true, false) { north.withdraw(dev) } else { north.cancel(first) }
    expect admin().get("/competition").int_at("items.size") == 0
  })
}

test "relatives who share a phone are listed by vacancy, even if one has failed" {
  with_two_offices((north, south) => {
    (nurse, midwife) = (north.advertise(["medical"]), south.advertise(["exam"]))
    expect south.client.patch("/vacancies/{midwife}", `{"title":"Midwife"}`).status() == 200
    expect south.try_apply(midwife, "Bilal Rai", family_phone).status() == 200
    amina = north.apply(nurse, "Amina Rai", family_phone)
    expect record(north.client, amina, "medical", "failed").status() == 201

    shown = admin().get("/competition")
    expect shown.int_at("items.size") == 1 and shown.int_at("items.0.applications.size") == 2
    rivals = [("Amina Rai", "Nurse", "failed"), ("Bilal Rai", "Midwife", "in_progress")]
    for at, (name, title, status) in rivals {
      expect shown.text_at("items.0.applications.{at}.name") == name
      expect shown.text_at("items.0.applications.{at}.title") == title
      expect shown.text_at("items.0.applications.{at}.standing.status") == status
    }
  })
}
