// Correcting a candidate, and the aliases that they are known by.
import json
import keys
import server/scenarios
import ./scene {
  Given, admin, aliases_of, candidate, dev_by_email, dev_by_phone, is_conflict, send_sql, standing,
  test_keys, try_correct, try_merge, with_two_offices,
}

with scenarios
with Keys, keys.KeyChecks = test_keys()

test "a coordinator corrects a contact, but not into a second application" {
  with_two_offices((north, _) => {
    job = north.advertise(["interview"])
    _ = north.apply(job, "bilal")
    id = north.apply(job, "amnia")
    expect try_correct(id, candidate("amina"), by: north.client).status() == 403
    expect try_correct(id, candidate("amina")).text_at("contact") == "amina@example.org"
    expect is_conflict(try_correct(id, candidate("bilal")), "already_applied")
  })
}

test "what was saved under the earlier rules can be read, merged and corrected" {
  with_two_offices((north, _) => {
    (source, survivor) = (north.advertise(["exam"]), north.advertise(["exam"]))
    id = north.apply(source, "amina")
    aliases = [
      Given { name: "\u{200f}", contact: "anna@weiss.de" },
      Given { name: "Ayşe Yılmaz", contact: "a@νίκοσ.gr" },
      Given { name: "YILMAZ, Ayşe", contact: "a@νίκοσ.gr" },
    ]
    send_sql("update application set name = ','")
    for at, alias in aliases {
      send_sql("insert into alias values ({id}, {at}, {source}, {alias.name}, {alias.contact})")
    }

    expect admin().get("/applications/{id}").text_at("name") == "," and aliases_of(id) == aliases
    if each(true, false) {
      expect try_merge(source, survivor).int_at("placements.0.application_id") == id
      expect admin().get("/applications/{id}").text_at("name") == ","
    }

    corrected = try_correct(id, Given { name: "Amina Rai", contact: "amina@example.org" })
    expect corrected.text_at("name") == "Amina Rai" and aliases_of(id) == aliases[..2]
  })
}

// ## Aliases

test "a correction keeps or replaces the aliases, and can't take another application's contact" {
  with_two_offices((north, _) => {
    job = north.advertise(["exam"])
    dev = north.apply(job, "Dev Lama", "dev@example.org")
    expect try_correct(dev, dev_by_email, [dev_by_phone]).status() == 200
    eli = north.apply(job, "Eli Noor", "eli@example.org")
    eli_by_email = Given { name: "Eli Noor", contact: "eli@example.org" }
    eli_by_phone = Given { ..dev_by_phone, name: "Eli Noor" }
    expect is_conflict(try_correct(eli, eli_by_phone), "already_applied")
    for alias in [eli_by_phone, dev_by_email] {
      expect is_conflict(try_correct(eli, eli_by_email, [alias]), "already_applied")
    }

    renamed = Given { ..dev_by_email, name: "Dev K. Lama" }
    expect try_correct(dev, renamed).json_at("aliases") == json.encode([dev_by_phone])
    expect try_correct(dev, renamed, []).json_at("aliases") == "[]"
    expect try_correct(eli, eli_by_phone).status() == 200
  })
}

test "aliases don't repeat each other or the application's own pair, however they're typed" {
  with_two_offices((north, _) => {
    dev = north.apply(north.advertise(["exam"]), "Dev Lama", "dev@example.org")
    longer = Given { ..dev_by_email, name: "Dev K. Lama" }
    _ = try_correct(dev, dev_by_email, [
      dev_by_phone,
      Given { name: "LAMA, Dev", contact: "Dev@Example.org" },
      longer,
      Given { name: "dev  lama", contact: "+977 980 000 0001" },
    ])
    expect aliases_of(dev) == [dev_by_phone, longer]
    _ = try_correct(dev, dev_by_phone)
    expect aliases_of(dev) == [longer]
  })
}

test "someone can apply again by an alias, whose name only counts with its contact" {
  with_two_offices((north, _) => {
    job = north.advertise(["exam"])
    dev = north.apply(job, "dev")
    _ = try_correct(dev, Given { ..dev_by_email, name: "Dev K. Lama" }, [dev_by_phone])
    north.withdraw(dev)
    expect is_conflict(north.try_apply(job, "Dev K. Lama", "+9779800000001"), "names_differ")
    expect is_conflict(north.try_apply(job, "Dev Lama", "dev@example.org"), "names_differ")
    expect standing(dev) == "withdrawn at exam"
    expect north.apply(job, "Lama, Dev", "+9779800000001") == dev
    expect standing(dev) == "in_progress at exam"
    expect north.apply(north.advertise(["exam"]), "Eli Noor", "+9779800000001") != dev
  })
}
