import keys
import server/scenarios
import ./scene {
  Given, admin, aliases_of, candidate, dev_by_email, dev_by_phone, family_phone, is_conflict,
  race_all, record, respellings, send_sql, standing, test_keys, try_correct, try_merge,
  with_two_offices,
}

with scenarios
with Keys, keys.KeyChecks = test_keys()

test "applying again gives the same application, even after withdrawing" {
  with_two_offices((north, _) => {
    job = north.advertise(["interview"])
    id = north.apply(job, "amina")
    expect north.apply(job, "AMINA") == id
    expect north.try_withdraw(id).json_at("is_withdrawn") == "true"
    expect north.apply(job, "amina") == id
    expect north.client.get("/applications/{id}").json_at("is_withdrawn") == "false"
    expect north.apply(north.advertise(["interview"]), "amina") != id
    expect north.client.get("/applications?vacancy_id={job}").int_at("items.size") == 1
  })
}

test "applications that arrive together become one" {
  with_two_offices((north, _) => {
    job = north.advertise(["interview"])
    replies = race_all(4, _ => north.try_apply(job, "amina"))
    expect Set.of(replies.map(reply => reply.int_at("id"))).size == 1
  })
}

test "a recruiter reaches only their own office's candidates" {
  with_two_offices((north, south) => {
    job = north.advertise(["interview"])
    id = north.apply(job, "amina")
    expect south.client.get("/applications").int_at("items.size") == 0
    expect south.client.get("/applications/{id}").status() == 404
    expect south.try_withdraw(id).status() == 404
    expect south.try_apply(job, "bilal").status() == 404
  })
}

test "a cancelled vacancy takes no applications" {
  with_two_offices((north, _) => {
    job = north.advertise(["interview"])
    north.cancel(job)
    expect is_conflict(north.try_apply(job, "amina"), "vacancy_removed")
  })
}

test "a coordinator corrects a contact, but not into a second application" {
  with_two_offices((north, _) => {
    job = north.advertise(["interview"])
    _ = north.apply(job, "bilal")
    id = north.apply(job, "amnia")
    expect try_correct(id, candidate("amina"), by: north.client).status() == 403
    expect try_correct(id, candidate("amina")).text_at("contact") == "amina@example.org"
    expect is_conflict(try_correct(id, candidate("bilal")), "already_applied")
  })
}

test "someone who shares a candidate's phone isn't given their application" {
  with_two_offices((north, _) => {
    job = north.advertise(["medical"])
    id = north.apply(job, "Amina Rai", "+9771555012")
    expect north.apply(job, "RAI, Amina", "+977 1555 012") == id

    north.withdraw(id)
    expect is_conflict(north.try_apply(job, "Bilal Rai", "+9771555012"), "names_differ")
    expect standing(id) == "withdrawn at medical"
  })
}

test "an address that's pasted with its punctuation doesn't give a second application" {
  with_two_offices((north, _) => {
    job = north.advertise(["medical"])
    _ = record(admin(), north.apply(job, "amina"), "medical", "failed")
    for pasted in ["<amina@example.org>", "mailto:amina@example.org", "amina@example.org;"] {
      expect north.try_apply(job, "amina", pasted).status() == 400
    }
  })
}

test "a stored contact that would now be refused can still be merged and corrected" {
  with_two_offices((north, _) => {
    (source, survivor) = (north.advertise(["medical"]), north.advertise(["medical"]))
    ids = [source, survivor].map(job => north.apply(job, "amina"))
    stored: Str = each("<amina@example.org>", "a@a")
    send_sql("update application set contact = {stored}")
    expect try_merge(source, survivor).int_at("united.size") == 1
    expect try_correct(ids[1], candidate("amina")).status() == 200
  })
}

test "a name's words have to be in the same order, but one comma puts its last words first" {
  with_two_offices((north, _) => {
    job = north.advertise(["medical"])
    id = north.apply(job, "Amina K. Rai", family_phone)
    for name in ["Rai, Amina K.", "RAI ,amina  k.", "Amina K. Rai,", "Amina, K., Rai"] {
      again = north.try_apply(job, name, family_phone)
      expect again.status() == 200 and again.int_at("id") == id
      expect again.text_at("name") == "Amina K. Rai"
    }

    for name in ["Rai Amina K.", "Rai, K. Amina", "Amina, K. Rai"] {
      expect is_conflict(north.try_apply(job, name, family_phone), "names_differ")
    }
  })
}

test "a correction keeps or replaces the aliases, and can't take another application's contact" {
  with_two_offices((north, _) => {
    job = north.advertise(["exam"])
    dev = north.apply(job, "Dev Lama", "dev@example.org")
    expect try_correct(dev, dev_by_email, [dev_by_phone]).status() == 200
    eli = north.apply(job, "Eli Noor", "eli@example.org")
    eli_by_email = Given { name: "Eli Noor", contact: "eli@example.org" }
    eli_by_phone = Given { ..dev_by_phone, name: "Eli Noor" }
    expect is_conflict(try_correct(eli, eli_by_phone), "already_applied")
    for alias in [eli_by_phone, dev_by_email] {
      expect is_conflict(try_correct(eli, eli_by_email, [alias]), "already_applied")
    }

    renamed = Given { ..dev_by_email, name: "Dev K. Lama" }
    expect try_correct(dev, renamed).json_at("aliases") == json.encode([dev_by_phone])
    expect try_correct(dev, renamed, []).json_at("aliases") == "[]"
    expect try_correct(eli, eli_by_phone).status() == 200
  })
}

test "aliases don't repeat each other or the application's own pair, however they're typed" {
  with_two_offices((north, _) => {
    dev = north.apply(north.advertise(["exam"]), "Dev Lama", "dev@example.org")
    longer = Given { ..dev_by_email, name: "Dev K. Lama" }
    _ = try_correct(dev, dev_by_email, [
      dev_by_phone,
      Given { name: "LAMA, Dev", contact: "Dev@Example.org" },
      longer,
      Given { name: "dev  lama", contact: "+977 980 000 0001" },
    ])
    expect aliases_of(dev) == [dev_by_phone, longer]
    _ = try_correct(dev, dev_by_phone)
    expect aliases_of(dev) == [longer]
  })
}

test "someone can apply again by an alias, whose name only counts with its contact" {
  with_two_offices((north, _) => {
    job = north.advertise(["exam"])
    dev = north.apply(job, "dev")
    _ = try_correct(dev, Given { ..dev_by_email, name: "Dev K. Lama" }, [dev_by_phone])
    north.withdraw(dev)
    expect is_conflict(north.try_apply(job, "Dev K. Lama", "+9779800000001"), "names_differ")
    expect is_conflict(north.try_apply(job, "Dev Lama", "dev@example.org"), "names_differ")
    expect standing(dev) == "withdrawn at exam"
    expect north.apply(job, "Lama, Dev", "+9779800000001") == dev
    expect standing(dev) == "in_progress at exam"
    expect north.apply(north.advertise(["exam"]), "Eli Noor", "+9779800000001") != dev
  })
}

test "an address keeps its small letters, so one with ß isn't the one with ss" {
  with_two_offices((north, _) => {
    job = north.advertise(["exam"])
    anna = north.try_apply(job, "Anna Weiß", "Anna@Weiß.de")
    expect anna.text_at("contact") == "anna@weiß.de"
    expect north.apply(job, "ANNA WEISS", "anna@weiß.de") == anna.int_at("id")
    expect north.apply(job, "Anna Weiß", "anna@weiss.de") != anna.int_at("id")
    for typed in ["straße@b.org", "a@νίκος.gr", "a@faß.de", "a@fass.de"] {
      expect north.try_apply(job, "Anna Weiß", typed).text_at("contact") == typed
    }
  })
}

test "a name matches with either Turkish i and either apostrophe, and is shown as first typed" {
  with_two_offices((north, _) => {
    job = north.advertise(["exam"])
    (first, second) = respellings[each(0..respellings.size)]
    id = north.apply(job, first, family_phone)
    again = north.try_apply(job, second, family_phone)
    expect again.status() == 200 and again.int_at("id") == id and again.text_at("name") == first
  })
}

test "any other accent, or a space that's left out, makes another name" {
  with_two_offices((north, _) => {
    job = north.advertise(["exam"])
    (first, second) = each(("José Núñez", "Jose Nunez"), ("Ami na Rai", "Amina Rai"))
    expect north.try_apply(job, first, family_phone).status() == 200
    expect is_conflict(north.try_apply(job, second, family_phone), "names_differ")
  })
}

test "a name of only commas, spaces and invisible marks gets 400, as a blank one does" {
  with_two_offices((north, _) => {
    job = north.advertise(["exam"])
    id = north.apply(job, "Rai,", "rai@example.org")
    before = admin().get("/applications").body
    for name in [" ", ",", " , ,", "\u{200f}", "\u{ad}"] {
      nameless = Given { ..dev_by_phone, name }
      expect north.try_apply(job, name, nameless.contact).status() == 400
      expect try_correct(id, nameless).status() == 400
      expect try_correct(id, dev_by_email, [nameless]).status() == 400
    }

    expect admin().get("/applications").body == before
  })
}

test "what was saved under the earlier rules can be read, merged and corrected" {
  with_two_offices((north, _) => {
    (source, survivor) = (north.advertise(["exam"]), north.advertise(["exam"]))
    id = north.apply(source, "amina")
    aliases = [
      Given { name: "\u{200f}", contact: "anna@weiss.de" },
      Given { name: "Ayşe Yılmaz", contact: "a@νίκοσ.gr" },
      Given { name: "YILMAZ, Ayşe", contact: "a@νίκοσ.gr" },
    ]
    send_sql("update application set name = ','")
    for at, alias in aliases {
      send_sql("insert into alias values ({id}, {at}, {source}, {alias.name}, {alias.contact})")
    }

    expect admin().get("/applications/{id}").text_at("name") == "," and aliases_of(id) == aliases
    if each(true, false) {
      expect try_merge(source, survivor).int_at("placements.0.application_id") == id
      expect admin().get("/applications/{id}").text_at("name") == ","
    }

    corrected = try_correct(id, Given { name: "Amina Rai", contact: "amina@example.org" })
    expect corrected.text_at("name") == "Amina Rai" and aliases_of(id) == aliases[..2]
  })
}

test "a name has up to 200 characters" {
  with_two_offices((north, _) => {
    job = north.advertise(["exam"])
    expect north.try_apply(job, "é".repeat(201), family_phone).status() == 400
    expect north.try_apply(job, "é".repeat(200), family_phone).status() == 200
  })
}

test "a request has up to 64 KiB" {
  with_two_offices((north, _) => {
    path = "/vacancies/{north.advertise(["exam"])}/applications"
    for (size, status) in [(65_536, 200), (65_537, 413)] {
      expect north.client.post(path, json.encode(candidate("amina")).pad_end(size)).status()
        == status
    }
  })
}
