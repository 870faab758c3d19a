// Which names are accepted, and which count as one. rules/pair.tests tries every character.
import json
import keys
import server/scenarios
import ./scene {
  Given, admin, candidate, dev_by_email, dev_by_phone, family_phone, is_conflict, merge_request,
  pass, respellings, standing, test_keys, try_correct, try_merge, with_two_offices,
}

with scenarios
with Keys, keys.KeyChecks = test_keys()

// ## Names that are refused

test "a name has up to 200 characters" {
  with_two_offices((north, _) => {
    job = north.advertise(["exam"])
    expect north.try_apply(job, "é".repeat(201), family_phone).status() == 400
    expect north.try_apply(job, "é".repeat(200), family_phone).status() == 200
  })
}

test "a name of only commas, spaces and invisible marks gets 400, as a blank one does" {
  with_two_offices((north, _) => {
    job = north.advertise(["exam"])
    id = north.apply(job, "Rai,", "rai@example.org")
    before = admin().get("/applications").body
    for name in [" ", ",", " , ,", "\u{200f}", "\u{ad}"] {
      nameless = Given { ..dev_by_phone, name }
      expect north.try_apply(job, name, nameless.contact).status() == 400
      expect try_correct(id, nameless).status() == 400
      expect try_correct(id, dev_by_email, [nameless]).status() == 400
    }

    expect admin().get("/applications").body == before
  })
}

// ## Names that match

test "a name's words have to be in the same order, but one comma puts its last words first" {
  with_two_offices((north, _) => {
    job = north.advertise(["medical"])
    id = north.apply(job, "Amina K. Rai", family_phone)
    for name in ["Rai, Amina K.", "RAI ,amina  k.", "Amina K. Rai,", "Amina, K., Rai"] {
      again = north.try_apply(job, name, family_phone)
      expect again.status() == 200 and again.int_at("id") == id
      expect again.text_at("name") == "Amina K. Rai"
    }

    for name in ["Rai Amina K.", "Rai, K. Amina", "Amina, K. Rai"] {
      expect is_conflict(north.try_apply(job, name, family_phone), "names_differ")
    }
  })
}

test "a name matches with either Turkish i and either apostrophe, and is shown as first typed" {
  with_two_offices((north, _) => {
    job = north.advertise(["exam"])
    (first, second) = respellings[each(0..respellings.size)]
    id = north.apply(job, first, family_phone)
    again = north.try_apply(job, second, family_phone)
    expect again.status() == 200 and again.int_at("id") == id and again.text_at("name") == first
  })
}

test "any other accent, or a space that's left out, makes another name" {
  with_two_offices((north, _) => {
    job = north.advertise(["exam"])
    (first, second) = each(("José Núñez", "Jose Nunez"), ("Ami na Rai", "Amina Rai"))
    expect north.try_apply(job, first, family_phone).status() == 200
    expect is_conflict(north.try_apply(job, second, family_phone), "names_differ")
  })
}

test "a no-break space in a name doesn't stop a merge" {
  with_two_offices((north, _) => {
    jobs = ["Amina Rai", "Amina\u{a0}Rai"].map(name => {
      job = north.advertise(["medical"])
      expect north.try_apply(job, name, "amina@example.org").status() == 200
      job
    })

    report = try_merge(jobs[0], jobs[1])
    expect report.status() == 200 and report.int_at("united.size") == 1
  })
}

test "a merge matches a name with either Turkish i and either apostrophe" {
  with_two_offices((north, south) => {
    (source, survivor) = (north.advertise(["exam"]), south.advertise(["exam"]))
    var lookalikes = List<List<Int>>()
    for at, (first, second) in respellings {
      _ = north.apply(source, first, "{at}@example.org")
      kept = south.apply(survivor, second, "{at}@example.org")
      lookalikes.push([kept, north.apply(source, first, "{at}@example.net")])
    }

    report = try_merge(source, survivor)
    expect report.status() == 200 and report.int_at("united.size") == respellings.size
    expect report.json_at("lookalikes") == json.encode(lookalikes)
  })
}

// ## Relatives who share a contact

test "someone who shares a candidate's phone isn't given their application" {
  with_two_offices((north, _) => {
    job = north.advertise(["medical"])
    id = north.apply(job, "Amina Rai", "+9771555012")
    expect north.apply(job, "RAI, Amina", "+977 1555 012") == id

    north.withdraw(id)
    expect is_conflict(north.try_apply(job, "Bilal Rai", "+9771555012"), "names_differ")
    expect standing(id) == "withdrawn at medical"
  })
}

test "nobody inherits the checks of someone who shares their contact" {
  with_two_offices((north, south) => {
    (source, survivor) = (north.advertise(["medical"]), south.advertise(["medical"]))
    amina = north.ready(source, "amina")
    bilal = south.apply(survivor, "bilal", "amina@example.org")
    expect is_conflict(try_merge(source, survivor), "names_differ")

    _ = try_correct(bilal, candidate("bilal"))
    expect try_merge(source, survivor).status() == 200
    expect standing(amina) == "ready" and standing(bilal) == "in_progress at medical"
  })
}

test "a father doesn't inherit the check of a son whose name has the same words" {
  with_two_offices((north, south) => {
    (source, survivor) = (north.advertise(["safeguarding"]), south.advertise(["safeguarding"]))
    ali = north.apply(source, "Ali Hassan", family_phone)
    pass(ali, ["safeguarding"])
    expect is_conflict(north.try_apply(source, "Hassan Ali", family_phone), "names_differ")
    hassan = south.apply(survivor, "Hassan Ali", family_phone)

    lists = ["/vacancies", "/applications"]
    before = lists.map(path => admin().get(path).body)
    body = merge_request(source, survivor, 1, [])
    for path in ["/merges/preview", "/merges"] {
      expect is_conflict(admin().post(path, body), "names_differ")
    }

    expect lists.map(path => admin().get(path).body) == before

    corrected = Given { name: "Hassan Ali", contact: "+252615550101" }
    expect try_correct(hassan, corrected).status() == 200
    expect try_merge(source, survivor).int_at("united.size") == 0
    expect standing(ali) == "ready" and standing(hassan) == "in_progress at safeguarding"
  })
}
