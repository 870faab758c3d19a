// Whom a merge unites. names.tests says which names match.
import keys
import server/scenarios
import ../scene {
  Given, admin, aliases_of, clashes_json, dev_by_email, dev_by_phone, family_phone, is_conflict,
  pass, result_of, standing, test_keys, try_correct, try_merge, try_unite, united_json, unknown_id,
  void_result, with_two_offices,
}

with scenarios
with Keys, keys.KeyChecks = test_keys()

// ## Lists in same_people

test "each list in same_people needs two different applications to the two vacancies" {
  with_two_offices((north, south) => {
    (source, survivor) = (north.advertise(["exam"]), south.advertise(["exam"], openings: 2))
    (amina, bilal) =
      (south.ready(survivor, "amina", ["exam"]), south.ready(survivor, "bilal", ["exam"]))
    for id in [amina, bilal] { _ = south.offer(id) }
    chen = north.apply(source, "chen")
    elsewhere = north.apply(north.advertise(["exam"]), "dawa")
    before = admin().get("/applications").body
    bad_lists: List<List<Int>> = [
      [],
      [amina],
      [amina, amina],
      [amina, unknown_id],
      [amina, chen, elsewhere],
    ]
    for list in bad_lists {
      // One opening is too few, but the 400 comes first.
      for openings in [1, 2] {
        refused = try_merge(source, survivor, openings, same_people: [[bilal, chen], list])
        expect refused.status() == 400
      }
    }

    expect admin().get("/applications").body == before
    report = try_merge(source, survivor, 2, same_people: [[chen, chen, amina]])
    expect report.int_at("united.size") == 1
  })
}

test "lists that overlap are one person, who keeps the survivor's lowest id or else the source's" {
  with_two_offices((north, south) => {
    (source, survivor) = (north.advertise(["essay"]), south.advertise(["exam", "essay"]))
    (a, b, c) = (north.apply(source, "a"), north.apply(source, "b"), north.apply(source, "c"))
    (d, e) = (south.apply(survivor, "d"), south.apply(survivor, "e"))
    a_again = south.apply(survivor, "a")
    (f, g) = (south.apply(survivor, "f"), south.apply(survivor, "g"))
    pass(b, ["essay"])
    pass(g, ["exam", "essay"])
    void_result(g, result_of(g, "exam"))

    same_people: List<List<Int>> = [[a_again, e], [c, b], [e, d], [g, f]]
    report = try_merge(source, survivor, equivalent: [("essay", "exam")], same_people: same_people)
    expect report.json_at("united") == united_json([(a, d), (c, b), (e, d), (a_again, d), (g, f)])
    expect standing(b) == "ready" and standing(f) == "in_progress at exam"
  })
}

// ## Aliases

test "an alias in the source unites two of the survivor's applications, unless both have offers" {
  has_offers = each(false, true)
  with_two_offices((north, south) => {
    (source, survivor) = (north.advertise(["essay"]), south.advertise(["exam"], openings: 2))
    by_email = south.apply(survivor, dev_by_email.name, dev_by_email.contact)
    by_phone = south.apply(survivor, dev_by_phone.name, dev_by_phone.contact)
    if has_offers {
      for id in [by_email, by_phone] {
        pass(id, ["exam"])
        _ = south.offer(id)
      }
    }

    moved = north.apply(source, "Dev Lama", "+9779800000001")
    expect try_correct(moved, dev_by_phone, [dev_by_email]).status() == 200
    pass(moved, ["essay"])

    reply = try_merge(source, survivor, 2, [("essay", "exam")])
    if has_offers {
      expect is_conflict(reply, "two_offers")
      expect reply.json_at("clashes") == clashes_json([("two_offers", [by_email, by_phone])])
    } else {
      expect reply.json_at("united") == united_json([(by_phone, by_email), (moved, by_email)])
      expect standing(by_email) == "ready" and aliases_of(by_email) == [dev_by_phone]
    }
  })
}

test "an application that only moves takes its aliases along" {
  with_two_offices((north, south) => {
    (source, survivor) = (north.advertise(["exam"]), south.advertise(["exam"]))
    dev = north.apply(source, "dev")
    _ = try_correct(dev, dev_by_email, [dev_by_phone])
    expect try_merge(source, survivor).status() == 200
    expect south.apply(survivor, "Dev Lama", "+9779800000001") == dev
  })
}

test "a father isn't matched by his son's alias, since that name goes with another contact" {
  with_two_offices((north, south) => {
    (source, survivor) = (north.advertise(["safeguarding"]), south.advertise(["safeguarding"]))
    son = north.apply(source, "Ali Hassan", family_phone)
    pass(son, ["safeguarding"])
    expect try_unite(son, north.apply(source, "Hassan Ali", "ali@example.org")).status() == 200
    father = south.apply(survivor, "Hassan Ali", family_phone)
    refused = try_merge(source, survivor)
    expect is_conflict(refused, "names_differ")
    expect refused.json_at("clashes") == clashes_json([("names_differ", [son, father])])

    _ = try_correct(father, Given { name: "Hassan Ali", contact: "+252615550101" })
    expect try_merge(source, survivor).json_at("united") == "[]"
    expect standing(father) == "in_progress at safeguarding"
  })
}
