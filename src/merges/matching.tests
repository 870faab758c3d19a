// Whom a merge unites. names.tests says which names match.
import keys
import server/scenarios
import ../scene {
  Given, admin, aliases_of, dev_by_email, dev_by_phone, is_conflict, pass, standing, test_keys,
  try_correct, try_merge, try_unite, void_result, with_two_offices,
}

with scenarios
with Keys, keys.KeyChecks = test_keys()

// ## Lists in same_people

test "each list in same_people needs two different applications to the two vacancies" {
  with_two_offices((north, south) => {
    (source, survivor) = (north.advertise(["exam"]), south.advertise(["exam"], openings: 2))
    for name in ["amina", "bilal"] { _ = south.offer(south.ready(survivor, name, ["exam"])) }
    _ = north.apply(source, "chen")
    elsewhere = north.apply(north.advertise(["exam"]), "dawa")
    before = admin().get("/applications").body
    lists: List<List<Int>> = [[], [1], [1, 1], [1, 99], [1, 3, elsewhere]]
    for list in lists {
      for openings in [1, 2] {
        expect try_merge(source, survivor, openings, same_people: [[2, 3], list]).status() == 400
      }
    }

    expect admin().get("/applications").body == before
    expect try_merge(source, survivor, 2, same_people: [[3, 3, 1]]).int_at("united.size") == 1
  })
}

test "lists that overlap are one person, who keeps the survivor's lowest id or else the source's" {
  with_two_offices((north, south) => {
    (source, survivor) = (north.advertise(["essay"]), south.advertise(["exam", "essay"]))
    for name in ["a", "b", "c"] { _ = north.apply(source, name) }
    for name in ["d", "e", "a", "f", "g"] { _ = south.apply(survivor, name) }
    pass(2, ["essay"])
    pass(8, ["exam", "essay"])
    void_result(8, 2)

    same_people: List<List<Int>> = [[6, 5], [3, 2], [5, 4], [8, 7]]
    report = try_merge(source, survivor, equivalent: [("essay", "exam")], same_people: same_people)
    expect report.json_at("united")
      == `[{"removed_id":1,"kept_id":4},{"removed_id":3,"kept_id":2},`
        + `{"removed_id":5,"kept_id":4},{"removed_id":6,"kept_id":4},{"removed_id":8,"kept_id":7}]`
    expect standing(2) == "ready" and standing(7) == "in_progress at exam"
  })
}

// ## Aliases

test "an alias in the source unites two of the survivor's applications, unless both have offers" {
  has_offers = each(false, true)
  with_two_offices((north, south) => {
    (source, survivor) = (north.advertise(["essay"]), south.advertise(["exam"], openings: 2))
    for given in [dev_by_email, dev_by_phone] {
      id = south.apply(survivor, given.name, given.contact)
      if has_offers {
        pass(id, ["exam"])
        _ = south.offer(id)
      }
    }

    moved = north.apply(source, "Dev Lama", "+9779800000001")
    expect try_correct(moved, dev_by_phone, [dev_by_email]).status() == 200
    pass(moved, ["essay"])

    reply = try_merge(source, survivor, 2, [("essay", "exam")])
    if has_offers {
      expect is_conflict(reply, "two_offers")
      expect reply.json_at("clashes") == `[{"code":"two_offers","application_ids":[1,2]}]`
    } else {
      expect reply.json_at("united")
        == `[{"removed_id":2,"kept_id":1},{"removed_id":3,"kept_id":1}]`
      expect standing(1) == "ready" and aliases_of(1) == [dev_by_phone]
    }
  })
}

test "an application that only moves takes its aliases along" {
  with_two_offices((north, south) => {
    (source, survivor) = (north.advertise(["exam"]), south.advertise(["exam"]))
    dev = north.apply(source, "dev")
    _ = try_correct(dev, dev_by_email, [dev_by_phone])
    expect try_merge(source, survivor).status() == 200
    expect south.apply(survivor, "Dev Lama", "+9779800000001") == dev
  })
}

test "a father isn't matched by his son's alias, since that name goes with another contact" {
  with_two_offices((north, south) => {
    (source, survivor) = (north.advertise(["safeguarding"]), south.advertise(["safeguarding"]))
    pass(north.apply(source, "Ali Hassan", "+252615550100"), ["safeguarding"])
    expect try_unite(1, north.apply(source, "Hassan Ali", "ali@example.org")).status() == 200
    father = south.apply(survivor, "Hassan Ali", "+252615550100")
    refused = try_merge(source, survivor)
    expect is_conflict(refused, "names_differ")
    expect refused.json_at("clashes") == `[{"code":"names_differ","application_ids":[1,3]}]`

    _ = try_correct(father, Given { name: "Hassan Ali", contact: "+252615550101" })
    expect try_merge(source, survivor).json_at("united") == "[]"
    expect standing(father) == "in_progress at safeguarding"
  })
}
