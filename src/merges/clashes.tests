import keys
import server/scenarios
import ../scene {
  Given, admin, aliases_of, clashes_json, is_conflict, merge_request, pass, standing, test_keys,
  try_correct, try_merge, try_unite, united_json, with_two_offices,
}

with scenarios
with Keys, keys.KeyChecks = test_keys()

test "two offers to one candidate stop a merge until one ends" {
  with_two_offices((north, south) => {
    (source, survivor) = (north.advertise(["medical"]), south.advertise(["medical"]))
    _ = north.offer(north.ready(source, "amina"))
    kept = south.ready(survivor, "amina")
    second = south.offer(kept)
    before = admin().get("/applications").body
    expect is_conflict(try_merge(source, survivor, openings: 2), "two_offers")
    expect admin().get("/applications").body == before

    _ = south.settle(second, "declined")
    south.withdraw(kept)
    expect try_merge(source, survivor).status() == 200
    expect standing(kept) == "offered"
  })
}

test "two offers in one vacancy are listed as a clash by a merge, but not by uniting" {
  with_two_offices((north, south) => {
    (source, survivor) = (north.advertise(["medical"], openings: 2), south.advertise(["medical"]))
    (dev, lama) = (north.ready(source, "dev"), north.ready(source, "lama"))
    for id in [dev, lama] { _ = north.offer(id) }
    not_united = try_unite(dev, lama)
    expect is_conflict(not_united, "two_offers") and not not_united.contains("clashes")

    refused = try_merge(source, survivor, openings: 2, same_people: [[lama, dev]])
    expect is_conflict(refused, "two_offers")
    expect refused.json_at("clashes") == clashes_json([("two_offers", [dev, lama])])
  })
}

test "a refusal lists every clash in order of their ids, unless something else is wrong too" {
  with_two_offices((north, south) => {
    (source, survivor) = (north.advertise(["medical"]), south.advertise(["medical"]))
    chen = south.ready(survivor, "chen")
    (amina, bilal) = (north.apply(source, "amina"), north.apply(source, "bilal"))
    chen_again = north.ready(source, "chen")
    _ = (south.offer(chen), north.offer(chen_again))
    bilals_relative = south.apply(survivor, "relative", "bilal@example.org")
    aminas_relative = south.apply(survivor, "relative", "amina@example.org")

    crowded = try_merge(source, survivor, openings: 1)
    expect is_conflict(crowded, "too_few_openings") and not crowded.contains("clashes")
    refused = try_merge(source, survivor, openings: 2)
    expect is_conflict(refused, "two_offers")
    expect refused.text_at("error").contains("{chen} and {chen_again}")
    expect refused.json_at("clashes") == clashes_json([
      ("two_offers", [chen, chen_again]),
      ("names_differ", [amina, aminas_relative]),
      ("names_differ", [bilal, bilals_relative]),
    ])
  })
}

test "a coordinator settles every clash at once, and is shown who else looks alike" {
  with_two_offices((north, south) => {
    (source, survivor) = (north.advertise(["exam"]), south.advertise(["exam"]))
    north_amina = north.apply(source, "Amina Rai", "amina@example.org")
    north_ben = north.apply(source, "Ben Oro", "ben@example.org")
    north_chen = north.apply(source, "Chen Wu", "chen@example.org")
    amina = south.apply(survivor, "Amina K. Rai", "amina@example.org")
    ben = south.apply(survivor, "Ben Oro", "ben@example.org")
    chen = south.apply(survivor, "Wu, Chen", "+8613800000001")
    for id in [north_ben, ben] { pass(id, ["exam"]) }
    (first_offer, _) = (north.offer(north_ben), south.offer(ben))

    for path in ["/merges/preview", "/merges"] {
      refused = admin().post(path, merge_request(source, survivor, 2, []))
      expect is_conflict(refused, "names_differ")
      expect refused.json_at("clashes")
        == clashes_json([("names_differ", [north_amina, amina]), ("two_offers", [north_ben, ben])])
    }

    expect north.settle(first_offer, "declined").status() == 200
    body = merge_request(source, survivor, 2, [], [[north_amina, amina]])
    previewed = admin().post("/merges/preview", body)
    expect previewed.json_at("united") == united_json([(north_amina, amina), (north_ben, ben)])
    expect previewed.json_at("lookalikes") == "[[{north_chen},{chen}]]"
    expect admin().get("/applications/{north_amina}").int_at("id") == north_amina

    report = try_merge(source, survivor, same_people: [[north_amina, amina], [north_chen, chen]])
    expect report.int_at("placements.size") == 3 and report.json_at("lookalikes") == "[]"
    kept = [amina, ben, chen]
    expect [0, 1, 2].map(at => report.int_at("placements.{at}.application_id")) == kept
    expect kept.map(id => aliases_of(id).size) == [1, 0, 1]
  })
}

test "a merge that's refused for a clash can be sent again under the same key" {
  with_two_offices((north, south) => {
    (source, survivor) = (north.advertise(["exam"]), south.advertise(["exam"]))
    _ = north.apply(source, "Amina Rai", "rai@example.org")
    bilal = south.apply(survivor, "Bilal Rai", "rai@example.org")
    retrying = admin().with_header("idempotency-key", "k")
    first = try_merge(source, survivor, by: retrying)
    second = try_merge(source, survivor, by: retrying)
    expect is_conflict(first, "names_differ") and is_conflict(second, "names_differ")
    expect first.int_at("clashes.size") == 1 and second.body == first.body

    _ = try_correct(bilal, Given { name: "Bilal Rai", contact: "bilal@example.org" })
    merged = try_merge(source, survivor, by: retrying)
    expect merged.status() == 200 and merged.json_at("united") == "[]"
  })
}
