import json
import keys
import server/scenarios
import ../scene {
  Given, admin, aliases_of, is_conflict, merge_request, pass, standing, test_keys, try_correct,
  try_merge, try_unite, with_two_offices,
}

with scenarios
with Keys, keys.KeyChecks = test_keys()

test "two offers to one candidate stop a merge until one ends" {
  with_two_offices((north, south) => {
    (source, survivor) = (north.advertise(["medical"]), south.advertise(["medical"]))
    _ = north.offer(north.ready(source, "amina"))
    kept = south.ready(survivor, "amina")
    second = south.offer(kept)
    before = admin().get("/applications").body
    expect is_conflict(try_merge(source, survivor, openings: 2), "two_offers")
    expect admin().get("/applications").body == before

    _ = south.settle(second, "declined")
    south.withdraw(kept)
    expect try_merge(source, survivor).status() == 200
    expect standing(kept) == "offered"
  })
}

test "two offers in one vacancy are listed as a clash by a merge, but not by uniting" {
  with_two_offices((north, south) => {
    (source, survivor) = (north.advertise(["medical"], openings: 2), south.advertise(["medical"]))
    (dev, lama) = (north.ready(source, "dev"), north.ready(source, "lama"))
    for id in [dev, lama] { _ = north.offer(id) }
    not_united = try_unite(dev, lama)
    expect is_conflict(not_united, "two_offers") and not not_united.contains("clashes")

    refused = try_merge(source, survivor, openings: 2, same_people: [[lama, dev]])
    expect is_conflict(refused, "two_offers") and refused.int_at("clashes.size") == 1
    expect refused.json_at("clashes.0.application_ids") == json.encode([dev, lama])
  })
}

test "a refusal lists every clash in order of their ids, unless something else is wrong too" {
  with_two_offices((north, south) => {
    (source, survivor) = (north.advertise(["medical"]), south.advertise(["medical"]))
    _ = south.offer(south.ready(survivor, "chen"))
    for name in ["amina", "bilal"] { _ = north.apply(source, name) }
    _ = north.offer(north.ready(source, "chen"))
    for name in ["bilal", "amina"] { _ = south.apply(survivor, "relative", "{name}@example.org") }

    crowded = try_merge(source, survivor, openings: 1)
    expect is_conflict(crowded, "too_few_openings") and not crowded.contains("clashes")
    refused = try_merge(source, survivor, openings: 2)
    expect is_conflict(refused, "two_offers") and refused.text_at("error").contains("1 and 4")
    expect refused.json_at("clashes")
      == `[{"code":"two_offers","application_ids":[1,4]},`
        + `{"code":"names_differ","application_ids":[2,6]},`
        + `{"code":"names_differ","application_ids":[3,5]}]`
  })
}

test "a coordinator settles every clash at once, and is shown who else looks alike" {
  with_two_offices((north, south) => {
    (source, survivor) = (north.advertise(["exam"]), south.advertise(["exam"]))
    _ = north.apply(source, "Amina Rai", "amina@example.org")
    _ = north.apply(source, "Ben Oro", "ben@example.org")
    _ = north.apply(source, "Chen Wu", "chen@example.org")
    _ = south.apply(survivor, "Amina K. Rai", "amina@example.org")
    _ = south.apply(survivor, "Ben Oro", "ben@example.org")
    _ = south.apply(survivor, "Wu, Chen", "+8613800000001")
    for id in [2, 5] { pass(id, ["exam"]) }
    (first_offer, _) = (north.offer(2), south.offer(5))

    for path in ["/merges/preview", "/merges"] {
      refused = admin().post(path, merge_request(source, survivor, 2, []))
      expect is_conflict(refused, "names_differ")
      expect refused.json_at("clashes")
        == `[{"code":"names_differ","application_ids":[1,4]},`
          + `{"code":"two_offers","application_ids":[2,5]}]`
    }

    expect north.settle(first_offer, "declined").status() == 200
    previewed = admin().post("/merges/preview", merge_request(source, survivor, 2, [], [[1, 4]]))
    expect previewed.json_at("united")
      == `[{"removed_id":1,"kept_id":4},{"removed_id":2,"kept_id":5}]`
    expect previewed.json_at("lookalikes") == "[[3,6]]"
    expect admin().get("/applications/1").int_at("id") == 1

    report = try_merge(source, survivor, same_people: [[1, 4], [3, 6]])
    expect report.int_at("placements.size") == 3 and report.json_at("lookalikes") == "[]"
    expect [0, 1, 2].map(at => report.int_at("placements.{at}.application_id")) == [4, 5, 6]
    expect [4, 5, 6].map(id => aliases_of(id).size) == [1, 0, 1]
  })
}

test "a merge that's refused for a clash can be sent again under the same key" {
  with_two_offices((north, south) => {
    (source, survivor) = (north.advertise(["exam"]), south.advertise(["exam"]))
    _ = north.apply(source, "Amina Rai", "rai@example.org")
    bilal = south.apply(survivor, "Bilal Rai", "rai@example.org")
    retrying = admin().with_header("idempotency-key", "k")
    first = try_merge(source, survivor, by: retrying)
    second = try_merge(source, survivor, by: retrying)
    expect is_conflict(first, "names_differ") and is_conflict(second, "names_differ")
    expect first.int_at("clashes.size") == 1 and second.body == first.body

    _ = try_correct(bilal, Given { name: "Bilal Rai", contact: "bilal@example.org" })
    merged = try_merge(source, survivor, by: retrying)
    expect merged.status() == 200 and merged.json_at("united") == "[]"
  })
}
