import json
import keys
import server/scenarios
import ../scene { Given, admin, dev_by_email, test_keys, try_correct, try_merge, with_two_offices }

with scenarios
with Keys, keys.KeyChecks = test_keys()

test "a preview changes nothing, and gives the same report as the merge and its retry" {
  with_two_offices((north, south) => {
    (source, survivor) = (north.advertise(["medical"]), south.advertise(["exam"]))
    _ = north.offer(north.ready(source, "amina"))
    _ = south.apply(survivor, "amina")

    // This leaves out the optional fields, which `merge_request` always sends.
    body = json.object()
      .put("source_id", source)
      .put("survivor_id", survivor)
      .put("openings", 2)
      .finish()
    lists = ["/vacancies", "/applications"]
    before = lists.map(path => admin().get(path).body)
    retrying = admin().with_header("idempotency-key", "k")
    previewed = retrying.post("/merges/preview", body)
    expect previewed.text_at("placements.0.offer") == "outstanding"
    expect lists.map(path => admin().get(path).body) == before
    expect north.client.post("/merges/preview", body).status() == 403
    for _ in 0..2 { expect retrying.post("/merges", body).body == previewed.body }
  })
}

test "lookalikes go by their own names, in order, from either vacancy" {
  with_two_offices((north, south) => {
    (source, survivor) = (north.advertise(["exam"]), south.advertise(["exam"]))
    zara = south.apply(survivor, "Zara Wu", "0@example.org")
    ali = south.apply(survivor, "Ali Hassan", "1@example.org")
    ali_again = south.apply(survivor, "Hassan, Ali", "2@example.org")
    _ = south.apply(survivor, "Hassan Ali", "3@example.org")
    zara_again = south.apply(survivor, "ZARA WU", "4@example.org")
    north_zara = north.apply(source, "Wu, Zara", "zara@example.org")
    alias = Given { name: "Hassan Ali", contact: "hassan@example.org" }
    expect try_correct(north.apply(source, "dev"), dev_by_email, [alias]).status() == 200
    expect try_merge(source, survivor).json_at("lookalikes")
      == "[[{zara},{zara_again},{north_zara}],[{ali},{ali_again}]]"
  })
}
