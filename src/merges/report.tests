import keys
import server/scenarios
import ../scene { Given, admin, dev_by_email, test_keys, try_correct, try_merge, with_two_offices }

with scenarios
with Keys, keys.KeyChecks = test_keys()

test "a preview changes nothing, and gives the same report as the merge and its retry" {
  with_two_offices((north, south) => {
    _ = north.offer(north.ready(north.advertise(["medical"]), "amina"))
    _ = south.apply(south.advertise(["exam"]), "amina")
    body = `{"source_id":1,"survivor_id":2,"openings":2}`
    lists = ["/vacancies", "/applications"]
    before = lists.map(path => admin().get(path).body)
    retrying = admin().with_header("idempotency-key", "k")
    previewed = retrying.post("/merges/preview", body)
    expect previewed.text_at("placements.0.offer") == "outstanding"
    expect lists.map(path => admin().get(path).body) == before
    expect north.client.post("/merges/preview", body).status() == 403
    for _ in 0..2 { expect retrying.post("/merges", body).body == previewed.body }
  })
}

test "lookalikes go by their own names, in order, from either vacancy" {
  with_two_offices((north, south) => {
    (source, survivor) = (north.advertise(["exam"]), south.advertise(["exam"]))
    for at, name in ["Zara Wu", "Ali Hassan", "Hassan, Ali", "Hassan Ali", "ZARA WU"] {
      _ = south.apply(survivor, name, "{at}@example.org")
    }

    _ = north.apply(source, "Wu, Zara", "zara@example.org")
    alias = Given { name: "Hassan Ali", contact: "hassan@example.org" }
    expect try_correct(north.apply(source, "dev"), dev_by_email, [alias]).status() == 200
    expect try_merge(source, survivor).json_at("lookalikes") == "[[1,5,6],[2,3]]"
  })
}
