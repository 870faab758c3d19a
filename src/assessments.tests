import keys
import tasks
import server/scenarios
import ./scene { admin, is_conflict, pass, record, standing, test_keys, with_two_offices }

with scenarios
with Keys, keys.KeyChecks = test_keys()

test "a candidate takes each step once, in order" {
  with_two_offices((north, south) => {
    id = north.apply(north.advertise(["safeguarding", "interview"]), "amina")
    expect standing(id) == "in_progress at safeguarding"
    expect is_conflict(record(north.client, id, "interview"), "not_next_step")
    expect record(south.client, id, "safeguarding").status() == 404
    expect record(north.client, id, "safeguarding").status() == 201
    expect is_conflict(record(north.client, id, "safeguarding"), "not_next_step")
    expect standing(id) == "in_progress at interview"
    pass(id, ["interview"])
    expect standing(id) == "ready"
  })
}

test "a failure outlasts applying again, until a coordinator voids it" {
  with_two_offices((north, _) => {
    job = north.advertise(["medical"])
    (id, other) = (north.apply(job, "amina"), north.apply(job, "bilal"))
    failure = record(north.client, id, "medical", "failed").int_at("id")
    _ = north.client.post("/applications/{id}/withdraw", "")
    expect standing(id) == "withdrawn at medical"
    expect standing(north.apply(job, "amina")) == "failed at medical"
    expect is_conflict(record(north.client, id, "medical"), "not_in_progress")

    expect north.client.post("/applications/{id}/assessments/{failure}/void", "").status() == 403
    expect admin().post("/applications/{other}/assessments/{failure}/void", "").status() == 404
    expect admin().post("/applications/{id}/assessments/{failure}/void", "").int_at("voided_by")
      == 1
    pass(id, ["medical"])
    expect standing(id) == "ready"
  })
}

test "of two results that arrive together, one is recorded" {
  with_two_offices((north, _) => {
    id = north.apply(north.advertise(["medical"]), "amina")
    outcomes = ["passed", "failed"]
    statuses = tasks.map_index(2, i => record(north.client, id, "medical", outcomes[i]).status())
    expect statuses.sorted() == [201, 409]
  })
}
