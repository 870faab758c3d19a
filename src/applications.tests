// Applying and withdrawing. Names, contacts and corrections each have a file of their own.
import json
import keys
import server/scenarios
import ./scene { candidate, is_conflict, race_all, test_keys, with_two_offices }

with scenarios
with Keys, keys.KeyChecks = test_keys()

test "applying again gives the same application, even after withdrawing" {
  with_two_offices((north, _) => {
    job = north.advertise(["interview"])
    id = north.apply(job, "amina")
    expect north.apply(job, "AMINA") == id
    expect north.try_withdraw(id).json_at("is_withdrawn") == "true"
    expect north.apply(job, "amina") == id
    expect north.client.get("/applications/{id}").json_at("is_withdrawn") == "false"
    expect north.apply(north.advertise(["interview"]), "amina") != id
    expect north.client.get("/applications?vacancy_id={job}").int_at("items.size") == 1
  })
}

test "applications that arrive together become one" {
  with_two_offices((north, _) => {
    job = north.advertise(["interview"])
    replies = race_all(4, _ => north.try_apply(job, "amina"))
    expect Set.of(replies.map(reply => reply.int_at("id"))).size == 1
  })
}

test "a recruiter reaches only their own office's candidates" {
  with_two_offices((north, south) => {
    job = north.advertise(["interview"])
    id = north.apply(job, "amina")
    expect south.client.get("/applications").int_at("items.size") == 0
    expect south.client.get("/applications/{id}").status() == 404
    expect south.try_withdraw(id).status() == 404
    expect south.try_apply(job, "bilal").status() == 404
  })
}

test "a cancelled vacancy takes no applications" {
  with_two_offices((north, _) => {
    job = north.advertise(["interview"])
    north.cancel(job)
    expect is_conflict(north.try_apply(job, "amina"), "vacancy_removed")
  })
}

test "a request has up to 64 KiB" {
  with_two_offices((north, _) => {
    path = "/vacancies/{north.advertise(["exam"])}/applications"
    for (size, status) in [(65_536, 200), (65_537, 413)] {
      expect north.client.post(path, json.encode(candidate("amina")).pad_end(size)).status()
        == status
    }
  })
}
