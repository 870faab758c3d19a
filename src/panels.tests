import keys
import server/scenarios
import ./scene { new_panel_member, record, test_keys, unknown_id, with_two_offices }

with scenarios
with Keys, keys.KeyChecks = test_keys()

test "a panel member sees and assesses a candidate only while assigned to them" {
  with_two_offices((north, _) => {
    (job, pat) = (north.advertise(["exam", "interview"]), new_panel_member("pat"))
    (amina, bilal) = (north.apply(job, "amina"), north.apply(job, "bilal"))
    seat = "/applications/{amina}/panel/{pat.id}"
    for _ in 0..2 { expect north.client.put(seat, "").status() == 204 }
    expect north.client.get("/applications/{amina}").json_at("panel") == "[{pat.id}]"

    listed = pat.client.get("/applications?vacancy_id={job}")
    expect listed.int_at("items.size") == 1 and listed.int_at("items.0.id") == amina
    expect record(pat.client, amina, "exam").int_at("assessor_id") == pat.id
    expect pat.client.get("/applications/{bilal}").status() == 404
    expect record(pat.client, bilal, "exam").status() == 404

    expect north.client.delete(seat).status() == 204
    expect pat.client.get("/applications").int_at("items.size") == 0
    expect pat.client.get("/applications/{amina}").status() == 404
    expect record(pat.client, amina, "interview").status() == 404
  })
}

test "only the vacancy's own recruiters choose its panels, from panel members" {
  with_two_offices((north, south) => {
    (id, pat) = (north.apply(north.advertise(["exam"]), "amina"), new_panel_member("pat"))
    expect pat.client.put("/applications/{id}/panel/{pat.id}", "").status() == 403
    expect south.client.put("/applications/{id}/panel/{pat.id}", "").status() == 404
    expect north.client.put("/applications/{id}/panel/1", "").status() == 400
    expect north.client.put("/applications/{id}/panel/{unknown_id}", "").status() == 404
  })
}
