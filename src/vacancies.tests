import keys
import server/scenarios
import ./scene { admin, is_conflict, new_panel_member, test_keys, with_two_offices }

with scenarios
with Keys, keys.KeyChecks = test_keys()

test "a vacancy takes its steps from the catalog, in its own order" {
  with_two_offices((north, _) => {
    shown = north.client.get("/vacancies/{north.advertise(["safeguarding", "interview"])}")
    expect shown.json_at("steps.0") == `{"name":"safeguarding","is_required_check":true}`
    expect shown.json_at("steps.1") == `{"name":"interview","is_required_check":false}`
    expect north.try_advertise([]).status() == 400
    expect north.try_advertise(["juggling"]).status() == 400
    expect north.try_advertise(["interview", "interview"]).status() == 400
    expect north.try_advertise(["interview"], openings: 0).status() == 400
  })
}

test "a recruiter reaches only their own office's vacancies" {
  with_two_offices((north, south) => {
    path = "/vacancies/{north.advertise(["interview"])}"
    expect south.client.get("/vacancies").int_at("items.size") == 0
    expect south.client.get(path).status() == 404
    expect south.client.patch(path, `{"openings":2}`).status() == 404
    expect south.client.post("{path}/cancel", "").status() == 404
    expect scene.Office { ..south, id: north.id }.try_advertise(["interview"]).status() == 403
    expect new_panel_member("pat").client.get(path).status() == 403
    expect admin().get(path).status() == 200
  })
}

test "a vacancy can be changed until it's cancelled" {
  with_two_offices((north, _) => {
    path = "/vacancies/{north.advertise(["interview"])}"
    expect north.client.patch(path, `{"openings":3}`).text_at("title") == "Nurse"
    expect north.client.patch(path, `{"title":"Medic"}`).int_at("openings") == 3
    expect north.client.post("{path}/cancel", "").text_at("state") == "cancelled"
    expect north.client.get("/vacancies?state=open").int_at("items.size") == 0
    expect north.client.get("/vacancies?state=cancelled").text_at("items.0.title") == "Medic"
    expect is_conflict(north.client.patch(path, `{"openings":2}`), "vacancy_removed")
    expect is_conflict(north.client.post("{path}/cancel", ""), "vacancy_removed")
  })
}
