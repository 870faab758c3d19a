import keys
import server/scenarios
import ./scene { admin, is_conflict, new_office, new_recruiter, test_keys, with_server }

with scenarios
with Keys, keys.KeyChecks = test_keys()

test "a coordinator adds steps, and nobody can redefine one" {
  with_server(() => {
    rita = new_recruiter("rita", new_office("North"))
    required = `{"name":"safeguarding","is_required_check":true}`
    expect rita.post("/steps", required).status() == 403
    expect admin().post("/steps", required).status() == 201
    expect is_conflict(admin().post("/steps", required.replace("true", "false")), "name_taken")
    expect rita.get("/steps").json_at("items") == "[{required}]"
  })
}

test "a step has one spelling, and has to say whether it's a required check" {
  with_server(() => {
    expect admin().post("/steps", `{"name":"Medical","is_required_check":true}`).status() == 400
    expect admin().post("/steps", `{"name":"medical"}`).status() == 400
  })
}
