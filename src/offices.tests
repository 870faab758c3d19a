import keys
import server/scenarios { anonymous }
import ./scene { new_office, coordinator, is_conflict, test_keys, with_server }

with scenarios
with Keys, keys.KeyChecks = test_keys()

test "an office needs a name of its own" {
  with_server(() => {
    _ = new_office("North")
    expect is_conflict(coordinator().post("/offices", `{"name":"North"}`), "name_taken")
    expect coordinator().post("/offices", `{"name":" "}`).status() == 400
    expect anonymous().post("/offices", `{"name":"South"}`).status() == 401
  })
}
