import keys
import server/scenarios { anonymous }
import ./scene { admin, is_conflict, new_office, test_keys, with_server }

with scenarios
with Keys, keys.KeyChecks = test_keys()

test "an office needs a name of its own" {
  with_server(() => {
    _ = new_office("North")
    expect is_conflict(admin().post("/offices", `{"name":"North"}`), "name_taken")
    expect admin().post("/offices", `{"name":" "}`).status() == 400
    expect anonymous().post("/offices", `{"name":"South"}`).status() == 401
  })
}
