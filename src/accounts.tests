import keys
import tasks
import server/scenarios { wait }
import server/test_db
import ./scene {
  Person, admin, is_conflict, new_coordinator, new_office, new_panel_member, new_recruiter, race,
  record, test_keys, with_server, with_token, with_two_offices,
}

with scenarios
with Keys, keys.KeyChecks = test_keys()

test "only a coordinator adds accounts and hands out tokens" {
  with_server(() => {
    (rita, pat) = (new_recruiter("rita", new_office("North")), new_panel_member("pat"))
    for client in [rita, pat.client] {
      expect client.post("/accounts", `{"name":"me","role":"coordinator"}`).status() == 403
      expect client.post("/accounts/{pat.id}/token", "").status() == 403
      expect client.delete("/accounts/{pat.id}/token").status() == 403
    }

    expect rita.get("/accounts").int_at("items.size") == 3
    expect rita.get("/offices").text_at("items.0.name") == "North"
    expect pat.client.get("/accounts").status() == 403
  })
}

test "a token stops working once it's replaced or revoked" {
  with_server(() => {
    first = new_recruiter("rita", new_office("North"))
    second = with_token("rita", admin().post("/accounts/2/token", "").text_at("token"))
    expect first.get("/offices").status() == 401 and second.get("/offices").status() == 200
    expect admin().delete("/accounts/2/token").status() == 204
    expect second.get("/offices").status() == 401
    expect is_conflict(admin().delete("/accounts/1/token"), "is_admin")
    expect admin().delete("/accounts/9/token").status() == 404
  })
}

test "recruiters, and only recruiters, belong to an office" {
  with_server(() => {
    for body in [
      `{"name":"a","role":"recruiter"}`,
      `{"name":"a","role":"recruiter","office_id":9}`,
      `{"name":"a","role":"panel_member","office_id":9}`,
    ] {
      expect admin().post("/accounts", body).status() == 400
    }
  })
}

test "a coordinator can't undo their revocation by a request that they'd already begun" {
  with_server(() => {
    deputy = new_coordinator("deputy")
    path = "/accounts/{deputy.id}/token"
    statuses = tasks.map_index(2, i => {
      if i == 0 {
        return deputy.client.with_slow_body(2s).post(path, "\{ }").status()
      }

      wait(1s)
      admin().delete(path).status()
    })

    expect statuses == [401, 204]
  })
}

// The write is either still being sent as its token is revoked or replaced, or is already running.
test "once a token's end has been answered, nothing more is saved with it" {
  (role, sending, ending) = (each(Role.all), each(2s, 0s), each("DELETE", "POST"))
  with_two_offices((north, _) => {
    id = north.apply(north.advertise(["medical"]), "amina")
    holder = match role {
      :panel_member => new_panel_member("pat")
      :recruiter => Person { id: 2, client: north.client }
      :coordinator => new_coordinator("deputy")
    }

    if role is :panel_member { north.assign(id, holder) }
    (status, saved) = tasks.all(
      () => record(holder.client.with_slow_body(sending), id, "medical").status(),
      () => {
        expect admin().call(ending, "/accounts/{holder.id}/token", "").status() is 201 | 204
        test_db.rows("select id from assessment")
      },
    )

    expect test_db.rows("select id from assessment") == saved
    expect status == if saved.is_empty() { 401 } else { 201 }
  })
}

test "a revocation wins its race with a coordinator who is replacing their own token" {
  with_server(() => {
    deputy = new_coordinator("deputy")
    path = "/accounts/{deputy.id}/token"
    statuses = race(() => deputy.client.post(path, ""), () => admin().delete(path))
    expect statuses is [201, 204] | [204, 401]
    expect test_db.rows("select id from account where token_hash is not null").is_empty()
  })
}
