import keys
import server/scenarios { anonymous }
import ./scene { add_person, supervisor, with_server }

with scenarios, Keys, keys.KeyChecks = scene.server_keys()

test "only a supervisor adds accounts and hands out tokens" {
  with_server(() => {
    body = `{"name":"eve","role":"supervisor"}`
    expect anonymous().post("/accounts", body).status() == 401
    for person in [add_person("ann", :adjuster), add_person("cal", :contractor)] {
      expect person.client.post("/accounts", body).status() == 403
      expect person.client.post("/accounts/1/token", "").status() == 403
    }

    expect add_person("sue", :supervisor).client.post("/accounts", body).status() == 201
  })
}

test "a new token ends the last one" {
  with_server(() => {
    sue = add_person("sue", :supervisor)
    expect supervisor().post("/accounts/{sue.id}/token", "").status() == 201
    expect sue.client.post("/accounts", `{"name":"ann","role":"adjuster"}`).status() == 401
  })
}

// No request can end the token in ADMIN_TOKEN, so none may seem to.
test "the first supervisor's token isn't replaced by a request" {
  with_server(() => {
    for client in [supervisor(), add_person("sue", :supervisor).client] {
      refusal = client.post("/accounts/1/token", "")
      expect refusal.status() == 409 and refusal.text_at("code") == "token_is_a_setting"
    }
  })
}
