import keys
import server/scenarios { anonymous, start }
import ./scene { add_person, expect_refused, supervisor, with_server, with_token }

with scenarios, Keys, keys.KeyChecks = scene.server_keys()

test "only a supervisor adds accounts and hands out tokens" {
  with_server(() => {
    body = `{"name":"eve","role":"supervisor"}`
    expect anonymous().post("/accounts", body).status() == 401
    for person in [add_person("ann", :adjuster), add_person("cal", :contractor)] {
      expect person.client.post("/accounts", body).status() == 403
      expect person.client.post("/accounts/1/token", "").status() == 403
    }

    expect add_person("sue", :supervisor).client.post("/accounts", body).status() == 201
  })
}

test "a new token ends the last one" {
  with_server(() => {
    sue = add_person("sue", :supervisor)
    expect supervisor().post("/accounts/{sue.id}/token", "").status() == 201
    expect sue.client.post("/accounts", `{"name":"ann","role":"adjuster"}`).status() == 401
  })
}

// No request can end the token in ADMIN_TOKEN, so none may seem to.
test "the first supervisor's token isn't replaced by a request" {
  with_server(() => {
    for client in [supervisor(), add_person("sue", :supervisor).client] {
      refusal = client.post("/accounts/1/token", "")
      expect_refused(refusal, "token_is_a_setting")
    }
  })
}

// Account 1 is the first supervisor, and the test adds one account of each role.
type AccountId = Int where 1 <= it <= 4
type TokenChange = ask_for(AccountId) | change_setting
type TokenChanges = List<TokenChange> where it.size <= 5

test "however tokens are replaced, only an account's newest signs in" (changes: TokenChanges) {
  with_server(() => {
    var newest: List<Text> = [scene.admin_token], ended = List<Text>()
    for role in Role.all {
      id = add_person(role.name, role).id
      newest.push(supervisor().post("/accounts/{id}/token", "").text_at("token"))
    }

    for at, change in changes {
      match change {
        :ask_for(id) => {
          reply = with_token("admin", newest[0]).post("/accounts/{id}/token", "")
          if id == 1 and reply.status() == 409 { continue }
          ended.push(replace(edit newest[id - 1], reply.text_at("token")))
        }
        :change_setting => {
          ended.push(replace(edit newest[0], "the admin's token number {at}"))
          Keys.put("ADMIN_TOKEN", newest[0].bytes)
          start([])
        }
      }
    }

    for token in newest {
      expect with_token("holder", token).get("/claims").status() == 200
    }

    for token in ended {
      expect with_token("holder", token).get("/claims").status() == 401
    }
  })
}
