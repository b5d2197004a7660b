import keys
import sql
import server/db { Schema }
import server/scenarios { anonymous, as_user }
import server/test_db
import ./database
import ./main as server
import ./stations { add_offices, add_worker, admin, with_server }

with scenarios
with Keys, keys.KeyChecks = stations.test_keys()

test "only the admin hands out tokens, and a new token ends the last one" {
  with_server(() => {
    conductor = add_worker("conductor")
    expect anonymous().post("/accounts/2/token", "").status() == 401
    expect conductor.post("/accounts/2/token", "").status() == 403
    expect admin().post("/accounts/2/token", "").status() == 201
    expect conductor.post("/accounts/2/token", "").status() == 401
  })
}

test "a clerk works at an office that exists, and nobody else has one" {
  with_server(() => {
    add_offices()
    for (body, status) in [
      (`{"name":"Amina","role":"clerk","office_id":1}`, 201),
      (`{"name":"Amina","role":"clerk","office_id":9}`, 400),
      (`{"name":"Amina","role":"clerk"}`, 400),
      (`{"name":"Otieno","role":"conductor","office_id":1}`, 400),
    ] {
      expect admin().post("/accounts", body).status() == status
    }
  })
}

test "the admin finds an account and revokes its token" {
  with_server(() => {
    conductor = add_worker("conductor")
    id = admin().get("/accounts").int_at("items.1.id")
    expect conductor.get("/offices").status() == 200
    expect admin().delete("/accounts/{id}/token").status() == 204
    expect conductor.get("/offices").status() == 401
  })
}

test "the first admin's token is a setting, so it's refused and not said to be revoked" {
  with_server(() => {
    reply = admin().call(each("DELETE", "POST"), "/accounts/1/token", "")
    expect reply.status() == 409 and reply.text_at("code") == "token_is_a_setting"
    expect admin().get("/accounts").status() == 200
  })
}

test "for every kind of account, a token ends exactly when the admin is told that it has" {
  with_server(() => {
    add_offices()
    holders = [
      admin(),
      add_worker("clerk", 1),
      add_worker("conductor"),
      add_worker("dispatcher"),
      add_worker("admin"),
    ]

    (method, by) = (each("DELETE", "POST"), add_worker("admin"))
    for i, holder in holders {
      expect holder.get("/offices").status() == 200
      has_ended = by.call(method, "/accounts/{i + 1}/token", "").status() < 300
      expect holder.get("/offices").status() == if has_ended { 401 } else { 200 }
      expect has_ended or i == 0
    }
  })
}

const issued_token: Sql = "update account set token_hash = sha256('an-issued-token') where id = 1"

test "a token that was once issued to the first admin still works, and can be revoked" {
  test_db.run(server.main, database.Migrations.steps[..11], inserts: [issued_token], () => {
    holder = as_user("holder").with_header("authorization", "Bearer an-issued-token")
    expect holder.get("/accounts").int_at("items.size") == 2
    expect admin().delete("/accounts/2/token").status() == 204
    expect holder.get("/accounts").status() == 401
  })
}
