// The admin adds accounts, and hands out their tokens.
import keys
import server/scenarios { TestClient, anonymous }
import ../access { Role }
import ./helpers { add_account, admin, fake_keys, post_account, with_server, with_token }

with scenarios

with Keys, keys.KeyChecks = fake_keys()

test "only the admin adds accounts, and each has its own name" {
  with_server(() => {
    (ann, mo) = (add_account("Ann"), add_account("Mo", "moderator"))
    expect post_account(anonymous(), "Bo").status() == 401
    expect post_account(ann, "Bo").status() == 403 and post_account(mo, "Bo").status() == 403
    expect post_account(admin(), "ANN").text_at("code") == "name_taken"
    expect post_account(admin(), " ").status() == 400
  })
}

test "only the admin replaces a token, and that ends the last one" {
  with_server(() => {
    (ann, mo) = (add_account("Ann"), add_account("Mo", "moderator"))
    for cook in [ann, mo] { expect cook.post("/accounts/2/token", "").status() == 403 }
    renewed = with_token("Ann", admin().post("/accounts/2/token", "").text_at("token"))
    expect ann.get("/recipes").status() == 401 and renewed.get("/recipes").status() == 200
    expect admin().post("/accounts/99/token", "").status() == 404
  })
}

test "the first admin's token is a setting, so no request can replace it" {
  with_server(() => {
    refused = admin().post("/accounts/1/token", "")
    expect refused.status() == 409 and refused.text_at("code") == "token_is_a_setting"
  })
}

test "an account of any kind has just one token that works, which is its latest" {
  with_server(() => {
    var latest = [admin()] + Role.all.map(role => add_account("A {role.name}", role.name))
    var ended = List<TestClient>()
    for at in 0..latest.size {
      reply = admin().post("/accounts/{at + 1}/token", "")
      if reply.status() == 201 {
        ended.push(replace(edit latest[at], with_token("renewed {at}", reply.text_at("token"))))
      }

      for client in latest { expect client.get("/recipes").status() == 200 }
      for client in ended { expect client.get("/recipes").status() == 401 }
    }

    expect ended.size == Role.all.size
  })
}
