// The admin adds accounts, and hands out their tokens.
import error
import json { Json }
import unicode
import server/auth
import server/db { Tx }
import server/http
import server/verbs { Verbs }
import ./access { Admin, Role }
import ./text_checks

pub fn add_routes(edit router: http.Router<Text>) {
  // A token is never stored, so a retry can't be sent the same one.
  router.change("POST /accounts", add_account, key: :ignored)
  router.change("POST /accounts/:id/token", replace_token, key: :ignored)
}

type Name = Text
  where text_checks.is_one_line(it, 100),
    "must be one line of up to 100 bytes, not blank and with no control character"

data NewAccount is Json { name: Name, role: Role }

// Lines are credited by name, so two accounts can't have names that differ only by case.
fn add_account(admin: Admin, edit tx: Tx, new: NewAccount) -> http.Response {
  token = auth.new_token()
  id = tx.execute_one<Int>("""
    insert into {access.accounts_for_admin(admin)} (name, name_key, role, token_hash)
    values ({new.name}, {unicode.name_key(new.name)}, {new.role}, {token.hash})
    on conflict (name_key) do nothing returning id
    """)
    else fail error.conflict("That name is taken.", code: "name_taken")

  http.json(201, json.object().int("id", id).finish()).with_token("token", token)
}

// For a token that's been lost or leaked. The account's last one stops working.
fn replace_token(admin: Admin, edit tx: Tx, id: Int) -> http.Response {
  if id == access.first_admin_id {
    fail error.conflict(
      "To replace that token, restart the server with another ADMIN_TOKEN.",
      code: "token_is_a_setting",
    )
  }

  token = auth.new_token()
  tx.must_change(
    "update {access.accounts_for_admin(admin)} set token_hash = {token.hash} where id = {id}"
  )
  http.json_with_token(201, "token", token)
}
