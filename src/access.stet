// Who is calling, and which rows they may reach. A statement can only take a table from one of
// these functions.

import json { Json }
import keys
import sql { Row }
import server/auth
import server/db
import server/http
import server/row_ids
import server/tables
import server/verbs

// ## Callers

// In order of rank, since the library knows a role by its number.
pub type Role = cook | moderator | admin
pub Role is Json
pub Role is Row

// Anyone who's signed in. The library's staff are the moderators and the admin.
pub type Cook = http.MaybeStaff<Text>
pub type Moderator = http.Staff<Text>
pub type Admin = verbs.HasRole<Text, 2>

pub fn id_of(cook: Cook) -> Int {
  cook.caller.id.to_int() else panic("sign_in only gives out accounts' ids")
}

// The first migration adds this account.
pub const first_admin_id = 1

data TokenOwner is Row { id: Int, role: Role }

// The first admin's token is a setting. Every other is stored, as its hash.
pub fn sign_in(request: http.SignInRequest, admin_token: keys.Key) -> auth.SignIn<Text> {
  proof = auth.verify_key("ADMIN_TOKEN", request.bearer(), admin_token) catch e {
    return auth.key_unavailable(e)
  }

  if proof is not none {
    return auth.by_proof_lookup(proof, _ => :found("{first_admin_id}", Int(Role.admin)))
  }

  auth.by_hash(request.bearer(), hash => {
    owner = Accounts.whole().find_by_token<TokenOwner>("token_hash", hash) else return :unknown
    :found("{owner.id}", Int(owner.role))
  })
}

// ## Accounts

pub type Accounts {}
Accounts is tables.Shared { name = "account" }

pub fn accounts_for_admin(_: Admin) -> sql.Writable<Accounts, sql.Everyone> { Accounts.rows() }

pub fn lock_account(edit tx: db.Tx, cook: Cook) {
  _ = tx.find_for_update<AccountName>(Accounts.rows(), id_of(cook))
}

pub data AccountName is Row { id: Int, name: Text }

pub fn account_names() -> sql.Rows<AccountName> { "select id, name from {Accounts.rows()}" }

// ## Recipes

pub type Recipes {}

Recipes is tables.Shared {
  name = "recipe"
  fixed = ["cook_id", "is_version"]
}

pub Recipes is row_ids.Table {
  Key = Int
  fn column() -> row_ids.Column { Recipes.whole().ids_in("id") }
}

// A recipe without its lines.
pub data Header is Row {
  id: Int,
  cook_id: Int,
  is_version: Bool,
  original_id: Int?,
  is_hidden: Bool,
  makes_news: Bool,  // False only if it's been hidden since before the service kept news.
}

pub fn own_recipes(cook: Cook) -> sql.Writable<Recipes, sql.Everyone> {
  Recipes.rows().restrict_to("cook_id = {id_of(cook)}")
}

// The originals that a cook may borrow. These are writable so that they can be locked.
pub fn borrowable_recipes(_: Cook) -> sql.Writable<Recipes, sql.Everyone> {
  Recipes.rows().where("not is_version and not is_hidden")
}

pub fn moderated_recipes(_: Moderator) -> sql.Writable<Recipes, sql.Everyone> {
  Recipes.rows().where("not is_version")
}

// A version is personal, so only its cook sees it. A hidden original is seen by its author and by
// the moderators.
pub fn visible_recipes(cook: Cook) -> sql.Rows<Recipes> {
  is_moderator = cook.staff is not none
  Recipes.rows()
    .where("cook_id = {id_of(cook)} or (not is_version and (not is_hidden or {is_moderator}))")
    .read_only()
}

pub type StoredLines {}
StoredLines is tables.Shared { name = "line" }

pub type UnreadLines {}
UnreadLines is tables.Shared { name = "unread" }

pub type FamiliarNames {}
FamiliarNames is tables.Shared { name = "familiar" }

pub type WithheldKeys {}
WithheldKeys is tables.Shared { name = "withheld" }

// package.stet lets only storage.stet and its parts call these.
pub fn all_recipes() -> sql.Writable<Recipes, sql.Everyone> { Recipes.rows() }
pub fn all_lines() -> sql.Writable<StoredLines, sql.Everyone> { StoredLines.rows() }
pub fn all_unread() -> sql.Writable<UnreadLines, sql.Everyone> { UnreadLines.rows() }
pub fn all_familiar() -> sql.Writable<FamiliarNames, sql.Everyone> { FamiliarNames.rows() }
pub fn all_withheld() -> sql.Writable<WithheldKeys, sql.Everyone> { WithheldKeys.rows() }
