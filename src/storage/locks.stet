// The locks by which writers take turns.
part of storage

// A recipe that no other transaction can change until this one ends. Every write to an existing
// recipe takes one, so what it has loaded is still true when it commits.
pub check Locked { pub header: Header }

// Fails with 404 unless the recipe is one of `rows`. An original's lock covers its versions, so a
// version's writer takes that first. A version never gets another original, so it's safe to read
// which it has before locking. If that has been deleted since, the version's own lock is enough.
pub fn lock(edit tx: Tx, rows: sql.Writable<Recipes, sql.Everyone>, id: Int) -> Locked {
  if error.found(tx.find<Header>(rows, id)).original_id is some(original_id) {
    _ = tx.find_for_update<Header>(access.all_recipes(), original_id)
  }

  Locked { header: error.found(tx.find_for_update<Header>(rows, id)) }
}
