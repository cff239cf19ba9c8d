// Makes each two writes to one recipe overlap. A search of the tasks' orders only finds the bad
// moment by luck, so here the database holds both back just as they're about to write.
import keys
import tasks
import server/db
import server/scenarios { Reply, TestClient, wait }
import server/test_db
import ./helpers {
  add_account, add_bread, admin, borrow, fake_keys, mark_read, marks, putting, run_sql, text_of,
  told, with_server,
}
import ./kitchen { Kitchen }
import ./samples { toasting, without_nuts_or_top }

with scenarios

with Keys, keys.KeyChecks = fake_keys()

// Cy has no version yet. `noted` has the marks of Bo's news.
data Race { kitchen: Kitchen, cy: TestClient, noted: List<Text> }

type Write =
  | author_removes_nuts
  | author_uses_nuts
  | author_renames_to_nuts
  | author_deletes
  | moderator_hides
  | moderator_shows
  | borrower_removes_nuts
  | borrower_uses_nuts
  | borrower_marks_news
  | borrower_deletes
  | another_borrows

fn Race.send(self, write: Write) -> Reply {
  Kitchen { ann, bo, original, version } = @kitchen
  match write {
    :author_removes_nuts => ann.patch(original, without_nuts_or_top)
    :author_uses_nuts => ann.patch(original, toasting)
    :author_renames_to_nuts =>
      ann.patch(original, `{"ingredients": [{"key": "fruit", "name": "walnuts"}]}`)
    :author_deletes => ann.delete(original)
    :moderator_hides => admin().put("{original}/hidden", "")
    :moderator_shows => admin().delete("{original}/hidden")
    :borrower_removes_nuts => bo.patch(version, without_nuts_or_top)
    :borrower_uses_nuts => bo.patch(version, toasting)
    :borrower_marks_news => mark_read(bo, version, @noted)
    :borrower_deletes => bo.delete(version)
    :another_borrows => @cy.post("{original}/versions", toasting)
  }
}

// A reply without its ids, which differ from one recipe to the next.
fn gist(reply: Reply) -> (Int, List<Text>) {
  if reply.status() is not 200 | 201 { return (reply.status(), [reply.body]) }
  (reply.status(), if reply.body.starts_with(`{"items"`) { told(reply) } else { text_of(reply) })
}

// The two replies, and then each recipe and its news as they're left.
fn Race.outcome(self, first: Reply, second: Reply) -> List<(Int, List<Text>)> {
  var replies: List<Reply> = [
    first,
    second,
    @kitchen.ann.get(@kitchen.original),
    @kitchen.read(),
    @kitchen.news(),
  ]
  for reply in [first, second] {
    if reply.status() != 201 { continue }
    for route in ["", "/news"] {
      replies.push(@cy.get("/recipes/{reply.int_at("id")}{route}"))
    }
  }

  replies.map(reply => gist(reply))
}

// For this long, the server can read and lock rows, but has to wait to write any.
fn hold_writes(time: Duration) {
  end = Clock.monotonic() + time
  with db.Pool = db.new_pool(), db.Db = test_db.of_scene() {
    // A transaction may not sleep, but each statement takes a little of the test's time.
    db.transaction(
      tx => while Clock.monotonic() < end {
        _ = tx.execute_and_count("lock table recipe, line, unread in share mode")
      }
    )
  }
}

// Sends the second write once the first has read all that it needs, and before it has written.
fn Race.overlap(self, first: Write, second: Write, is_hidden: Bool) -> (Reply, Reply) {
  start = Clock.monotonic()
  (_, (first_reply, first_end), second_reply) = tasks.all(
    () => hold_writes(350ms),
    () => {
      wait(50ms)
      (@send(first), Clock.monotonic())
    },
    () => {
      wait(200ms)
      @send(second)
    },
  )

  // Only a write that had nothing to save can have ended before the second began.
  expect first_end > start + 350ms
    or first_reply.status() == 404
    or first is :moderator_hides | :moderator_shows
    or (first == :borrower_marks_news and is_hidden)
  (first_reply, second_reply)
}

test "two writes that overlap end just as if one had followed the other" {
  set_time_limit(2m)
  (first, starts_hidden) = (each(Write.all), each(false, true))
  with_server(() => {
    (ann, bo, cy) = (add_account("Ann"), add_account("Bo"), add_account("Cy"))
    for second in Write.all {
      races = List.filled_by(2, _ => {
        original = add_bread(ann)
        kitchen = Kitchen { ann, bo, original, version: borrow(bo, original, `{}`) }
        kitchen.ann_sends(putting("nuts", "80 g", "walnuts"))
        noted = marks(kitchen.news())
        if starts_hidden { kitchen.hide() }
        Race { kitchen, cy, noted }
      })

      (calm, busy) = (races[0], races[1])
      expected = if starts_hidden and first == :moderator_shows and second == :another_borrows {
        // The original is hidden until the commit, so Cy is refused without waiting for it.
        refused = calm.send(second)
        calm.outcome(calm.send(first), refused)
      } else {
        calm.outcome(calm.send(first), calm.send(second))
      }

      expect expected.all(((status, _)) => status < 500)

      (first_reply, second_reply) = busy.overlap(first, second, starts_hidden)
      expect busy.outcome(first_reply, second_reply) == expected
    }
  })
}
