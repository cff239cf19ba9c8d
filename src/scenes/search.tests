// A cook finds a recipe by its title, or a version by its original's.
import json { Json }
import keys
import tasks
import server/scenarios { TestClient }
import server/test_db
import ./helpers { add_account, add_recipe, admin, borrow, fake_keys, retitling, told, with_server }
import ./kitchen { Kitchen }

with scenarios

with Keys, keys.KeyChecks = fake_keys()

fn add_titled(author: TestClient, title: Str) -> Text {
  add_recipe(author, "\{\"title\": {json.quote(title)}, \"ingredients\": [], \"steps\": []}")
}

const banana_loaf: Str = `
  {"title": "Banana loaf",
  "ingredients": [{"key": "nuts", "name": "walnuts"}],
  "steps": [{"key": "fold", "text": "Fold in the {nuts}."}]}
  `

const by_ann: List<Text> = ["Banana loaf", "Lemon Loaf", "100% rye", "Éclairs"]

// Bo and Cy have borrowed Ann's banana loaf. Returns Cy beside the kitchen.
fn set_up() -> (Kitchen, TestClient) {
  (ann, bo, cy) = (add_account("Ann"), add_account("Bo"), add_account("Cy"))
  original = add_recipe(ann, banana_loaf)
  for title in by_ann[1..] { _ = add_titled(ann, title) }
  version = borrow(bo, original, retitling("Sunday cake"))
  _ = borrow(cy, original, `{}`)
  (Kitchen { ann, bo, original, version }, cy)
}

data Entry is Json { title: Text, original_title: Text? }
data Listing is Json { items: List<Entry>, next: Text? }

// Each entry as its title, or as "title < original title". This follows `next` to the last page.
fn found(cook: TestClient, query: Str = "") -> List<Text> {
  var all = List<Text>(), after = ""
  loop {
    page = json.decode<Listing>(cook.get("/recipes?{query}&after={after}").body)
    for entry in page.items {
      all.push(entry.title + (entry.original_title.map(title => " < {title}") else ""))
    }

    after = page.next else return all
  }
}

// ## The original's title

test "a version's entry has its original's title, even if that's the same as its own" {
  with_server(() => {
    (Kitchen { ann, bo, .. }, cy) = set_up()
    expect found(bo) == by_ann + ["Sunday cake < Banana loaf"]
    expect found(cy) == by_ann + ["Banana loaf < Banana loaf"]
    expect not ann.get("/recipes").body.contains("original_title")
  })
}

test "the original's title is today's, and goes when the original is deleted" {
  with_server(() => {
    (kitchen, _) = set_up()
    kitchen.ann_sends(retitling("Plantain bread"))
    expect found(kitchen.bo).last() == "Sunday cake < Plantain bread"
    kitchen.ann_deletes()
    expect found(kitchen.bo) == by_ann[1..] + ["Sunday cake"]
    expect not kitchen.bo.get("/recipes").body.contains("original_title")
  })
}

test "only its author and the moderators are told a hidden original's title" {
  with_server(() => {
    ((kitchen, cy), mo) = (set_up(), add_account("Mo", "moderator"))
    for cook in [kitchen.ann, mo] { _ = borrow(cook, kitchen.original, `{}`) }
    kitchen.hide()
    kitchen.ann_sends(retitling("Spam"))
    expect found(kitchen.bo) == by_ann[1..] + ["Sunday cake"]
    expect found(cy) == by_ann[1..] + ["Banana loaf"]
    for cook in [kitchen.ann, mo] { expect found(cook).last() == "Banana loaf < Spam" }

    kitchen.show()
    expect found(kitchen.bo).last() == "Sunday cake < Spam"
  })
}

// ## Searching

const sunday_cake: Str = "Sunday cake < Banana loaf"

test "a search finds part of a title, or of the original's, but no ingredient or step" {
  with_server(() => {
    (Kitchen { ann, bo, .. }, cy) = set_up()
    expect found(bo, "q=LOAF") == ["Banana loaf", "Lemon Loaf", sunday_cake]
    expect found(bo, "q=na%20lo") == ["Banana loaf", sunday_cake]
    expect found(bo, "q=sunday") == [sunday_cake]
    for other in [ann, cy, admin()] { expect found(other, "q=sunday").is_empty() }
    for text in ["walnuts", "fold", "Ann", "cakeBanana", "cake%20Banana"] {
      expect found(bo, "q={text}").is_empty()
    }
  })
}

test "only the letters A to Z match in either case, and nothing is a wildcard" {
  with_server(() => {
    (Kitchen { bo, .. }, _) = set_up()
    expect found(bo, "q=%25") == ["100% rye"]
    expect found(bo, "q=_").is_empty() and found(bo, "q=%5C").is_empty()
    expect found(bo, "q=%C3%89CLAIR") == ["Éclairs"] and found(bo, "q=%C3%A9clair").is_empty()
    expect found(bo, "q=eclair").is_empty() and found(bo, "q=E%CC%81clair").is_empty()

    odd = `Bo's "mac_+\cheese"`
    _ = add_titled(bo, odd)
    for text in ["_", "%5C", "%2B", "'", "%22"] { expect found(bo, "q={text}") == [odd] }
  })
}

test "a space in a search counts, even at either end or alone" {
  with_server(() => {
    (Kitchen { bo, .. }, _) = set_up()
    expect found(bo, "q=%20") == by_ann[..3] + [sunday_cake]
    expect found(bo, "q=%20l") == ["Banana loaf", "Lemon Loaf", sunday_cake]
    expect found(bo, "q=lemon+loaf") == ["Lemon Loaf"]
    for text in ["%20lemon", "loaf%20", "lemon%20%20loaf"] {
      expect found(bo, "q={text}").is_empty()
    }
  })
}

test "each match is on just one page, even if it matches by both titles" {
  with_server(() => {
    (_, cy) = set_up()
    (hers, limit) = ("Banana loaf < Banana loaf", each(1..=3))
    expect found(cy, "q=loaf&limit={limit}") == ["Banana loaf", "Lemon Loaf", hers]
    expect cy.get("/recipes?q=loaf&limit={limit}").int_at("items.size") == limit

    // Cy's account is the fourth.
    expect found(cy, "q=loaf&limit={limit}&cook_id=4") == [hers]
    expect found(cy, "q=loaf&limit={limit}&cook_id=3").is_empty()
  })
}

test "a search follows a rename, works with has_news, and leaves the news unread" {
  with_server(() => {
    (kitchen, _) = set_up()
    kitchen.ann_sends(retitling("Plantain bread"))
    (bo, his) = (kitchen.bo, "Sunday cake < Plantain bread")
    before = bo.get(kitchen.version).body
    expect found(bo, "q=banana").is_empty()
    expect found(bo, "q=plantain") == ["Plantain bread", his]
    expect found(bo, "q=plantain&has_news=true") == [his]
    expect found(bo, "q=lemon&has_news=true").is_empty()
    expect told(bo.get("{kitchen.version}/news")) == ["title: Banana loaf > Plantain bread, own"]
    expect bo.get(kitchen.version).body == before
  })
}

test "a version whose original was deleted is found by its own title alone" {
  with_server(() => {
    (Kitchen { ann, bo, original, .. }, cy) = set_up()
    expect ann.delete(original).status() == 204
    expect found(bo, "q=banana").is_empty() and found(bo, "q=cake") == ["Sunday cake"]
    expect found(cy, "q=banana") == ["Banana loaf"]
  })
}

test "a hidden original's title finds nothing, except for its author and the moderators" {
  with_server(() => {
    ((kitchen, cy), mo) = (set_up(), add_account("Mo", "moderator"))
    for cook in [kitchen.ann, mo] { _ = borrow(cook, kitchen.original, `{}`) }
    kitchen.hide()
    expect found(kitchen.bo, "q=banana").is_empty()
      and found(kitchen.bo, "q=cake") == ["Sunday cake"]

    kitchen.ann_sends(retitling("Spam"))
    for cook in [kitchen.bo, cy] { expect found(cook, "q=spam").is_empty() }
    expect found(cy, "q=banana") == ["Banana loaf"]
    for cook in [kitchen.ann, mo] {
      expect found(cook, "q=spam") == ["Spam", "Banana loaf < Spam"]
    }

    kitchen.show()
    expect found(kitchen.bo, "q=spam") == ["Spam", "Sunday cake < Spam"]
  })
}

test "an empty search filters nothing, and one that's too long or has a control character is refused" {
  with_server(() => {
    (Kitchen { bo, .. }, _) = set_up()
    expect found(bo, "q=") == by_ann + [sunday_cake]
    for longest in ["a".repeat(200), "%C3%A9".repeat(100)] {
      expect found(bo, "q={longest}").is_empty()
      expect bo.get("/recipes?q={longest}a").status() == 400
    }

    for text in ["a%00", "a%09b", "%0A", "a%0D", "%1F", "%7F", "%FF", "%C3"] {
      expect bo.get("/recipes?q={text}").status() == 400
    }
  })
}

test "renames that race with the pages neither repeat a match nor lose one that stays" {
  with_server(() => {
    (kitchen, _) = set_up()
    simulate(only: [], () => {
      (pages, _, _) = tasks.all(
        () => found(kitchen.bo, "q=loaf&limit=1"),
        () => for title in ["Nut loaf", "Banana loaf"] { kitchen.ann_sends(retitling(title)) },
        () => for title in ["Sunday loaf", "Sunday cake"] {
          expect kitchen.bo.patch(kitchen.version, retitling(title)).status() == 200
        },
      )
      expect pages.size == 3 and pages[1] == "Lemon Loaf"
      expect not pages[0].starts_with("Sunday") and pages[2].starts_with("Sunday")
    })
  })
}

// ## Against a plain search

// These mean something to LIKE or to a URL, or have another case under Unicode's rules. The last is
// the Kelvin sign, whose lower case is k.
const odd_letters: List<Str> = ["k", "K", "%", "_", "\\", " ", "+", "é", "É", "\u{212A}"]

type Letter = Int where 0 <= it < 10
type PageSize = Int where 1 <= it <= 3

fn spell(letters: [Letter]) -> Text { letters.map(at => odd_letters[at]).join("") }

fn plain_contains(title: Str, text: Str) -> Bool {
  for at in 0..=title.size - text.size {
    if title.bytes[at..at + text.size].equals_no_case_ascii(text) { return true }
  }

  false
}

fn stored_rows() -> List<List<Text?>> {
  test_db.rows("""
    select recipe::text from recipe union all select line::text from line
    union all select unread::text from unread order by 1
    """)
}

test "the pages have just what a plain search finds, and searching saves nothing" (
  pairs: [([Letter; 3], [Letter; 3]); 4],
  sought: [[Letter; 2]; 4],
  limit: PageSize,
) {
  with_server(() => {
    (ann, bo) = (add_account("Ann"), add_account("Bo"))

    // Each entry of Bo's list, as its titles. Ann renames each original, so that he has news.
    var entries = List<List<Text>>()
    for (first, second) in pairs {
      (hers, his) = ("x{spell(first)}", "{spell(second)}x")
      original = add_titled(ann, "Untitled")
      _ = borrow(bo, original, retitling(his))
      expect ann.patch(original, retitling(hers)).status() == 200
      entries.append([[hers], [his, hers]])
    }

    before = stored_rows()
    for text in odd_letters.map(letter => copy letter) + sought.map(letters => spell(letters)) {
      matches = entries.filter(titles => titles.any(title => plain_contains(title, text)))
      expect found(bo, "q={text.percent_encode()}&limit={limit}")
        == matches.map(titles => titles.join(" < "))
    }

    expect stored_rows() == before
  })
}
