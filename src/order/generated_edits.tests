// Plays generated edits on one version, and checks README.md's rules of order after each. The lines
// are ingredients, since those can be held back, and copied for either reason.
import ../edits { Edits, Put }
import ../lines { Key, Words, ingredient_key, step_key }
import ../recipe { Recipe }
import ./layout
import ./places { Order, Spot }

const ann = 1
const bo = 2

// The original starts with the first four, and with `nuts`, which Bo leaves out.
type Name = a | b | c | d | e | f | nuts
type Where = unsaid | first | after(Name)
type Wording = same | new | walnuts
type Some = List<Name> where it.size <= 5

type Action =
  | ann_sends(Name, Wording, Where)
  | ann_sends_in_order(Some)
  | ann_removes(Some)
  | ann_removes_and_puts_back(Some)
  | bo_sends(Name, Wording, Where)
  | bo_rewords(Name)
  | bo_adds(Name)
  | bo_removes(Name)
  | bo_reverts(Name)
  | bo_uses(Name)
  | hide_or_show

// `placed` has the lines that Bo added or moved. `awaited` has the key that one of them followed,
// while that's missing.
data Trial {
  original: Recipe,
  version: Recipe,
  placed: Set<Key> = Set(),
  awaited: Map<Key, Key> = Map(),
  turn: Int = 0,
}

fn key_of(name: Name) -> Key { ingredient_key(name.name) }
fn order_of(whole: Recipe) -> List<Key> { Order.of(whole.layers, :ingredient).keys() }
fn among(keys: [Key], others: [Key]) -> List<Key> { keys.filter(key => others.has(key)) }
fn previous(keys: [Key], key: Key) -> Key? { copy keys.get((try keys.find(key)) - 1) }

fn spot_after(earlier: Key?) -> Spot {
  if earlier is some(key) { :after(key) } else { :first }
}

fn Trial.is_followed(self) -> Bool { @version.layers.original is :followed(_) }
fn Trial.omits(self, key: Key) -> Bool { @version.layers.changes.get(key) is some(:omitted(_)) }

fn set_up() -> Trial {
  put = [Name.a, :b, :c, :d, :nuts].map(name => Put {
    key: key_of(name),
    words: Words { text: name.name },
  })

  original = edits.apply(Recipe.blank(), Edits { put }, ann)
  var trial = Trial { version: Recipe.blank().following(original.as_edition()), original }
  trial.bo_patches(Edits { remove: [key_of(:nuts)] })
  trial
}

fn Trial.put(self, seen: Recipe, key: Key, wording: Wording, spot: Spot?) -> Put {
  new = Words { text: "turn {@turn}" }
  words = match wording {
    :same => copy seen.line(key)?.words else copy @original.line(key)?.words else new
    :new => new
    :walnuts => Words { text: "nuts" }
  }

  Put { key, words, spot }
}

fn Where.spot(self) -> Spot? {
  match self {
    :unsaid => none
    :first => :first
    :after(name) => :after(key_of(name))
  }
}

fn Trial.expect_authors_order(self) {
  if not @is_followed() { return }
  (mine, hers) = (order_of(@version).filter(key => not @placed.has(key)), order_of(@original))
  expect among(mine, hers) == among(hers, mine)
}

fn Trial.ann_patches(edit self, patch: Edits) {
  hers = order_of(@original)
  @original = edits.apply(@original, patch, ann) catch _ { return }
  if not @is_followed() { return }

  // If her order has changed, she may have moved any line that she sent.
  now = order_of(@original)
  is_reordered = among(hers, now) != among(now, hers)
  @follow(moved: if is_reordered { patch.put.map(put => put.key) } else { [] })
}

fn Trial.follow(edit self, moved: [Key]) {
  (before, hers) = (order_of(@version), order_of(@original))
  were_hers = before.filter(key => @version.layers.original.line(key) is not none)
  @version = layout.after_edit(@version, @original.as_edition())
  after = order_of(@version)
  @expect_authors_order()

  var adrift = after.filter(key => not @placed.has(key) and not hers.has(key))
  for key in @placed.keys() {
    awaited = copy @awaited.get(key)
    leader = if awaited is some(missing) and not @omits(missing) {
      awaited
    } else {
      previous(before, key)
    }

    if leader is some(missing) and not after.has(missing) {
      @awaited[key] = missing
      adrift.push(key)
    } else {
      expect previous(after, key) == leader
      if leader == awaited { @awaited.swap_remove(key) }
    }
  }

  // A line whose key is missing keeps its place among the others like it, and those that stay put.
  expect among(after, adrift) == among(before, adrift)
  still = among(hers, were_hers).filter(key => not @placed.has(key) and not moved.has(key)) + adrift
  expect among(after, still) == among(before, still)
}

// Each patch names one line.
fn Trial.bo_patches(edit self, patch: Edits) {
  (was, before) = (copy @version, order_of(@version))
  @version = edits.apply(@version, patch, bo) catch _ { return }
  after = order_of(@version)

  // A line that he has just got isn't in the way of where he asked for his own.
  var asked = among(before, after).filter(key => not patch.revert.has(key))
  var named = List<Key>()
  for put in patch.put.filter(put => put.key.part == :ingredient) {
    if put.spot is some(spot) {
      asked.retain(key => key != put.key)
      named.push(put.key)
      if spot is :after(earlier) { named.push(earlier) }
    }

    match put.spot {
      some(:after(earlier)) => asked.insert((asked.find(earlier) else return) + 1, put.key)
      some(_) => asked.insert(0, put.key)
      none => {}
    }

    is_known = was.layers.changes.has(put.key) or was.layers.original.line(put.key) is not none
    is_placed = if before.has(put.key) {
      put.spot is some(spot) and spot != spot_after(previous(before, put.key))
    } else {
      put.spot is not none or not is_known
    }

    if is_placed {
      @placed.add(put.key)
      @awaited.swap_remove(put.key)
    }
  }

  @placed.retain(key => @version.layers.changes.get(key) is some(:written(_)))
  @awaited.retain((key, _) => @placed.has(key))
  @expect_authors_order()

  var has_gone_back = false
  for key, awaited in @awaited.filter((_, awaited) => after.has(awaited)) {
    @awaited.swap_remove(key)
    if @version.layers.original.line(awaited) is not none
        and not @placed.has(awaited)
        and not named.has(key)
        and not named.has(awaited) {
      expect previous(after, key) == some(awaited)
      has_gone_back = true
    }
  }

  if not has_gone_back { expect among(after, asked) == asked }
}

fn Trial.bo_removes(edit self, key: Key) {
  before = order_of(@version)
  next = copy before.first_where(other => previous(before, other) == some(key))
  was_placed = @placed.has(key)
  @bo_patches(Edits { remove: [key] })
  if next is some(follower)
      and @omits(key)
      and not was_placed
      and @placed.has(follower)
      and not @awaited.has(follower) {
    @awaited[follower] = key
  }
}

fn Trial.play(edit self, action: Action) {
  @turn += 1
  hers = order_of(@original)
  match action {
    :ann_sends(name, wording, asked) =>
      @ann_patches(Edits { put: [@put(@original, key_of(name), wording, asked.spot())] })
    :ann_sends_in_order(names) => {
      keys = Set.of(names.map(name => key_of(name))).keys()
      put = keys.map(key => @put(@original, key, :same, spot_after(previous(keys, key))))
      @ann_patches(Edits { put })
    }
    :ann_removes(names) =>
      @ann_patches(Edits { remove: among(hers, names.map(name => key_of(name))) })
    :ann_removes_and_puts_back(names) => {
      remove = among(hers, names.map(name => key_of(name)))
      put = remove.map(key => @put(@original, key, :same, spot_after(previous(hers, key))))
      @ann_patches(Edits { remove })
      for each in put { @ann_patches(Edits { put: [each] }) }
    }
    :bo_sends(name, wording, asked) =>
      @bo_patches(Edits { put: [@put(@version, key_of(name), wording, asked.spot())] })
    :bo_rewords(name) => @play(:bo_sends(name, :new, :unsaid))
    :bo_adds(earlier) => {
      key = ingredient_key("extra{@turn}")
      @bo_patches(Edits { put: [@put(@version, key, :new, :after(key_of(earlier)))] })
    }
    :bo_removes(name) => @bo_removes(key_of(name))
    :bo_reverts(name) => @bo_patches(Edits { revert: [key_of(name)] })
    :bo_uses(name) => {
      words = Words { text: "Stir", needs: [copy name.name] }
      @bo_patches(Edits { put: [Put { key: step_key("stir"), words }] })
    }
    :hide_or_show => if @is_followed() {
      before = order_of(@version)
      @version = @version.after_loss(:hidden)
      expect order_of(@version) == before
    } else {
      @follow(moved: hers)
    }
  }
}

test "a version keeps to the rules of order, whatever either cook does" (actions: [Action; 40]) {
  var trial = set_up()
  for action in actions { trial.play(action) }
  expect order_of(trial.version.after_loss(:deleted)) == order_of(trial.version)
}

test "a line whose key is missing isn't taken along by two that go back elsewhere" {
  var trial = set_up()
  for name in [Name.a, :b, :c] { trial.play(:bo_rewords(name)) }
  trial.play(:ann_removes([:a, :b, :c]))
  trial.play(:ann_sends_in_order([:d, :a, :b]))
  expect order_of(trial.version) == [Name.c, :d, :a, :b].map(name => key_of(name))
}
