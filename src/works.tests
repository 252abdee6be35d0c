import random
import sim
import /test/helpers { ids_from }
import ./pair { Pair }

const lazy = Limits { small_work: 0, restamped_at_once: 0 }

fn works_of(ids: [u64], limits: Limits) -> Works {
  var works = Works(0, limits)
  for id in ids { _ = works.add(id) }
  works
}

fn Works.join(edit self, duplicate: u64, into: u64) -> ignorable Number {
  retired = @record(duplicate) else panic("it was added")
  survivor = @record(into) else panic("it was added")
  @merge(duplicate, into, retired, survivor)
}

// Merges each identifier into the next, and returns the merges.
fn Works.chain(edit self, first: u64, last: u64) -> List<Number> {
  var merges = List<Number>()
  for id in first..last { merges.push(@join(id, id + 1)) }
  merges
}

// How many slots and stamps a lookup reads once its probe has found the first.
fn Works.lookups(self, id: u64) -> Int {
  var place = Place { id, at: @slots.at(id) }, count = 1
  while @stamps.target(@slots.shortcut(place.at)) is none {
    place = @next(place)
    count += 2
  }

  count + Int(not @slots.shortcut(place.at).is_direct())
}

fn Works.links(self) -> List<Number> {
  List.filled_by(@size(), id => @slots.link(@slots.at(u64(id))))
}

test "an alias takes one lookup in a small work and two in a large one, even after an undo" {
  var works = works_of(ids_from(0, 100), Limits {})
  _ = works.chain(0, 9)
  merges = works.chain(10, 99)
  for id in u64(0)..100 {
    expect works.lookups(id) == if id < 10 { 1 } else { 2 }
  }

  _ = works.undo([merges[9], merges[50]])
  for id in u64(0)..100 {
    expect works.lookups(id) == if id < 20 { 1 } else { 2 }
  }
}

// A chain from 0 to 50 that was merged into a longer one, and has an expired stamp. The table only
// has such a chain partway through an undo, so this sets the stamps itself.
fn expired_chain() -> Works {
  var works = works_of(ids_from(0, 111), lazy)
  _ = works.chain(0, 50)
  _ = works.chain(51, 110)
  works.join(50, 51)
  expired = works.stamps.issue()
  for id in u64(0)..50 { works.slots.set_shortcut(works.slots.at(id), expired) }
  works
}

test "one lookup shortens a whole chain, and leaves its links alone" {
  var works = expired_chain()
  links = works.links()
  expect works.lookups(0) == 102
  expect works.resolve(0) == 110
  for id in u64(0)..=110 { expect works.lookups(id) == 2 }
  expect works.links() == links
}

test "a shortcut still helps after the table grows and its target is merged away" {
  var works = expired_chain()
  _ = works.resolve(0)
  for id in u64(111)..400 { _ = works.add(id) }
  works.join(110, 111)
  expect works.lookups(0) == 2 and works.peek(0) == 111
}

test "an undo leaves current shortcuts in both remnants, and in other works" {
  var works = works_of(ids_from(0, 30), lazy)
  _ = works.chain(0, 9)
  merges = works.chain(10, 29)
  _ = works.undo([merges[9]])
  for id in u64(0)..30 { expect works.lookups(id) == 2 }
}

test "cutting a few thousand aliases off a huge work leaves the rest their shortcuts" {
  var works = works_of(ids_from(0, 20_000), Limits {})
  merges = works.chain(0, 19_999)
  _ = works.undo([merges[15_000]])
  expect works.lookups(0) == 2 and works.peek(0) == 15_000
}

test "a caller who can only read doesn't walk a long chain that was merged into another" {
  var works = works_of(ids_from(0, 10_000), Limits {})
  _ = works.chain(0, 4999)
  _ = works.chain(5000, 9999)
  works.join(0, 5000)
  expect works.peek(0) == 9999 and works.lookups(0) == 2
}

test "making and undoing a merge again and again doesn't use up stamps" {
  var works = works_of(ids_from(0, 60), Limits {})
  _ = works.chain(0, 29)
  _ = works.chain(30, 59)
  for _ in 0..10 { _ = works.undo([works.join(0, 30)]) }
  expect works.stamps.size() == 2
}

// The identifiers that a lookup would visit if there were no shortcuts.
fn Works.path_by_links(self, start: u64) -> List<u64> {
  var path: List<u64> = [start], id = start
  while @peek(id) != id {
    entry = @history.entry(@slots.link(@slots.at(id)))
    expect entry.status is :effective and entry.retired == id
    id = entry.into
    expect not path.has(id)
    path.push(id)
  }

  path
}

// A small work's count is only there to say when it needs a stamp, so no claim covers it.
fn Works.expect_counted(self, id: u64) {
  at = @slots.at(@peek(id) else panic("it was added"))
  if not @slots.shortcut(at).is_direct() { return }
  count = @history.count(@slots.link(at))
  expect count == @merges(id)?.size and count <= @limits.small_work
}

type LowLimit = Int where 0 <= it <= 4

test "links never loop, and a current shortcut leads where they do" (
  seed: u64,
  small_work: LowLimit,
  restamped_at_once: LowLimit,
) {
  var rng = random.new(seed), in_force = List<Number>()
  var works = works_of(ids_from(0, 1), Limits { small_work, restamped_at_once })
  for _ in 0..120 {
    (a, b) = (u64(rng.below(works.size())), u64(rng.below(works.size())))
    match rng.below(6) {
      0 => _ = works.add(u64(works.size()))
      1 => _ = works.resolve(a)
      2 | 3 if not in_force.is_empty() => {
        _ = works.undo([in_force.swap_remove(rng.below(in_force.size))])
      }
      else => in_force.push(works.join(a, b))
    }

    for id in 0..u64(works.size()) {
      expect works.path_by_links(id).last() == works.peek(id)
      works.expect_counted(id)
    }
  }
}

const drawn_size = 300

// Makes a run of merges, as a chain, as a star or at random, or undoes one merge or many.
fn Works.take_drawn_step(edit self, edit rng: random.Rng, edit in_force: List<Number>) {
  if in_force.is_empty() or rng.chance(0.25) {
    for (duplicate, into) in drawn_merges(edit rng) { in_force.push(@join(duplicate, into)) }
    return
  }

  mistakes = drawn_mistakes(edit rng, edit in_force)
  if rng.chance(0.8) {
    _ = @undo(mistakes)
  } else {
    for number in reverse mistakes { _ = @undo([number]) }
  }
}

fn drawn_merges(edit rng: random.Rng) -> List<Pair> {
  first = rng.below(drawn_size - 1)
  shape = rng.below(3)
  List.filled_by(rng.between(1, min(150, drawn_size - 1 - first)), n => {
    newcomer = u64(first + n + 1)
    match shape {
      0 => (newcomer - 1, newcomer)
      1 => (newcomer, u64(first))
      else => (newcomer, u64(first + rng.below(n + 1)))
    }
  })
}

fn drawn_mistakes(edit rng: random.Rng, edit in_force: List<Number>) -> List<Number> {
  start = rng.below(in_force.size)
  end = if rng.chance(0.7) { start + 1 } else { min(start + rng.between(1, 150), in_force.size) }
  mistakes = copy in_force[start..end]
  in_force.remove_range(start, end)
  mistakes
}

test "no work holds room for many more merges than it has, however it shrank" (seed: u64) {
  var rng = random.new(seed), in_force = List<Number>()
  var works = works_of(ids_from(0, drawn_size), Limits { small_work: 2 })
  for _ in 0..12 { works.take_drawn_step(edit rng, edit in_force) }
  for id in 0..u64(drawn_size) {
    stamp = works.slots.shortcut(works.slots.at(id))
    if stamp.is_direct() or works.peek(id) != id { continue }

    // A list only shows how much room it has by whether it has to grow.
    var work = works.stamps.take_work(stamp)
    expect sim.bytes_allocated(() => work.merges.reserve(8 * work.merges.size + 16)) > 0
    works.stamps.file(stamp, work)
  }
}

fn Works.follows_link(self, id: u64) -> Bool { @lookups(id) > 2 }

test "no undo takes a current shortcut from any identifier" (seed: u64, limit: LowLimit) {
  var rng = random.new(seed), in_force = List<Number>()
  var works =
    works_of(ids_from(0, drawn_size), Limits { small_work: limit, restamped_at_once: limit })
  for _ in 0..8 { works.take_drawn_step(edit rng, edit in_force) }
  if in_force.is_empty() { return }
  short = List.filled_by(drawn_size, id => u64(id)).filter(id => not works.follows_link(id))
  _ = works.undo(drawn_mistakes(edit rng, edit in_force))
  for id in short { expect not works.follows_link(id) }
}

test "no lookup follows more than one link, even if none has shortened it" (
  seed: u64,
  limit: LowLimit,
) {
  var rng = random.new(seed), in_force = List<Number>()
  var works =
    works_of(ids_from(0, drawn_size), Limits { small_work: limit, restamped_at_once: limit })
  for _ in 0..8 {
    works.take_drawn_step(edit rng, edit in_force)
    for id in 0..u64(drawn_size) { expect works.lookups(id) <= 4 }
  }
}

test "an expired stamp stays expired when its target is merged into the old alias" {
  var works = works_of(ids_from(0, 8), lazy)
  works.join(0, 1)
  for id in u64(3)..=6 { works.join(id, 2) }
  mistake = works.join(1, 2)
  expired = works.slots.shortcut(works.slots.at(0))
  expect works.follows_link(0) and works.peek(0) == 2
  _ = works.undo([mistake])
  _ = works.undo([works.join(2, 0)])
  works.join(2, 7)
  expect works.stamps.target(expired) is none
  expect ids_from(0, 8).map(id => works.peek(id)) == [1, 1, 7, 7, 7, 7, 7, 7]
}

test "an undo that turns an expired star into a chain leaves no long walk" {
  var works = works_of(ids_from(0, 50), lazy), mistakes = List<Number>()
  for id in u64(0)..10 { mistakes.push(works.join(id, 10)) }
  _ = works.chain(0, 10)
  _ = works.chain(11, 49)
  works.join(10, 11)
  expect works.follows_link(0)
  _ = works.undo(mistakes)
  for id in u64(0)..50 { expect works.peek(id) == 49 and works.lookups(id) <= 4 }
}

test "shortening them all leaves no identifier with a link to follow" (seed: u64, limit: LowLimit) {
  var rng = random.new(seed), in_force = List<Number>()
  var works =
    works_of(ids_from(0, drawn_size), Limits { small_work: limit, restamped_at_once: limit })
  for _ in 0..8 { works.take_drawn_step(edit rng, edit in_force) }
  works.shorten_all()
  for id in 0..u64(drawn_size) { expect works.lookups(id) <= 2 }
}
