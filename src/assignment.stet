// Decides which experiments a visitor joins, and which of those they're shown.
import sha256
import ./audience { Attributes, Audience }
import ./experiment { Weight }
import ./pages { Name }

pub data Share { variant: Name, weight: Weight }
pub data Entry { id: Text, audience: Audience, shares: List<Share> }

// `running` is in the order of launch. `live` has every running or paused experiment, with those
// that it excludes.
pub data Lineup { running: List<Entry> = [], live: Map<Text, List<Text>> = Map() }

// A visitor's variant of each experiment that they've joined.
pub type Assignments = Map<Text, Name>

fn Lineup.lists(self, id: Str, other: Str) -> Bool {
  @live.get(id) is some(excluded) and excluded.has(other)
}

pub fn Lineup.keeps_apart(self, a: Str, b: Str) -> Bool { @lists(a, b) or @lists(b, a) }

// The visitor's assignments, once they've joined what they can and left what has ended.
pub fn Lineup.enroll(self, visitor: Str, attributes: Attributes, held: Assignments) -> Assignments {
  // An assignment lasts as long as its experiment.
  claim every id, variant in held {
    if @live.has(id) { result.get(id) == variant }
  }

  // A visitor only joins a running experiment that's meant for them, and that's compatible with
  // all of their others.
  claim every id, _ in result {
    held.has(id) or any entry in @running {
      entry.id == id and audience.admits(entry.audience, attributes)
    }
  }

  claim every id, _ in result {
    every other, _ in result { held.has(id) or id == other or not @keeps_apart(id, other) }
  }

  // They get one of its own variants.
  claim every id, variant in result {
    held.get(id) == variant or any entry in @running {
      entry.id == id and any share in entry.shares { share.variant == variant }
    }
  }

  // They join every such experiment.
  claim every entry in @running {
    if audience.admits(entry.audience, attributes) {
      result.has(entry.id) or any other, _ in result { @keeps_apart(entry.id, other) }
    }
  }

  var joined = copy held
  joined.retain((id, _) => @live.has(id))

  // Each visitor meets the experiments in an order of their own, so that two which exclude each
  // other get equal shares of new visitors.
  var waiting = @running.filter(
    entry => not joined.has(entry.id) and audience.admits(entry.audience, attributes)
  )
  waiting.sort_by_int(entry => draw("order", entry.id, visitor))
  for entry in waiting {
    if not joined.has(entry.id) and joined.all((other, _) => not @keeps_apart(entry.id, other)) {
      joined[entry.id] = entry.variant_for(visitor)
    }
  }

  joined
}

fn Entry.variant_for(self, visitor: Str) -> Name {
  claim any share in @shares { share.variant == result }

  var left = draw("variant", @id, visitor) % @shares.sum(share => share.weight)
  for share in @shares {
    if left < share.weight { return share.variant }
    left -= share.weight
  }

  panic("the draw is less than the sum of the weights")
}

// A number that looks random, and is always the same for these arguments.
fn draw(purpose: Str, experiment: Str, visitor: Str) -> Int {
  digest = sha256.sha256("{purpose} {experiment} {visitor}")
  Int((digest.be64(0) else panic("a digest has 32 bytes")) >> 1)
}

// Says for each running experiment whether the visitor is shown it. They can hold two that were
// only found to collide later, and then see the one that was launched first.
pub fn Lineup.shown(self, held: Assignments) -> List<Bool> {
  claim result.size == @running.size and @shows_just(held, result)

  // Nobody is shown two experiments that exclude each other.
  claim every i in 0..result.size {
    every j in 0..result.size {
      if i != j and result[i] and result[j] { not @keeps_apart(@running[i].id, @running[j].id) }
    }
  }

  var shown = List<Bool>()
  for entry in @running {
    is_blocked = @is_blocked(entry.id, shown)
    shown.push(held.has(entry.id) and not is_blocked)
  }

  shown
}

fn Lineup.is_blocked(self, id: Str, shown: [Bool]) -> Bool {
  require shown.size <= @running.size
  claim result == any j in 0..shown.size { shown[j] and @keeps_apart(id, @running[j].id) }

  for j, is_shown in shown {
    if is_shown and @keeps_apart(id, @running[j].id) { return true }
  }

  false
}

spec fn Lineup.shows_just(self, held: Assignments, shown: [Bool]) -> Bool {
  shown.size <= @running.size and every i in 0..shown.size {
    shown[i]
      == (held.has(@running[i].id) and every j in 0..i {
        not (shown[j] and @keeps_apart(@running[i].id, @running[j].id))
      })
  }
}

// Whether `after` is `before` with one more experiment running, whatever that one excludes.
pub spec fn is_launch(before: Lineup, after: Lineup, id: Text) -> Bool {
  after.running.size == before.running.size + 1 and every i in 0..before.running.size {
    running = before.running[i].id
    running != id
      and after.running[i].id == running
      and before.live.has(running)
      and after.live.get(running) == before.live.get(running)
  }
}

// Whatever a visitor was shown before a launch, they're shown after it, in the same variant.
pub proof fn a_launch_changes_no_assignment(
  before: Lineup,
  after: Lineup,
  id: Text,
  visitor: Str,
  attributes: Attributes,
  held: Assignments,
) {
  require is_launch(before, after, id)

  claim if after.enroll(visitor, attributes, held) returns joined {
    every i in 0..before.running.size {
      kept = before.running[i].id
      if before.shown(held)[i] {
        after.shown(joined)[i] and joined.get(kept) == held.get(kept)
      }
    }
  }

  if after.enroll(visitor, attributes, held) returns joined {
    (was, now) = (before.shown(held), after.shown(joined))
    shown_alike(before, after, id, held, joined, was, now, was.size)
  }
}

// By induction on the order of launch: only an earlier experiment can block a later one, and one
// that the visitor has just joined blocks nothing that they hold.
proof fn shown_alike(
  before: Lineup,
  after: Lineup,
  id: Text,
  held: Assignments,
  joined: Assignments,
  was: [Bool],
  now: [Bool],
  count: Int,
) {
  require is_launch(before, after, id), 0 <= count <= before.running.size
  require was.size == before.running.size and before.shows_just(held, was)
  require now.size == after.running.size and after.shows_just(joined, now)
  require every kept, _ in held {
    if after.live.has(kept) { joined.has(kept) }
  }

  require every new, _ in joined {
    every other, _ in joined {
      held.has(new) or new == other or not after.keeps_apart(new, other)
    }
  }

  claim every i in 0..count {
    if held.has(before.running[i].id) { was[i] == now[i] }
  }

  if count > 0 {
    shown_alike(before, after, id, held, joined, was, now, count - 1)
  }
}
