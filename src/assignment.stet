// Decides which experiments a visitor joins, and which they bring from a previous id.
import sha256
import ./audience { Attributes, Audience }
import ./experiment { Weight }
import ./pages { Name }

pub data Share { variant: Name, weight: Weight }
pub data Entry { id: Text, audience: Audience, shares: List<Share> }

// `live` has every running or paused experiment, with those that it gives way to.
pub data Lineup { running: List<Entry> = [], live: Map<Text, List<Text>> = Map() }

// A visitor's variant of each experiment that they've joined. Throughout a visit, these have the
// same names:
// - `held` is what's saved for the visitor.
// - `previous_held` is what's saved for `previous`, which is always an id.
// - `brought` is `held` along with what's carried over from `previous_held`.
// - `joined` is `brought` once they've joined what they can, and left what has ended.
pub type Assignments = Map<Text, Name>

// Whether `id` is withheld from a visitor who is in both.
fn Lineup.gives_way_to(self, id: Str, other: Str) -> Bool {
  @live.get(id) is some(excluded) and excluded.has(other)
}

pub fn Lineup.keeps_apart(self, a: Str, b: Str) -> Bool {
  @gives_way_to(a, b) or @gives_way_to(b, a)
}

// Whether one of these that hasn't ended is kept apart from `id`.
fn Lineup.has_rival(self, assignments: Assignments, id: Str) -> Bool {
  claim result == any other, _ in assignments { @live.has(other) and @keeps_apart(id, other) }

  assignments.any((other, _) => @live.has(other) and @keeps_apart(id, other))
}

// The visitor's assignments, once they've taken over those of an id that they had before. One that
// an experiment of their own gives way to is left behind, since it would take that one's place.
pub fn Lineup.carry_over(self, held: Assignments, previous_held: Assignments) -> Assignments {
  claim every id: Text {
    result.get(id)
      == if held.has(id) or not @live.has(id) or any own, _ in held { @gives_way_to(own, id) } {
        held.get(id)
      } else {
        previous_held.get(id)
      }
  }

  var brought = copy held
  for id, variant in previous_held {
    if @live.has(id) and not held.has(id) and held.all((own, _) => not @gives_way_to(own, id)) {
      brought[id] = variant
    }
  }

  brought
}

// The visitor's assignments, once they've joined what they can and left what has ended.
// `previous_held` includes any that were left behind.
pub fn Lineup.enroll(
  self,
  visitor: Str,
  attributes: Attributes,
  brought: Assignments,
  previous_held: Assignments = Map(),
) -> Assignments {
  // An assignment lasts as long as its experiment.
  claim every id, variant in brought {
    if @live.has(id) { result.get(id) == variant }
  }

  // A visitor only joins a running experiment that's meant for them, and that's compatible with
  // all of their others, and with their previous id's.
  claim every id, _ in result {
    brought.has(id) or any entry in @running {
      entry.id == id and audience.admits(entry.audience, attributes)
    }
  }

  claim every id, _ in result {
    every other, _ in result {
      brought.has(id) or id == other or not @keeps_apart(id, other)
    }
  }

  claim every id, _ in result {
    every other, _ in previous_held {
      brought.has(id) or not @live.has(other) or not @keeps_apart(id, other)
    }
  }

  // They get one of its own variants.
  claim every id, variant in result {
    brought.get(id) == variant or any entry in @running {
      entry.id == id and any share in entry.shares { share.variant == variant }
    }
  }

  // They join every such experiment.
  claim every entry in @running {
    if audience.admits(entry.audience, attributes) {
      result.has(entry.id)
        or (any other, _ in result { @keeps_apart(entry.id, other) })
        or any other, _ in previous_held { @live.has(other) and @keeps_apart(entry.id, other) }
    }
  }

  var joined = copy brought
  joined.retain((id, _) => @live.has(id))

  // Each visitor meets the experiments in an order of their own, so that two which exclude each
  // other get equal shares of new visitors.
  var waiting = @running.filter(entry => {
    not joined.has(entry.id)
      and audience.admits(entry.audience, attributes)
      and not @has_rival(previous_held, entry.id)
  })

  waiting.sort_by_int(entry => draw("order", entry.id, visitor))
  for entry in waiting {
    if not joined.has(entry.id) and joined.all((other, _) => not @keeps_apart(entry.id, other)) {
      joined[entry.id] = entry.variant_for(visitor)
    }
  }

  joined
}

// What's left behind can't be joined in the same visit, since it excludes one of the visitor's own.
pub proof fn nothing_left_behind_is_joined(
  lineup: Lineup,
  visitor: Str,
  attributes: Attributes,
  held: Assignments,
  previous_held: Assignments,
) {
  require every entry in lineup.running { lineup.live.has(entry.id) }
  claim if lineup.carry_over(held, previous_held) returns brought
      and lineup.enroll(visitor, attributes, brought, previous_held) returns joined {
    every id, _ in joined { brought.has(id) or not previous_held.has(id) }
  }
}

fn Entry.variant_for(self, visitor: Str) -> Name {
  claim any share in @shares { share.variant == result }

  var left = draw("variant", @id, visitor) % @shares.sum(share => share.weight)
  for share in @shares {
    if left < share.weight { return share.variant }
    left -= share.weight
  }

  panic("the draw is less than the sum of the weights")
}

// A number that looks random, and is always the same for these arguments.
fn draw(purpose: Str, experiment: Str, visitor: Str) -> Int {
  digest = sha256.sha256("{purpose} {experiment} {visitor}")
  Int((digest.be64(0) else panic("a digest has 32 bytes")) >> 1)
}
