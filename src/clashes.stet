// Finds the variants that can't be shown together.
//
// Variants are only compared in pairs, so the rules are cautious enough that any number of them fit
// together if each two do. That's why taking an offer off one block clashes with whatever mentions
// that offer on the route, even if another block still states it: a third variant may remove that.
import json { Json }
import ./base { Base, Effect }
import ./edits { Edit, Target }
import ./faults { Fault, Offering, Place }
import ./pages { Spot }

type Stance = states(Text) | requires | withdraws

// The blocks where a variant takes one stance on an offer. `spot` is all of their pages together.
data Mention { stance: Stance, spot: Spot, blocks: List<(Place, Spot)> }

// All that a variant writes, and what it does with each offer.
pub type Footprint { targets: List<Target> = [], mentions: Map<Text, List<Mention>> = Map() }

// A variant states and requires whatever the blocks that it edits do, once it has edited them.
pub fn footprint(changes: [Edit], base: Base) -> Footprint fails Fault {
  claim succeeds == (base.try_edits(changes) succeeds)
  claim if succeeds {
    result.targets == changes.flat_map(change => change.targets())
  }

  claim if succeeds and base.try_edits(changes) returns effects {
    every _, effect in effects { result.accounts_for(effect) }
  }

  effects = base.try_edits(changes)
  var found = Footprint { targets: changes.flat_map(change => change.targets()) }
  var withdrawn = Map<Text, Spot>()
  for _, effect in effects {
    invariant every place, done in effects { _rest.has(place) or found.accounts_for(done) }

    found.add(effect, edit withdrawn)
  }

  // A block that needed a withdrawn offer now leans on the other blocks that state it, so the
  // variant takes on that block's requirement.
  spec own = found
  for block in base.offerings {
    invariant found.extends(own)

    for offer in block.offers.requires {
      invariant found.extends(own)

      if withdrawn.get(offer) is some(spot)
          and spot.joins(block.spot)
          and not effects.has(block.place)
          and not found.has_just_required_twice(offer, block.spot) {
        found.mention(offer, block, :requires)
      }
    }
  }

  found
}

// Thousands of blocks may need one offer. Two on each page are enough to keep, since one of them is
// always different from the block where another variant withdraws it.
fn Footprint.has_just_required_twice(self, offer: Str, spot: Spot) -> Bool {
  known = @mentions.get(offer) else return false
  required = known.first_where(it => it.stance is :requires) else return false
  required.blocks.last_items(2) is [(first, here), (second, there)]
    and first != second
    and here == spot
    and there == spot
}

// Whether it takes this stance on the offer in this block.
spec fn Footprint.takes(self, stance: Stance, offer: Text, block: (Place, Spot)) -> Bool {
  opaque

  @mentions.get(offer) is some(known) and any it in known {
    it.stance == stance and it.spot.covers(block.1) and it.blocks.has(block)
  }
}

spec fn Footprint.accounts_for(self, effect: Effect) -> Bool {
  Effect { was, now } = effect
  (every offer, terms in now.offers.states { @takes(:states(terms), offer, (now.place, now.spot)) })
    and (every offer in now.offers.requires { @takes(:requires, offer, (now.place, now.spot)) })
    and (every offer, _ in was.states {
      now.offers.states.has(offer) or @takes(:withdraws, offer, (now.place, now.spot))
    })
}

spec fn Footprint.extends(self, earlier: Footprint) -> Bool {
  @targets == earlier.targets and every stance: Stance {
    every offer: Text {
      every block: (Place, Spot) {
        if earlier.takes(stance, offer, block) { @takes(stance, offer, block) }
      }
    }
  }
}

// `withdrawn` gathers the pages where each offer is withdrawn.
fn Footprint.add(edit self, effect: Effect, edit withdrawn: Map<Text, Spot>) {
  claim @extends(old self) and @accounts_for(effect)

  Effect { was, now } = effect
  for offer, terms in now.offers.states {
    invariant every done, stated in now.offers.states {
      _rest.has(done) or @takes(:states(stated), done, (now.place, now.spot))
    }

    @mention(offer, now, :states(terms))
  }

  spec with_statements = self
  for at, offer in now.offers.requires {
    invariant @extends(with_statements)
    invariant every done in now.offers.requires[..at] {
      @takes(:requires, done, (now.place, now.spot))
    }

    @mention(offer, now, :requires)
  }

  for offer, _ in was.states {
    invariant every done, _ in was.states {
      _rest.has(done)
        or now.offers.states.has(done)
        or @takes(:withdraws, done, (now.place, now.spot))
    }

    if now.offers.states.has(offer) { continue }

    @mention(offer, now, :withdraws)
    withdrawn[offer] = now.spot.union(withdrawn.get(offer) else now.spot)
  }
}

fn Footprint.mention(edit self, offer: Str, block: Offering, stance: Stance) {
  claim @extends(old self) and @takes(stance, offer, (block.place, block.spot))

  edit known = @mentions.get_or_insert(offer, [])
  edit alike = known.first_where(it => it.stance == stance) else return known.push(Mention {
    stance,
    spot: block.spot,
    blocks: [(block.place, block.spot)],
  })

  alike.blocks.push((block.place, block.spot))
  alike.spot = alike.spot.union(block.spot)
}

pub type Kind = overwrite | contradicted_offer | withdrawn_offer | recorded
pub Kind is Json

pub data Clash { kind: Kind, reason: Text }

// They write the same part of a block, or one of them adds or removes that block.
spec fn overwrite(a: Footprint, b: Footprint) -> Bool {
  any mine in a.targets {
    any theirs in b.targets {
      mine.place.page == theirs.place.page
        and mine.place.block == theirs.place.block
        and (mine.part == theirs.part or mine.part is :whole or theirs.part is :whole)
    }
  }
}

// Just one of them withdraws the offer, or they state different terms for it.
spec fn Stance.opposes(self, other: Stance) -> Bool {
  (self is :withdraws) != (other is :withdraws)
    or (self is :states(mine) and other is :states(theirs) and mine != theirs)
}

spec fn disagree(mentions: [Mention], others: [Mention]) -> Bool {
  any mine in mentions {
    any theirs in others {
      mine.spot.joins(theirs.spot) and mine.stance.opposes(theirs.stance)
    }
  }
}

pub spec fn Footprint.clashes_with(self, other: Footprint) -> Bool {
  opaque

  overwrite(self, other) or any offer, mentions in @mentions {
    other.mentions.get(offer) is some(others) and disagree(mentions, others)
  }
}

pub proof fn clashes_are_mutual(a: Footprint, b: Footprint) {
  claim a.clashes_with(b) == b.clashes_with(a)
}

// Returns the first reason that the two variants can't be shown together.
pub fn between(a: Footprint, b: Footprint) -> Clash? {
  claim (result is not none) == a.clashes_with(b)

  for mine in a.targets {
    if b.targets.any(theirs => mine.overlaps(theirs)) {
      return Clash { kind: :overwrite, reason: "both change {mine.text()}" }
    }
  }

  for offer, mentions in a.mentions {
    others = b.mentions.get(offer) else continue
    for at, mine in mentions {
      invariant not disagree(mentions[..at], others)

      for theirs in others {
        if mine.spot.joins(theirs.spot) and opposition(mine.stance, theirs.stance) is some(kind) {
          (here, there) = mine.meeting(theirs)
          return Clash {
            kind,
            reason: disagreement(offer, here, mine.stance, there, theirs.stance),
          }
        }
      }
    }
  }

  none
}

fn opposition(a: Stance, b: Stance) -> Kind? {
  claim (result is not none) == a.opposes(b)
  claim (result == :withdrawn_offer) == ((a is :withdraws) != (b is :withdraws))

  match (a, b) {
    (:states(mine), :states(theirs)) => if mine == theirs { none } else { :contradicted_offer }
    (:withdraws, :states(_) | :requires) | (:states(_) | :requires, :withdraws) => :withdrawn_offer
    (:requires, :states(_) | :requires) | (:states(_), :requires) | (:withdraws, :withdraws) => none
  }
}

// A block of each that's on one route with the other.
fn Mention.meeting(self, other: Mention) -> (Place, Place) {
  (here, spot) = @blocks.first_where(((_, it)) => it.joins(other.spot)) else panic("they join")
  (there, _) = other.blocks.first_where(((_, it)) => it.joins(spot)) else panic("they join")
  (here, there)
}

fn disagreement(offer: Str, here: Place, mine: Stance, there: Place, theirs: Stance) -> Text {
  "{here.text()} {mine.text(offer)}, but {there.text()} {theirs.text(offer)}"
}

fn Stance.text(self, offer: Str) -> Text {
  match self {
    :states(terms) => "states {offer} as '{terms}'"
    :requires => "requires {offer}"
    :withdraws => "no longer offers {offer}"
  }
}

// ## The clashes that outlast a win
// A rival can replace the winner's own block, and its preview shows that. But it can't contradict
// the winner from another block.

// One of them withdraws an offer that the other states or requires in a different block on that
// route.
pub spec fn Footprint.contradicts(self, other: Footprint) -> Bool {
  opaque

  any offer, mentions in @mentions {
    other.mentions.get(offer) is some(others) and any mine in mentions {
      any theirs in others { mine.contradicts(theirs) }
    }
  }
}

spec fn Mention.contradicts(self, other: Mention) -> Bool {
  @spot.joins(other.spot)
    and (@stance is :withdraws) != (other.stance is :withdraws)
    and @meets_apart(other)
}

spec fn Mention.meets_apart(self, other: Mention) -> Bool {
  opaque

  any (here, spot) in @blocks {
    any (there, other_spot) in other.blocks { here != there and spot.joins(other_spot) }
  }
}

// So whatever a winner bars, it also pauses.
pub proof fn a_contradiction_is_a_clash(a: Footprint, b: Footprint) {
  claim if a.contradicts(b) { a.clashes_with(b) }
}

// Returns the first way in which the two variants contradict each other.
pub fn contradiction(a: Footprint, b: Footprint) -> Text? {
  claim (result is not none) == a.contradicts(b)

  for offer, mentions in a.mentions {
    others = b.mentions.get(offer) else continue
    for at, mine in mentions {
      invariant every done in mentions[..at] {
        every theirs in others { not done.contradicts(theirs) }
      }

      for theirs in others {
        if mine.spot.joins(theirs.spot)
            and opposition(mine.stance, theirs.stance) == :withdrawn_offer
            and mine.meeting_apart(theirs) is some((here, there)) {
          return disagreement(offer, here, mine.stance, there, theirs.stance)
        }
      }
    }
  }

  none
}

// A block of each that's on one route with the other, and isn't the same block.
fn Mention.meeting_apart(self, other: Mention) -> (Place, Place)? {
  claim (result is not none) == @meets_apart(other)

  for (here, spot) in @blocks {
    for (there, other_spot) in other.blocks {
      if spot.joins(other_spot) and here != there { return (here, there) }
    }
  }

  none
}

// ## The harm that a clash prevents

// `mine` states or requires the offer, and `theirs` stops stating it, or the two state it with
// different terms.
spec fn undermines(theirs: Effect, mine: Effect, offer: Text) -> Bool {
  (kept, changed) = (mine.now.offers, theirs.now.offers)
  match changed.states.get(offer) {
    some(terms) => kept.states.get(offer) is some(promised) and promised != terms
    none => theirs.was.states.has(offer) and (kept.states.has(offer) or kept.requires.has(offer))
  }
}

// A headline that states or requires a trial always clashes with removing the trial's button from
// its route, or with stating other terms there. The first is a contradiction too, whichever wins.
pub proof fn undermining_an_offer_is_a_clash(
  a: [Edit],
  b: [Edit],
  base: Base,
  mine: Effect,
  theirs: Effect,
  offer: Text,
) {
  require mine.now.spot.joins(theirs.now.spot) and undermines(theirs, mine, offer)
  claim if base.try_edits(a) returns effects
      and base.try_edits(b) returns others
      and (any _, effect in effects { identical(effect, mine) })
      and (any _, effect in others { identical(effect, theirs) })
      and footprint(a, base) returns first
      and footprint(b, base) returns second {
    first.clashes_with(second)
      and if mine.now.place != theirs.now.place and not theirs.now.offers.states.has(offer) {
        first.contradicts(second) and second.contradicts(first)
      }
  }

  if footprint(a, base) returns first
      and footprint(b, base) returns second
      and first.accounts_for(mine)
      and second.accounts_for(theirs) {
    stance: Stance = if mine.now.offers.states.get(offer) is some(terms) {
      :states(terms)
    } else {
      :requires
    }

    other: Stance = if theirs.now.offers.states.get(offer) is some(terms) {
      :states(terms)
    } else {
      :withdraws
    }

    opposed_stances_clash(
      first,
      second,
      stance,
      other,
      offer,
      (mine.now.place, mine.now.spot),
      (theirs.now.place, theirs.now.spot),
    )
  }
}

proof fn opposed_stances_clash(
  a: Footprint,
  b: Footprint,
  stance: Stance,
  other: Stance,
  offer: Text,
  here: (Place, Spot),
  there: (Place, Spot),
) {
  require a.takes(stance, offer, here), b.takes(other, offer, there)
  require stance.opposes(other), here.1.joins(there.1)
  claim a.clashes_with(b)
  claim if other is :withdraws and here.0 != there.0 { a.contradicts(b) and b.contradicts(a) }

  if a.mentions.get(offer) is some(known)
      and b.mentions.get(offer) is some(rivals)
      and known.first_where(
        it => it.stance == stance and it.spot.covers(here.1) and it.blocks.has(here)
      ) is some(mine)
      and rivals.first_where(
        it => it.stance == other and it.spot.covers(there.1) and it.blocks.has(there)
      ) is some(theirs) {
    pages.wholes_join_if_parts_do(mine.spot, here.1, theirs.spot, there.1)
  }
}
