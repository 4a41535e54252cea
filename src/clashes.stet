// Finds the variants that can't be shown together.
//
// Variants are only compared in pairs, so the rules are cautious enough that any number of them fit
// together if each two do. That's why taking an offer off one block clashes with whatever mentions
// that offer on the route, even if another block still states it: a third variant may remove that.
import json { Json }
import ./base { Base, Effect }
import ./edits { Edit, Target }
import ./faults { Fault, Offering, Place }
import ./pages { Spot }

type Stance = states(Text) | requires | withdraws

// The blocks where a variant takes one stance on an offer. `spot` is all of their pages together.
data Mention { stance: Stance, spot: Spot, blocks: List<(Place, Spot)> }

// All that a variant writes, and what it does with each offer.
pub type Footprint { targets: List<Target> = [], mentions: Map<Text, List<Mention>> = Map() }

// A variant states and requires whatever the blocks that it edits do, once it has edited them.
pub fn footprint(changes: [Edit], base: Base) -> Footprint fails Fault {
  effects = base.try_edits(changes)
  var found = Footprint { targets: changes.flat_map(change => change.targets()) }
  var withdrawn = Map<Text, Spot>()
  for _, Effect { was, now } in effects {
    for offer, terms in now.offers.states { found.mention(offer, now, :states(terms)) }
    for offer in now.offers.requires { found.mention(offer, now, :requires) }
    for offer, _ in was.states {
      if now.offers.states.has(offer) { continue }

      found.mention(offer, now, :withdraws)
      withdrawn[offer] = now.spot.union(withdrawn.get(offer) else now.spot)
    }
  }

  // A block that needed a withdrawn offer now leans on the other blocks that state it, so the
  // variant takes on that block's requirement.
  for block in base.offerings {
    for offer in block.offers.requires {
      if withdrawn.get(offer) is some(spot)
          and spot.joins(block.spot)
          and not effects.has(block.place) {
        found.mention(offer, block, :requires)
      }
    }
  }

  found
}

fn Footprint.mention(edit self, offer: Str, block: Offering, stance: Stance) {
  edit known = @mentions.get_or_insert(offer, [])
  edit alike = known.first_where(it => it.stance == stance) else return known.push(Mention {
    stance,
    spot: block.spot,
    blocks: [(block.place, block.spot)],
  })

  // One block of each page is enough to explain a clash.
  if not alike.spot.page.meets(block.spot.page) { alike.blocks.push((block.place, block.spot)) }
  alike.spot = alike.spot.union(block.spot)
}

pub type Kind = overwrite | contradicted_offer | withdrawn_offer | recorded
pub Kind is Json

pub data Clash { kind: Kind, reason: Text }

// Returns the first reason that the two variants can't be shown together.
pub fn between(a: Footprint, b: Footprint) -> Clash? {
  claim if result is none {
    every mine in a.targets {
      every theirs in b.targets { not mine.overlaps(theirs) }
    }
  }

  for mine in a.targets {
    if b.targets.any(theirs => mine.overlaps(theirs)) {
      return Clash { kind: :overwrite, reason: "both change {mine.text()}" }
    }
  }

  for offer, mentions in a.mentions {
    others = b.mentions.get(offer) else continue
    for mine in mentions {
      for theirs in others {
        if mine.spot.joins(theirs.spot) and opposition(mine.stance, theirs.stance) is some(kind) {
          (here, there) = mine.meeting(theirs)
          return Clash {
            kind,
            reason: "{here.text()} {mine.stance.text(offer)}, but {there.text()} {theirs.stance.text(offer)}",
          }
        }
      }
    }
  }

  none
}

fn opposition(a: Stance, b: Stance) -> Kind? {
  match (a, b) {
    (:states(mine), :states(theirs)) => if mine == theirs { none } else { :contradicted_offer }
    (:withdraws, :states(_) | :requires) | (:states(_) | :requires, :withdraws) => :withdrawn_offer
    (:requires, :states(_) | :requires) | (:states(_), :requires) | (:withdraws, :withdraws) => none
  }
}

// A block of each that's on one route with the other.
fn Mention.meeting(self, other: Mention) -> (Place, Place) {
  (here, spot) = @blocks.first_where(((_, it)) => it.joins(other.spot)) else panic("they join")
  (there, _) = other.blocks.first_where(((_, it)) => it.joins(spot)) else panic("they join")
  (here, there)
}

fn Stance.text(self, offer: Str) -> Text {
  match self {
    :states(terms) => "states {offer} as '{terms}'"
    :requires => "requires {offer}"
    :withdraws => "no longer offers {offer}"
  }
}
