// Finds the variants that can't be shown together.
//
// Variants are only compared in pairs, so the rules are cautious enough that any number of them fit
// together if each two do. That's why taking an offer off one block clashes with whatever mentions
// that offer on the route, even if another block still states it: a third variant may remove that.
import json { Json }
import ./edits { Target }
import ./experiment { Variant }
import ./faults { Fault, Place }
import ./pages { Offers, Pages, Routes }

type Stance = states(Text) | requires | withdraws

data Mention { place: Place, stance: Stance }

// All that a variant writes, and what it does with each offer.
pub type Footprint { targets: List<Target> = [], mentions: Map<Text, List<Mention>> = Map() }

// A variant states and requires whatever the blocks that it edits do, once it has edited them.
pub fn footprint(variant: Variant, base: Pages, routes: Routes) -> Footprint fails Fault {
  edited = variant.applied_to(base, routes)
  var found = Footprint { targets: variant.edits.flat_map(change => change.targets()) }
  for change in variant.edits {
    place = change.place()
    (was, now) = (offers_at(base, place), offers_at(edited, place))
    for offer, terms in now.states { found.mention(offer, place, :states(terms)) }
    for offer in now.requires { found.mention(offer, place, :requires) }
    for offer, _ in was.states {
      if not now.states.has(offer) { found.mention(offer, place, :withdraws) }
    }
  }

  // A block that needed a withdrawn offer now leans on the other blocks that state it, so the
  // variant takes on that block's requirement.
  for name, page in edited {
    for block in page.blocks {
      for offer in block.offers.requires {
        if found.withdraws_near(offer, name, routes) {
          found.mention(offer, Place { page: name, block: block.id }, :requires)
        }
      }
    }
  }

  found
}

// A block that isn't there has none.
fn offers_at(pages: Pages, place: Place) -> Offers {
  edits.block_at(pages, place)?.offers else Offers {}
}

// Only a mention's page decides what it clashes with, so one of a kind for each page is enough.
fn Footprint.mention(edit self, offer: Str, place: Place, stance: Stance) {
  edit known = @mentions.get_or_insert(offer, [])
  if not known.any(it => it.place.page == place.page and it.stance == stance) {
    known.push(Mention { place, stance })
  }
}

fn Footprint.withdraws_near(self, offer: Str, page: Str, routes: Routes) -> Bool {
  @mentions.get(offer) is some(known)
    and known.any(it => it.stance is :withdraws and routes.join(it.place.page, page))
}

pub type Kind = overwrite | contradicted_offer | withdrawn_offer | recorded
pub Kind is Json

pub data Clash { kind: Kind, reason: Text }

// Returns the first reason that the two variants can't be shown together.
pub fn between(a: Footprint, b: Footprint, routes: Routes) -> Clash? {
  for mine in a.targets {
    if b.targets.any(theirs => mine.overlaps(theirs)) {
      return Clash { kind: :overwrite, reason: "both change {mine.text()}" }
    }
  }

  for offer, mentions in a.mentions {
    others = b.mentions.get(offer) else continue
    for mine in mentions {
      for theirs in others {
        kind = opposition(mine.stance, theirs.stance) else continue
        if routes.join(mine.place.page, theirs.place.page) {
          return Clash { kind, reason: "{mine.text(offer)}, but {theirs.text(offer)}" }
        }
      }
    }
  }

  none
}

fn opposition(a: Stance, b: Stance) -> Kind? {
  match (a, b) {
    (:states(mine), :states(theirs)) => if mine == theirs { none } else { :contradicted_offer }
    (:withdraws, :states(_) | :requires) | (:states(_) | :requires, :withdraws) => :withdrawn_offer
    (:requires, :states(_) | :requires) | (:states(_), :requires) | (:withdraws, :withdraws) => none
  }
}

fn Mention.text(self, offer: Str) -> Text {
  match @stance {
    :states(terms) => "{@place.text()} states {offer} as '{terms}'"
    :requires => "{@place.text()} requires {offer}"
    :withdraws => "{@place.text()} no longer offers {offer}"
  }
}
