// Finds the variants that lose an offer: they state it, and a save of new pages takes it off their
// route. When it's a variant that takes an offer away, clashes.stet says that it withdraws it.
//
// This doesn't ask whether a variant fits the pages. A draft that doesn't may fit again later, and
// its approval would then still stand.
import ./base { Base }
import ./edits { Edit }
import ./experiment { Plan }
import ./faults { Place }
import ./pages { Offers, Routes, Spot }

// The offers of some blocks. One that isn't here has none.
type Blocks = Map<Place, Offers>

fn states(blocks: Blocks, place: Place, offer: Str) -> Bool {
  blocks.get(place)?.states.has(offer) == true
}

fn permanent_blocks(base: Base) -> Blocks { Map.of(base.offerings, it => (it.place, it.offers)) }

// The offers that the edits leave in each block that they touch.
fn edited_blocks(changes: [Edit], permanent: Blocks) -> Blocks {
  var edited = Blocks()
  for change in changes {
    place = change.place()
    match change {
      :set_field(_) => if not edited.has(place) {
        edited[place] = permanent.get(place) else Offers {}
      }
      :set_offers(it) => edited[place] = it.offers
      :add_block(it) => edited[place] = it.block.offers
      :remove_block(_) => edited[place] = Offers {}
    }
  }

  edited
}

// ## What it means to lose an offer

spec fn share_a_route(routes: Routes, here: Place, there: Place) -> Bool {
  routes.find(here.page) is some(a) and routes.find(there.page) is some(b) and a.joins(b)
}

// One of the `edited` blocks states an offer that another block on its route stated `before`, and
// `after` that block has gone, no longer states it, or no longer shares the route.
spec fn blocks_lose_an_offer(
  edited: Blocks,
  before: Blocks,
  after: Blocks,
  was: Routes,
  now: Routes,
) -> Bool {
  opaque

  any here, mine in edited {
    any there, theirs in before {
      here != there and share_a_route(was, here, there) and any offer, _ in mine.states {
        theirs.states.has(offer)
          and not (after.get(there)?.states.has(offer) == true and share_a_route(now, here, there))
      }
    }
  }
}

// The other block may be a permanent one, or another that the same edits touch.
spec fn edits_lose_an_offer(changes: [Edit], was: Base, now: Base) -> Bool {
  opaque

  (before, after) = (permanent_blocks(was), permanent_blocks(now))
  edited = edited_blocks(changes, before)
  blocks_lose_an_offer(edited, before, after, was.routes, now.routes)
    or blocks_lose_an_offer(edited, edited, edited, was.routes, now.routes)
}

pub spec fn loses_an_offer(plan: Plan, was: Base, now: Base) -> Bool {
  opaque

  any variant in plan.variants { edits_lose_an_offer(variant.edits, was, now) }
}

// ## Finding what's lost

// A block that states an offer, with its page before and after the save. Each is none if there's no
// such page, and so is `now` if the block no longer states the offer.
data Statement { place: Place, was: Spot?, now: Spot? }

fn are_joined(a: Spot?, b: Spot?) -> Bool {
  a is some(here) and b is some(there) and here.joins(there)
}

fn Statement.loses(self, other: Statement) -> Bool {
  are_joined(@was, other.was) and not are_joined(@now, other.now) and @place != other.place
}

type StatementsByOffer = Map<Text, List<Statement>>

fn statement_of(place: Place, offer: Str, after: Blocks, was: Routes, now: Routes) -> Statement {
  is_kept = states(after, place, offer)
  Statement {
    place,
    was: was.find(place.page),
    now: if is_kept { now.find(place.page) } else { none },
  }
}

spec fn has_statement(found: StatementsByOffer, offer: Text, it: Statement) -> Bool {
  found.get(offer) is some(known) and known.has(it)
}

spec fn are_of(
  found: StatementsByOffer,
  before: Blocks,
  after: Blocks,
  was: Routes,
  now: Routes,
) -> Bool {
  opaque

  every offer: Text {
    every it: Statement {
      has_statement(found, offer, it)
        == (states(before, it.place, offer)
          and it == statement_of(it.place, offer, after, was, now))
    }
  }
}

fn statements_in(before: Blocks, after: Blocks, was: Routes, now: Routes) -> StatementsByOffer {
  claim are_of(result, before, after, was, now)

  var found = StatementsByOffer()
  for place, offers in before {
    invariant every offer: Text {
      every it: Statement {
        has_statement(found, offer, it)
          == (not _rest.has(it.place)
            and states(before, it.place, offer)
            and it == statement_of(it.place, offer, after, was, now))
      }
    }

    spec earlier = found
    for offer, _ in offers.states {
      invariant every done: Text {
        every it: Statement {
          has_statement(found, done, it)
            == (has_statement(earlier, done, it)
              or (offers.states.has(done)
                and not _rest.has(done)
                and it == statement_of(place, done, after, was, now)))
        }
      }

      found.get_or_insert(offer, []).push(statement_of(place, offer, after, was, now))
    }
  }

  found
}

spec fn statements_lose_an_offer(own: StatementsByOffer, others: StatementsByOffer) -> Bool {
  opaque

  any offer, statements in own {
    others.get(offer) is some(backing) and any mine in statements {
      any it in backing { mine.loses(it) }
    }
  }
}

proof fn statements_lose_what_blocks_do(
  own: StatementsByOffer,
  others: StatementsByOffer,
  edited: Blocks,
  before: Blocks,
  after: Blocks,
  was: Routes,
  now: Routes,
) {
  require are_of(own, edited, edited, was, now), are_of(others, before, after, was, now)
  claim statements_lose_an_offer(own, others)
    == blocks_lose_an_offer(edited, before, after, was, now)

  prove every here, mine in edited {
    every offer, _ in mine.states {
      has_statement(own, offer, statement_of(here, offer, edited, was, now))
    }
  }

  prove every there, theirs in before {
    every offer, _ in theirs.states {
      has_statement(others, offer, statement_of(there, offer, after, was, now))
    }
  }
}

fn first_lost_offer(own: StatementsByOffer, others: StatementsByOffer) -> Text? {
  claim (result is not none) == statements_lose_an_offer(own, others)

  for offer, statements in own {
    backing = others.get(offer) else continue
    for mine in statements {
      lost = backing.first_where(it => mine.loses(it)) else continue
      return "{mine.place.text()} states {offer}, but {lost.place.text()} no longer offers it on that route"
    }
  }

  none
}

// A change from one set of permanent pages to another.
pub type Save {
  pub readonly was: read Base,
  pub readonly now: read Base,
  before: Blocks,
  after: Blocks,
  statements: StatementsByOffer,
}
  claim identical(@before, permanent_blocks(@was)) and identical(@after, permanent_blocks(@now))
  claim are_of(@statements, @before, @after, @was.routes, @now.routes)

pub fn Save.new(was: Base, now: Base) -> Save {
  claim identical(result.was, was) and identical(result.now, now)

  (before, after) = (permanent_blocks(was), permanent_blocks(now))
  statements = statements_in(before, after, was.routes, now.routes)
  Save { was, now, before, after, statements }
}

// Says which variant loses an offer, and where.
pub fn Save.lost_offer(self, plan: Plan) -> Text? {
  claim (result is not none) == loses_an_offer(plan, @was, @now)

  for variant in plan.variants {
    if @lost_offer_in_edits(variant.edits) is some(lost) {
      return "in variant {variant.name}, {lost}"
    }
  }

  none
}

fn Save.lost_offer_in_edits(self, changes: [Edit]) -> Text? {
  claim (result is not none) == edits_lose_an_offer(changes, @was, @now)

  (was, now) = (@was.routes, @now.routes)
  edited = edited_blocks(changes, @before)
  own = statements_in(edited, edited, was, now)
  proof statements_lose_what_blocks_do(own, @statements, edited, @before, @after, was, now)
  proof statements_lose_what_blocks_do(own, own, edited, edited, edited, was, now)
  first_lost_offer(own, @statements) else first_lost_offer(own, own)
}
