// A site's permanent pages, indexed so that trying a variant on them doesn't copy them.
import ./edits { Edit, Target }
import ./faults { Fault, Offering, Place }
import ./pages { Block, Offers, Page, Pages, Routes }

pub type Base {
  pub readonly pages: Pages,
  pub readonly routes: Routes,
  pub readonly offerings: List<Offering>,
}

// The pages have to have passed `faults.check_site`.
pub fn Base.new(take pages: Pages) -> Base {
  routes = Routes(pages)
  offerings = faults.offerings_in(pages, routes)
  Base { pages, routes, offerings }
}

// To a proof, this is none if `Base.new` would panic.
pub fn of(pages: Pages) -> Base? { Base(pages) }

// The offers of an edited block, before and after. One that isn't there has none.
pub data Effect { was: Offers, now: Offering }

// What the edits would do to each block that they touch. Fails if one doesn't apply, or if the
// offers wouldn't hold together afterward.
pub fn Base.try_edits(self, changes: [Edit]) -> Map<Place, Effect> fails Fault {
  var excerpt = @excerpt(changes), effects = Map<Place, Effect>()
  edits.apply(changes, edit excerpt)
  for change in changes {
    place = change.place()
    now = Offering { place, offers: offers_at(excerpt, place), spot: @routes.spot(place.page) }
    effects[place] = Effect { was: offers_at(@pages, place), now }
  }

  var after = List<read Offering>()
  for offering in @offerings {
    if not effects.has(offering.place) { after.push(offering) }
  }

  for _, effect in effects { after.push(effect.now) }
  faults.check_offers(after)
  effects
}

// Just the blocks that the edits name, without their fields. That's all that decides whether the
// edits apply.
fn Base.excerpt(self, changes: [Edit]) -> Pages {
  var excerpt = Pages(), seen = Set<Place>()
  for Target { place, .. } in changes.flat_map(change => change.targets()) {
    if not @pages.has(place.page) or not seen.add(place) { continue }

    edit page = excerpt.get_or_insert(place.page, Page { blocks: [] })
    if edits.block_at(@pages, place) is some(block) {
      page.blocks.push(Block { id: block.id, kind: block.kind, offers: block.offers })
    }
  }

  excerpt
}

fn offers_at(pages: Pages, place: Place) -> Offers {
  edits.block_at(pages, place)?.offers else Offers {}
}
