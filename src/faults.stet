// What can be wrong with a set of pages, or with an edit of them.
import json { Json }
import ./page_set { PageSet }
import ./pages { Block, max_pages, Name, Offers, Pages, Routes, Spot }

pub data Place { page: Name, block: Text }

pub const max_bytes = 500_000

// The limits on a site's permanent pages.
pub table Limit | most: Int | unit: Str {
  pages         | max_pages | "pages"
  bytes         | max_bytes | "bytes of JSON"
  blocks        | 2_000     | "blocks"
  offers        | 2_000     | "offers stated or required"
}

pub type Fault =
  | too_large(limit: Limit, size: Int)
  | broken_link(page: Text, to: Text)
  | no_page(Text)
  | no_block(Place)
  | repeated_block(Place)
  | contradicted_offer(offer: Text, first: Place, second: Place)
  | missing_offer(offer: Text, required_by: Place)

pub fn Place.text(self) -> Text { "{@page}/{@block}" }

pub fn Fault.text(self) -> Text {
  match self {
    :too_large(limit, size) => limit.refusal(size)
    :broken_link(page, to) => "{page} links to {to}, which isn't a page"
    :no_page(page) => "there is no page {page}"
    :no_block(place) => "there is no block {place.text()}"
    :repeated_block(place) => "there would be two blocks {place.text()}"
    :contradicted_offer(offer, first, second) =>
      "{first.text()} and {second.text()} state different terms for {offer}"
    :missing_offer(offer, place) =>
      "{place.text()} requires {offer}, which no other block on its route states"
  }
}

fn Limit.refusal(self, size: Int) -> Text {
  // The sender can count the others, but the bytes include what was filled in.
  counted = if self is :bytes { "come to {size} bytes as GET would return them, and " } else { "" }
  "the pages {counted}can have at most {@most} {@unit}"
}

fn check_size(limit: Limit, size: Int) fails Fault {
  if size > limit.most { fail Fault.too_large(limit, size) }
}

// Fails with the first reason that these can't be a site's permanent pages.
pub fn check_site(pages: Pages) fails Fault {
  check_size(:pages, pages.size)
  check_size(:bytes, json.encode(pages).size)

  var blocks = 0
  for name, page in pages {
    blocks += page.blocks.size
    if page.links.first_where(link => not pages.has(link)) is some(link) {
      fail Fault.broken_link(name, link)
    }

    var ids = Set<Text>()
    for block in page.blocks {
      if not ids.add(block.id) {
        fail Fault.repeated_block(Place { page: name, block: block.id })
      }
    }
  }

  check_size(:blocks, blocks)

  offerings = offerings_in(pages, Routes(pages))
  check_size(:offers, offerings.sum(it => it.offers.count()))

  var all = List<read Offering>()
  for offering in offerings { all.push(offering) }
  check_offers(all)
}

// A block's offers, and where it is.
pub data Offering { place: Place, offers: Offers, spot: Spot }

// The blocks that state or require something.
pub fn offerings_in(pages: Pages, routes: Routes) -> List<Offering> {
  var found = List<Offering>()
  for name, page in pages {
    for Block { id, offers, .. } in page.blocks {
      if offers.count() > 0 {
        found.push(Offering {
          place: Place { page: name, block: id },
          offers,
          spot: routes.spot(name),
        })
      }
    }
  }

  found
}

// The pages that state one offer: at all, in more than one block, and with each of its terms.
type StatingPages {
  once: PageSet = PageSet.empty(),
  twice: PageSet = PageSet.empty(),
  by_terms: Map<Text, PageSet> = Map(),
}

// Fails unless, along every route, each offer has the same terms and each required one is stated.
pub fn check_offers(blocks: [read Offering]) fails Fault {
  var by_offer = Map<Text, StatingPages>()
  for block in blocks {
    for offer, terms in block.offers.states {
      edit stated = by_offer.get_or_insert_by(offer, () => StatingPages {})
      edit alike = stated.by_terms.get_or_insert(terms, PageSet.empty())
      if stated.once.without(alike).meets(block.spot.route) {
        fail contradiction(blocks, block, offer)
      }

      alike = alike.union(block.spot.page)
      stated.twice = stated.twice.union(stated.once.intersection(block.spot.page))
      stated.once = stated.once.union(block.spot.page)
    }
  }

  for block in blocks {
    for offer in block.offers.requires {
      stated = by_offer.get(offer) else fail Fault.missing_offer(offer, block.place)
      own = if block.offers.states.has(offer) {
        block.spot.page.without(stated.twice)
      } else {
        PageSet.empty()
      }

      if not stated.once.without(own).meets(block.spot.route) {
        fail Fault.missing_offer(offer, block.place)
      }
    }
  }
}

fn contradiction(blocks: [read Offering], block: Offering, offer: Str) -> Fault {
  other = blocks.first_where(it => {
    it.spot.joins(block.spot)
      and it.offers.states.has(offer)
      and it.offers.states.get(offer) != block.offers.states.get(offer)
  }) else panic("an earlier block has other terms")

  :contradicted_offer(offer, other.place, block.place)
}
