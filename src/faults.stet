// What can be wrong with a set of pages, or with an edit of them.
import json { Json }
import ./pages { Pages, Routes }

pub data Place { page: Text, block: Text }

pub type Fault =
  | too_large(Text)
  | broken_link(page: Text, to: Text)
  | no_page(Text)
  | no_block(Place)
  | repeated_block(Place)
  | contradicted_offer(offer: Text, first: Place, second: Place)
  | missing_offer(offer: Text, required_by: Place)

pub fn Place.text(self) -> Text { "{@page}/{@block}" }

pub fn Fault.text(self) -> Text {
  match self {
    :too_large(limit) => "the pages can have at most {limit}"
    :broken_link(page, to) => "{page} links to {to}, which isn't a page"
    :no_page(page) => "there is no page {page}"
    :no_block(place) => "there is no block {place.text()}"
    :repeated_block(place) => "there would be two blocks {place.text()}"
    :contradicted_offer(offer, first, second) =>
      "{first.text()} and {second.text()} state different terms for {offer}"
    :missing_offer(offer, place) =>
      "{place.text()} requires {offer}, which no other block on its route states"
  }
}

const max_pages = 100
const max_blocks = 2_000
pub const max_bytes = 500_000

// Fails with the first reason that these can't be a site's permanent pages.
pub fn check_site(pages: Pages) fails Fault {
  if pages.size > max_pages { fail Fault.too_large("{max_pages} pages") }
  if json.encode(pages).size > max_bytes { fail Fault.too_large("{max_bytes} bytes of JSON") }

  var blocks = 0
  for name, page in pages {
    blocks += page.blocks.size
    if page.links.first_where(link => not pages.has(link)) is some(link) {
      fail Fault.broken_link(name, link)
    }

    var ids = Set<Text>()
    for block in page.blocks {
      if not ids.add(block.id) {
        fail Fault.repeated_block(Place { page: name, block: block.id })
      }
    }
  }

  if blocks > max_blocks { fail Fault.too_large("{max_blocks} blocks") }

  check_offers(pages, Routes(pages))
}

// Fails unless, along every route, each offer has the same terms and each required one is stated.
pub fn check_offers(pages: Pages, routes: Routes) fails Fault {
  var statements = Map<Text, List<Statement>>()
  for name, page in pages {
    for block in page.blocks {
      for offer, terms in block.offers.states {
        edit earlier = statements.get_or_insert(offer, [])
        place = Place { page: name, block: block.id }
        if earlier.first_where(it => it.terms != terms and routes.join(it.place.page, name))
            is some(other) {
          fail Fault.contradicted_offer(offer, other.place, place)
        }

        earlier.push(Statement { place, terms })
      }
    }
  }

  for name, page in pages {
    for block in page.blocks {
      for offer in block.offers.requires {
        place = Place { page: name, block: block.id }
        is_stated = statements.get(offer) is some(stated)
          and stated.any(it => it.place != place and routes.join(it.place.page, name))
        if not is_stated { fail Fault.missing_offer(offer, place) }
      }
    }
  }
}

data Statement { place: Place, terms: Text }
