// Structured pages, and the routes that visitors take through them.
import json { Json }
import ./page_set { PageSet }

// Names have one spelling, so that "Trial" can't slip past a rule about "trial".
pub type Name = Text where is_name(it), "must be 1 to 64 of a-z, 0-9, - and _"

fn is_name(text: Str) -> Bool {
  1 <= text.size <= 64 and text.bytes.all(byte => byte is 'a'..='z' | '0'..='9' | '-' | '_')
}

pub type Title = Text where not it.is_blank() and it.size <= 200, "must have 1 to 200 bytes"
pub type Terms = Text where it.size <= 200, "must have at most 200 bytes"

// `states` has the terms of each offer that the block makes, such as "14 days" for a trial.
// `requires` lists the offers that it needs another block on the route to state.
pub data Offers { states: Map<Name, Terms> = Map(), requires: List<Name> = [] }
  where states.size + requires.size <= 8, "a block can state and require 8 offers in all"

pub fn Offers.count(self) -> Int { @states.size + @requires.size }

pub data Block { id: Name, kind: Name, fields: Map<Name, Text> = Map(), offers: Offers = Offers {} }

// `links` names the pages that a visitor can go to next.
pub data Page { blocks: List<Block>, links: List<Name> = [] }

pub Offers is Json
pub Block is Json
pub Page is Json

pub type Pages = Map<Name, Page>

pub const max_pages = 100

// A page, and the pages that share a route with it: itself, and those that links lead to or from.
pub data Spot { page: PageSet, route: PageSet }

// For a site's real spots, the two halves agree. With both, a proof needn't know that.
pub fn Spot.joins(self, other: Spot) -> Bool {
  @route.meets(other.page) and other.route.meets(@page)
}

pub spec fn Spot.covers(self, part: Spot) -> Bool {
  @page.covers(part.page) and @route.covers(part.route)
}

pub proof fn wholes_join_if_parts_do(a: Spot, part_of_a: Spot, b: Spot, part_of_b: Spot) {
  claim if a.covers(part_of_a) and b.covers(part_of_b) and part_of_a.joins(part_of_b) { a.joins(b) }
}

// Several pages, which join whatever one of them does.
pub fn Spot.union(self, other: Spot) -> Spot {
  claim result.covers(other)
  claim every part: Spot {
    if @covers(part) { result.covers(part) }
  }

  Spot { page: @page.union(other.page), route: @route.union(other.route) }
}

pub type Routes { spots: Map<Text, Spot> }

pub fn Routes.new(pages: Pages) -> Routes {
  require pages.size <= max_pages

  names = pages.keys()
  var bits = Map<Text, PageSet>(), reached = List<PageSet>()
  for at, name in names { bits[name] = PageSet.only(at) }
  for _, page in pages {
    var next = PageSet.only(reached.size)
    for link in page.links {
      next = next.union(bits.get(link) else panic("links lead to pages"))
    }

    reached.push(next)
  }

  // This is Warshall's algorithm, which extends each page's links to all that they lead to.
  for via in 0..reached.size {
    onward = reached[via]
    for edit ahead in reached {
      if ahead.meets(PageSet.only(via)) { ahead = ahead.union(onward) }
    }
  }

  var spots = Map<Text, Spot>()
  for at, name in names {
    var route = reached[at]
    for earlier, ahead in reached {
      if ahead.meets(PageSet.only(at)) { route = route.union(PageSet.only(earlier)) }
    }

    spots[name] = Spot { page: PageSet.only(at), route }
  }

  Routes { spots }
}

pub fn Routes.find(self, page: Str) -> Spot? { @spots.get(page) }
pub fn Routes.spot(self, page: Str) -> Spot { @find(page) else panic("it's one of the pages") }
