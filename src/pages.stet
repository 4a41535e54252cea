// Structured pages, and the routes that visitors take through them.
import json { Json }

// Names have one spelling, so that "Trial" can't slip past a rule about "trial".
pub type Name = Text where is_name(it), "must be 1 to 64 of a-z, 0-9, - and _"

fn is_name(text: Str) -> Bool {
  1 <= text.size <= 64 and text.bytes.all(byte => byte is 'a'..='z' | '0'..='9' | '-' | '_')
}

pub type Title = Text where not it.is_blank() and it.size <= 200, "must have 1 to 200 bytes"
pub type Terms = Text where it.size <= 200, "must have at most 200 bytes"

// `states` has the terms of each offer that the block makes, such as "14 days" for a trial.
// `requires` lists the offers that it needs another block on the route to state.
pub data Offers { states: Map<Name, Terms> = Map(), requires: List<Name> = [] }
  where states.size + requires.size <= 8, "a block can state and require 8 offers in all"

pub data Block { id: Name, kind: Name, fields: Map<Name, Text> = Map(), offers: Offers = Offers {} }

// `links` names the pages that a visitor can go to next.
pub data Page { blocks: List<Block>, links: List<Name> = [] }

pub Offers is Json
pub Block is Json
pub Page is Json

pub type Pages = Map<Name, Page>

// Says which pages a visitor can meet on one walk through the site.
pub type Routes { reached: Map<Text, Set<Text>> }

pub fn Routes.new(pages: Pages) -> Routes {
  var reached = Map<Text, Set<Text>>()
  for name, _ in pages { reached[name] = reached_from(pages, name) }
  Routes { reached }
}

fn reached_from(pages: Pages, start: Str) -> Set<Text> {
  var reached = Set<Text>(), waiting: List<Text> = [start]
  while waiting.pop() is some(name) {
    page = pages.get(name) else continue
    for link in page.links {
      if reached.add(link) { waiting.push(link) }
    }
  }

  reached
}

fn Routes.leads(self, from: Str, to: Str) -> Bool {
  @reached.get(from) is some(reached) and reached.has(to)
}

// Whether the two are the same page, or links lead from either one to the other.
pub fn Routes.join(self, a: Str, b: Str) -> Bool { a == b or @leads(a, b) or @leads(b, a) }
