// The edits that make up a variant, and the parts of a page that each one writes.
import json { Json }
import ./faults { Fault, Place }
import ./pages { Block, Name, Offers, Page, Pages }

pub data SetField { page: Name, block: Name, field: Name, value: Text }
pub data SetOffers { page: Name, block: Name, offers: Offers }
pub data AddBlock { page: Name, after: Name? = none, block: Block }  // With none, it goes first.
pub data RemoveBlock { page: Name, block: Name }

pub type Edit =
  | set_field(SetField)
  | set_offers(SetOffers)
  | add_block(AddBlock)
  | remove_block(RemoveBlock)

pub Edit is Json { tag = :member("type") }

// The block that the edit changes, adds or removes.
pub fn Edit.place(self) -> Place {
  match self {
    :set_field(it) => Place { page: it.page, block: it.block }
    :set_offers(it) => Place { page: it.page, block: it.block }
    :add_block(it) => Place { page: it.page, block: it.block.id }
    :remove_block(it) => Place { page: it.page, block: it.block }
  }
}

// Makes the edits in order. If one doesn't apply, those before it stay made.
pub fn apply(edits: [Edit], edit pages: Pages) fails Fault {
  for change in edits {
    name = change.place().page
    edit page = pages.get(name) else fail Fault.no_page(name)
    change.apply_to(edit page)
  }
}

// The pages with the edits made, or none if one of them doesn't apply.
pub fn applied(edits: [Edit], take pages: Pages) -> Pages? {
  apply(edits, edit pages) catch _ { return none }
  pages
}

pub fn Edit.apply_to(self, edit page: Page) fails Fault {
  match self {
    :set_field(it) => page.blocks[position(page, @place())].fields[it.field] = it.value
    :set_offers(it) => page.blocks[position(page, @place())].offers = it.offers
    :remove_block(_) => _ = page.blocks.remove(position(page, @place()))
    :add_block(it) => {
      if page.blocks.any(block => block.id == it.block.id) { fail Fault.repeated_block(@place()) }

      block = it.after else return page.blocks.insert(0, it.block)
      page.blocks.insert(position(page, Place { page: it.page, block }) + 1, it.block)
    }
  }
}

fn position(page: Page, place: Place) -> Size fails Fault {
  page.blocks.find_where(block => block.id == place.block) else fail Fault.no_block(place)
}

// `gap` is the room just after a block. The top of a page is the gap after the block "".
pub type Part = whole | field(Text) | offers | gap

pub data Target { place: Place, part: Part }

// What the edit writes.
pub fn Edit.targets(self) -> List<Target> {
  place = @place()
  match self {
    :set_field(it) => [Target { place, part: :field(it.field) }]
    :set_offers(_) => [Target { place, part: :offers }]
    :remove_block(_) => [Target { place, part: :whole }]
    :add_block(it) => [
      Target { place: Place { page: it.page, block: it.after else "" }, part: :gap },
      Target { place, part: :whole },
    ]
  }
}

pub fn Target.overlaps(self, other: Target) -> Bool {
  @place == other.place and (@part == other.part or @part is :whole or other.part is :whole)
}

// Whether what this overwrites is different in the two. A field's wording goes with its block's
// offers, so those count as well. A gap holds nothing.
pub fn Target.has_changed(self, was: Pages, now: Pages) -> Bool {
  (earlier, later) = (block_at(was, @place), block_at(now, @place))
  match @part {
    :whole => earlier != later
    :field(name) =>
      earlier?.fields.get(name) != later?.fields.get(name) or earlier?.offers != later?.offers
    :offers => earlier?.offers != later?.offers
    :gap => false
  }
}

pub fn block_at(pages: Pages, place: Place) -> read Block? {
  from pages

  page = try pages.get(place.page)
  page.blocks.first_where(block => block.id == place.block)
}

pub fn Target.text(self) -> Text {
  match @part {
    :whole => "the block {@place.text()}"
    :field(name) => "the {name} of {@place.text()}"
    :offers => "the offers of {@place.text()}"
    :gap if @place.block == "" => "the top of {@place.page}"
    :gap => "what follows {@place.text()}"
  }
}
