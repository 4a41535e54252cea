// The site that most tests use. Its route is home, pricing, checkout, and the blog stands alone.
import json
import ./edits { AddBlock, Edit, RemoveBlock, SetField, SetOffers }
import ./audience { Audience }
import ./experiment { Goals, Plan, Variant }
import ./pages { Block, Name, Offers, Pages }

pub const shop_json = """
  \{
    "home": \{"links": ["pricing"], "blocks": [
      \{"id": "headline", "kind": "heading", "fields": \{"text": "Welcome", "color": "black"}},
      \{"id": "photo", "kind": "image"}]},
    "pricing": \{"links": ["checkout"], "blocks": [
      \{"id": "plans", "kind": "table"},
      \{"id": "trial", "kind": "button", "offers": \{"states": \{"trial": "14 days"}}}]},
    "checkout": \{"blocks": [\{"id": "pay", "kind": "button"}]},
    "blog": \{"blocks": [\{"id": "post", "kind": "text"}]}
  }
  """

// Two values for a block's `offers`.
pub const needs_trial = `{"requires":["trial"]}`
pub const two_weeks = `{"states":{"trial":"14 days"}}`

pub fn parse<T: json.Json>(text: Str) -> T {
  json.try_decode<T>(text) else panic("the tests write their JSON correctly")
}

pub fn shop_pages() -> Pages { parse<Pages>(shop_json) }

// The shop's JSON, with a photo that requires the trial.
pub fn shop_that_needs_trial() -> Text {
  shop_json.replace(`"kind": "image"`, `"kind": "text", "offers": ` + needs_trial)
}

// ## Edits
// Each takes a place such as "home/headline".

fn name(text: Str) -> Name { Name.of(text) else panic("the tests use real names") }

fn names(place: Str) -> (Name, Name) {
  (page, block) = place.cut('/')
  (name(page), name(block else panic("a place has a slash")))
}

pub fn set_field(place: Str, field: Str, value: Str) -> Edit {
  (page, block) = names(place)
  :set_field(SetField { page, block, field: name(field), value })
}

pub fn set_offers(place: Str, offers: Str) -> Edit {
  (page, block) = names(place)
  :set_offers(SetOffers { page, block, offers: parse<Offers>(offers) })
}

// With `after` as "", the block goes first.
pub fn add(place: Str, after: Str, offers: Str = `{}`) -> Edit {
  (page, id) = names(place)
  block = Block { id, kind: "text", offers: parse<Offers>(offers) }
  :add_block(AddBlock { page, after: Name.of(after), block })
}

pub fn remove(place: Str) -> Edit {
  (page, block) = names(place)
  :remove_block(RemoveBlock { page, block })
}

// ## Plans

pub fn with_goals(plan: Plan, goals: Str) -> Plan { Plan { ..plan, goals: parse<Goals>(goals) } }

pub fn for_country(plan: Plan, country: Str) -> Plan {
  Plan { ..plan, audience: parse(`{"country":{"one_of":["` + country + `"]}}`) }
}

// A plan whose variant "control" has no edits, and whose variant "test" has these.
pub fn plan_of(edits: [Edit], audience: Str = `{}`) -> Plan {
  Plan {
    name: "A test",
    audience: parse<Audience>(audience),
    variants: [Variant { name: "control" }, Variant { name: "test", edits: copy edits }],
  }
}

pub fn trial_headline() -> Plan {
  plan_of([
    set_field("home/headline", "text", "Try it free"),
    set_offers("home/headline", `{"states":{"trial":"14 days"},"requires":["trial"]}`),
  ])
}

// It states the trial without requiring it, so its pages are sound even with no button.
pub fn free_headline() -> Plan {
  plan_of([
    set_field("home/headline", "text", "Try it free"),
    set_offers("home/headline", `{"states":{"trial":"14 days"}}`),
  ])
}

pub fn new_photo() -> Plan { plan_of([set_field("home/photo", "text", "Our new look")]) }
pub fn no_trial_button() -> Plan { plan_of([remove("pricing/trial")]) }
pub fn red_headline() -> Plan { plan_of([set_field("home/headline", "color", "red")]) }

pub fn headline_with_goals() -> Plan { with_goals(free_headline(), `["signup","purchase"]`) }
pub fn photo_with_goal() -> Plan { with_goals(new_photo(), `["signup"]`) }
