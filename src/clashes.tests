import random
import ./experiment { Variant }
import ./pages { Pages }
import ./random_sites { is_sound, random_site, random_variant }
import ./samples { add, parse, remove, set_field, set_offers, shop_pages }

fn clash(a: [Edit], b: [Edit], pages: Pages = shop_pages()) -> Clash? {
  base = Base(pages)
  between(footprint(a, base), footprint(b, base))
}

const needs_trial = `{"requires":["trial"]}`
const two_weeks = `{"states":{"trial":"14 days"}}`

test "a trial headline clashes with removing the trial button from the next page" {
  no_button = remove("pricing/trial")
  expect clash([set_offers("home/headline", needs_trial)], [no_button]) == Clash {
    kind: :withdrawn_offer,
    reason: "home/headline requires trial, but pricing/trial no longer offers trial",
  }

  expect clash([no_button], [set_offers("home/headline", two_weeks)])?.kind == :withdrawn_offer
  expect clash([no_button], [add("blog/ad", "", two_weeks)]) is none
  expect clash([no_button], [set_field("home/headline", "text", "Hello")]) is none
}

test "two variants can't write the same field" {
  text = set_field("home/headline", "text", "Hello")
  expect clash([text], [text])?.reason == "both change the text of home/headline"
  expect clash([text], [set_field("home/headline", "color", "red")]) is none
  expect clash([text], []) is none
}

test "two variants can't state different terms on one route" {
  (ten, twenty) = (`{"states":{"sale":"10%"}}`, `{"states":{"sale":"20%"}}`)
  banner = add("home/banner", "", ten)
  expect clash([banner], [add("checkout/note", "", twenty)])?.kind == :contradicted_offer
  expect clash([banner], [add("checkout/note", "", ten)]) is none
  expect clash([banner], [add("blog/note", "", twenty)]) is none
}

test "rewording a block clashes with changing the terms that it states" {
  wording = set_field("pricing/trial", "text", "Two weeks free")
  month = set_offers("pricing/trial", `{"states":{"trial":"30 days"}}`)
  expect clash([wording], [month])?.kind == :contradicted_offer
}

test "two variants can't each remove one of the buttons that a permanent headline needs" {
  (first, second) = (remove("pricing/trial"), remove("checkout/trial"))
  var base = shop_pages()
  edits.apply([add("checkout/trial", "", two_weeks)], edit base)
  expect clash([first], [second], base) is none
  edits.apply([set_offers("home/headline", needs_trial)], edit base)
  expect clash([first], [second], base)?.kind == :withdrawn_offer
}

// ## Any number of variants fit together if each two do

test "variants that don't clash all apply, in either order, and leave the offers sound" (
  seed: u64,
) {
  var rng = random.new(seed)
  for _ in 0..10 {
    base = random_site(edit rng)
    var chosen = List<Variant>()
    for _ in 0..30 {
      next = random_variant(edit rng, base) else continue
      if chosen.all(it => clash(it.edits, next.edits, base) is none) { chosen.push(next) }
    }

    var forward = copy base, backward = copy base
    for variant in chosen {
      edits.apply(variant.edits, edit forward)
      expect is_sound(forward)
    }

    for variant in reverse chosen { edits.apply(variant.edits, edit backward) }
    expect forward == backward
  }
}

test "a clash doesn't depend on which variant comes first" (seed: u64) {
  var rng = random.new(seed)
  base = random_site(edit rng)
  for _ in 0..100 {
    a = random_variant(edit rng, base) else continue
    b = random_variant(edit rng, base) else continue
    expect (clash(a.edits, b.edits, base) is none) == (clash(b.edits, a.edits, base) is none)
  }
}
