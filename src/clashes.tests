import random
import ./experiment { Variant }
import ./pages { Pages }
import ./plain_rules { clash_kinds, contradicted_offers, is_sound }
import ./random_sites { random_site, random_variant }
import ./samples { add, needs_trial, parse, remove, set_field, set_offers, shop_pages, two_weeks }

fn clash(a: [Edit], b: [Edit], pages: Pages = shop_pages()) -> Clash? {
  base = Base(pages)
  between(footprint(a, base), footprint(b, base))
}

fn contradiction_of(a: [Edit], b: [Edit], pages: Pages = shop_pages()) -> Text? {
  base = Base(pages)
  contradiction(footprint(a, base), footprint(b, base))
}

test "a trial headline clashes with removing the trial button from the next page" {
  no_button = remove("pricing/trial")
  expect clash([set_offers("home/headline", needs_trial)], [no_button]) == Clash {
    kind: :withdrawn_offer,
    reason: "home/headline requires trial, but pricing/trial no longer offers trial",
  }

  expect clash([no_button], [set_offers("home/headline", two_weeks)])?.kind == :withdrawn_offer
  expect clash([no_button], [add("blog/ad", "", two_weeks)]) is none
  expect clash([no_button], [set_field("home/headline", "text", "Hello")]) is none
}

test "two variants can't write the same field" {
  text = set_field("home/headline", "text", "Hello")
  expect clash([text], [text])?.reason == "both change the text of home/headline"
  expect clash([text], [set_field("home/headline", "color", "red")]) is none
  expect clash([text], []) is none
}

test "two variants can't state different terms on one route" {
  (ten, twenty) = (`{"states":{"sale":"10%"}}`, `{"states":{"sale":"20%"}}`)
  banner = add("home/banner", "", ten)
  expect clash([banner], [add("checkout/note", "", twenty)])?.kind == :contradicted_offer
  expect clash([banner], [add("checkout/note", "", ten)]) is none
  expect clash([banner], [add("blog/note", "", twenty)]) is none
}

test "rewording a block clashes with changing the terms that it states" {
  wording = set_field("pricing/trial", "text", "Two weeks free")
  month = set_offers("pricing/trial", `{"states":{"trial":"30 days"}}`)
  expect clash([wording], [month])?.kind == :contradicted_offer
}

test "two variants can't each remove one of the buttons that a permanent headline needs" {
  (first, second) = (remove("pricing/trial"), remove("checkout/trial"))
  var base = shop_pages()
  edits.apply([add("checkout/trial", "", two_weeks)], edit base)
  expect clash([first], [second], base) is none
  edits.apply([set_offers("home/headline", needs_trial)], edit base)
  expect clash([first], [second], base)?.kind == :withdrawn_offer
}

test "withdrawing an offer takes on no requirement from another route" {
  var base = shop_pages()
  edits.apply(
    [add("blog/a", "", two_weeks), add("blog/b", "", two_weeks), add("blog/c", "", needs_trial)],
    edit base,
  )
  expect clash([remove("pricing/trial")], [remove("blog/a")], base) is none
}

test "a contradiction takes a different block, which may be on the same page" {
  (wording, no_button) = (set_field("pricing/trial", "text", "Start"), remove("pricing/trial"))
  expect contradiction_of([wording], [no_button]) is none
  expect contradiction_of([wording, add("blog/ad", "", two_weeks)], [no_button]) is none
  expect contradiction_of([wording, set_offers("pricing/plans", two_weeks)], [no_button])
    == "pricing/plans states trial as '14 days', but pricing/trial no longer offers trial"
}

test "a requirement that's taken on is a contradiction, unless it's only the rival's own block's" {
  var base = shop_pages()
  both = `{"states":{"trial":"14 days"},"requires":["trial","trial"]}`
  edits.apply([add("home/a", "", both), add("checkout/trial", "", two_weeks)], edit base)
  (first, second) = (remove("pricing/trial"), remove("home/a"))
  expect contradiction_of([first], [second], base) is none

  edits.apply([add("home/b", "a", needs_trial), add("home/c", "b", needs_trial)], edit base)
  expect contradiction_of([first], [second], base)
    == "pricing/trial no longer offers trial, but home/b requires trial"
}

// ## Against the plain rules

// Compares random pairs of variants on random sites, and counts the pairs of each kind.
fn compare_with_plain_rules(seed: u64, sites: Int) -> Map<Text, Int> {
  var rng = random.new(seed), counts = Map<Text, Int>()
  for _ in 0..sites {
    site = random_site(edit rng)
    variants = List.filled_by(80, _ => random_variant(edit rng, site)).filter_map(it => it)
    for a in variants {
      for b in variants {
        (found, expected) = (clash(a.edits, b.edits, site), clash_kinds(a.edits, b.edits, site))
        expect if found is some(it) { expected.has(it.kind.name) } else { expected.is_empty() }
        counts.increment(found?.kind.name else "harmless")

        offers = contradicted_offers(a.edits, site, b.edits, site)
        if contradiction_of(a.edits, b.edits, site) is some(reason) {
          expect offers.any(offer => reason.contains("no longer offers {offer}"))
          counts.increment("contradiction")
        } else {
          expect offers.is_empty()
          if expected.has("withdrawn_offer") { counts.increment("withdrawn in the same block") }
        }
      }
    }
  }

  counts
}

test "two variants clash, or contradict each other, exactly when the plain rules say so" (
  seed: u64,
) {
  _ = compare_with_plain_rules(seed, sites: 2)
}

test "the random pairs have plenty of each kind of clash, and of harmless ones" {
  counts = compare_with_plain_rules(1, sites: 20)
  for kind in [
    "harmless",
    "overwrite",
    "contradicted_offer",
    "withdrawn_offer",
    "contradiction",
    "withdrawn in the same block",
  ] {
    expect (counts.get(kind) else 0) >= 30
  }
}

// ## Any number of variants fit together if each two do

test "variants that don't clash all apply, in either order, and leave the offers sound" (
  seed: u64,
) {
  var rng = random.new(seed)
  for _ in 0..10 {
    base = random_site(edit rng)
    var chosen = List<Variant>()
    for _ in 0..30 {
      next = random_variant(edit rng, base) else continue
      if chosen.all(it => clash(it.edits, next.edits, base) is none) { chosen.push(next) }
    }

    var forward = copy base, backward = copy base
    for variant in chosen {
      edits.apply(variant.edits, edit forward)
      expect is_sound(forward)
    }

    for variant in reverse chosen { edits.apply(variant.edits, edit backward) }
    expect forward == backward
  }
}

test "a clash doesn't depend on which variant comes first" (seed: u64) {
  var rng = random.new(seed)
  base = random_site(edit rng)
  for _ in 0..100 {
    a = random_variant(edit rng, base) else continue
    b = random_variant(edit rng, base) else continue
    expect (clash(a.edits, b.edits, base) is none) == (clash(b.edits, a.edits, base) is none)
  }
}
