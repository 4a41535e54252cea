// Takes a site through random drafts, launches, pauses, records, new pages and winners, and looks
// at its visitors' editions after every step.
import random
import ./collisions { VariantId }
import ./edition { Edition }
import ./experiment { Approval }
import ./plain_rules { backed_offers, fits, is_sound, loses_an_offer }
import ./random_sites { pick, random_change, random_edit, random_site, random_variant }
import ./samples { parse, plan_of }

type World { board: Board, visitors: List<Assignments>, editions: List<Edition> = [] }

fn World.look(edit self, edit rng: random.Rng) {
  @editions.clear()
  lineup = edition.lineup_of(@board.open)
  for visitor, edit held in @visitors {
    country = pick(edit rng, [`{"country":"US"}`, `{"country":"DE"}`])
    held = lineup.enroll("v{visitor}", parse(country), held)
    @editions.push(edition.of(@board.base.pages, @board.open, held))
  }
}

fn World.draft(edit self, edit rng: random.Rng, id: Str) {
  variant = random_variant(edit rng, @board.base.pages) else return
  audience =
    pick(edit rng, [`{}`, `{"country":{"one_of":["US"]}}`, `{"country":{"none_of":["US"]}}`])
  @board.open[id] = Experiment { plan: plan_of(variant.edits, audience), author: "max" }
}

// Accepts just what's proposed. Like every step, it changes nothing if it's refused.
fn World.launch(edit self, id: Str) {
  proposed = @board.collisions(id).filter(it => it.must_exclude and it.status != "draft")
  @board.launch(id, proposed.map(it => it.experiment)) catch _ {}
}

fn World.record(edit self, a: Str, b: Str) {
  record = Incompatibility {
    first: VariantId { experiment: a, variant: "test" },
    second: VariantId { experiment: b, variant: "test" },
    reason: "They look odd together",
  }

  @board.recorded.push(record)
  @board.obey(record, Set())
}

fn World.change_pages(edit self, edit rng: random.Rng) {
  pages = random_change(edit rng, @board.base.pages)
  was = copy @board.base.pages
  _ = @board.replace_pages(pages) catch _ { return }

  // Whoever is still shown a variant can find each of its offers wherever they could before.
  for _, experiment in @board.open {
    if experiment.status is not :running { continue }

    for variant in experiment.plan.variants {
      expect backed_offers(variant.edits, pages).has_all(backed_offers(variant.edits, was))
    }
  }
}

fn World.promote(edit self, id: Str) {
  _ = @board.promote(id, "test") catch _ { return }
  _ = @board.open.swap_remove(id)
}

fn World.expect_rules(self) {
  for _, experiment in @board.open {
    if experiment.status is :running {
      expect experiment.plan.variants.all(it => fits(it.edits, @board.base.pages))
    }
  }

  for Edition { variants, pages } in @editions {
    expect is_sound(pages)
    for record in @board.recorded {
      expect not (variants.has(record.first.experiment) and variants.has(record.second.experiment))
    }

    // No variant overwrote another, since the opposite order gives the same pages.
    var backward = copy @board.base.pages
    for (id, name) in reverse variants.map((id, name) => (id, name)) {
      variant = @board.open.get(id)?.plan.variant(name) else panic("it was shown")
      edits.apply(variant.edits, edit backward)
    }

    expect backward == pages
  }
}

test "every edition keeps the rules, whatever the marketers do" (seed: u64) {
  var rng = random.new(seed)
  board = Board {
    base: Base(random_site(edit rng)),
    open: Map(),
    recorded: [],
    recorded_against_winner: Set(),
  }

  var world = World { board, visitors: List.filled(8, Assignments()) }
  world.look(edit rng)
  for step in 0..100 {
    world.draft(edit rng, "e{step}")
    ids = world.board.open.keys()
    if ids.is_empty() { continue }

    (id, other) = (ids[rng.below(ids.size)], ids[rng.below(ids.size)])
    (action, before) = (rng.below(12), copy world.editions)
    match action {
      0..=6 => world.launch(id)
      7 => if id != other { world.record(id, other) }
      8 => world.change_pages(edit rng)
      9 => world.promote(id)
      10 => if edit world.board.open.get(id) is some(it) and it.status is :running {
        it.status = :paused("")
      }
      else => _ = world.board.open.swap_remove(id)
    }

    world.look(edit rng)
    world.expect_rules()
    if action <= 6 {
      for visitor, earlier in before {
        expect earlier.variants.all(
          (kept, name) => world.editions[visitor].variants.get(kept) == name
        )
      }
    }
  }
}

test "a save takes a draft's approval exactly if it loses an offer, whether or not it fits" (
  seed: u64,
) {
  var rng = random.new(seed)
  was = random_site(edit rng)
  var open = Map<Text, Experiment>()
  for number in 0..40 {
    plan = plan_of(List.filled_by(1 + rng.below(4), _ => random_edit(edit rng)))
    approval = Approval { client: "cy", fingerprint: "seen" }
    open["e{number}"] = Experiment { plan, author: "max", approval }
  }

  for _ in 0..5 {
    var board = Board { base: Base(was), open, recorded: [], recorded_against_winner: Set() }
    var now = random_change(edit rng, was)
    if rng.below(4) == 0 { _ = now.swap_remove(pick(edit rng, ["p", "q", "r"])) }
    _ = board.replace_pages(now) catch _ { continue }
    for _, Experiment { plan, approval, .. } in board.open {
      expect (approval is none) == plan.variants.any(it => loses_an_offer(it.edits, was, now))
    }
  }
}
