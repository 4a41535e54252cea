// Takes a site through random drafts, launches, pauses, records, new pages and winners, and looks
// at its visitors' editions after every step.
import random
import ./collisions { VariantId }
import ./edition { Edition }
import ./random_sites { fits, is_sound, pick, random_change, random_site, random_variant }
import ./samples { parse, plan_of }

type World { board: Board, visitors: List<Assignments>, editions: List<Edition> = [] }

fn World.look(edit self, edit rng: random.Rng) {
  @editions.clear()
  lineup = edition.lineup_of(@board.open)
  for visitor, edit held in @visitors {
    country = pick(edit rng, [`{"country":"US"}`, `{"country":"DE"}`])
    held = lineup.enroll("v{visitor}", parse(country), held)
    @editions.push(edition.of(@board.base.pages, @board.open, held))
  }
}

fn World.draft(edit self, edit rng: random.Rng, id: Str) {
  variant = random_variant(edit rng, @board.base.pages) else return
  audience =
    pick(edit rng, [`{}`, `{"country":{"one_of":["US"]}}`, `{"country":{"none_of":["US"]}}`])
  @board.open[id] = Experiment { plan: plan_of(variant.edits, audience), author: "max" }
}

// Accepts just what's proposed. Like every step, it changes nothing if it's refused.
fn World.launch(edit self, id: Str) {
  proposed = @board.collisions(id).filter(it => it.must_exclude and it.status != "draft")
  @board.launch(id, proposed.map(it => it.experiment)) catch _ {}
}

fn World.record(edit self, a: Str, b: Str) {
  record = Incompatibility {
    first: VariantId { experiment: a, variant: "test" },
    second: VariantId { experiment: b, variant: "test" },
    reason: "They look odd together",
  }

  @board.recorded.push(record)
  @board.obey(record, Set())
}

fn World.change_pages(edit self, edit rng: random.Rng) {
  pages = random_change(edit rng, @board.base.pages)
  _ = @board.replace_pages(pages) catch _ { return }
}

fn World.promote(edit self, id: Str) {
  _ = @board.promote(id, "test") catch _ { return }
  _ = @board.open.swap_remove(id)
}

fn World.expect_rules(self) {
  for _, experiment in @board.open {
    if experiment.status is :running {
      expect experiment.plan.variants.all(it => fits(it.edits, @board.base.pages))
    }
  }

  for Edition { variants, pages } in @editions {
    expect is_sound(pages)
    for record in @board.recorded {
      expect not (variants.has(record.first.experiment) and variants.has(record.second.experiment))
    }

    // No variant overwrote another, since the opposite order gives the same pages.
    var backward = copy @board.base.pages
    for (id, name) in reverse variants.map((id, name) => (id, name)) {
      variant = @board.open.get(id)?.plan.variant(name) else panic("it was shown")
      edits.apply(variant.edits, edit backward)
    }

    expect backward == pages
  }
}

test "every edition keeps the rules, whatever the marketers do" (seed: u64) {
  var rng = random.new(seed)
  board = Board { base: Base(random_site(edit rng)), open: Map(), recorded: [], barred: Set() }
  var world = World { board, visitors: List.filled(8, Assignments()) }
  world.look(edit rng)
  for step in 0..100 {
    world.draft(edit rng, "e{step}")
    ids = world.board.open.keys()
    if ids.is_empty() { continue }

    (id, other) = (ids[rng.below(ids.size)], ids[rng.below(ids.size)])
    (action, before) = (rng.below(12), copy world.editions)
    match action {
      0..=6 => world.launch(id)
      7 => if id != other { world.record(id, other) }
      8 => world.change_pages(edit rng)
      9 => world.promote(id)
      10 => if edit world.board.open.get(id) is some(it) and it.status is :running {
        it.status = :paused("")
      }
      else => _ = world.board.open.swap_remove(id)
    }

    world.look(edit rng)
    world.expect_rules()
    if action <= 6 {
      for visitor, earlier in before {
        expect earlier.variants.all(
          (kept, name) => world.editions[visitor].variants.get(kept) == name
        )
      }
    }
  }
}
