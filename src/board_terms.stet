// The terms that the claims about a Board use.
part of board

// Whether a variant of one was recorded as incompatible with a variant of the other, or clashes
// with one on the pages as they are now.
pub spec fn Board.collide(self, id: Text, other: Text) -> Bool {
  id != other
    and @open.get(id) is some(a)
    and @open.get(other) is some(b)
    and (is_recorded(@recorded, id, other) or plans_clash(a.plan, b.plan, @base))
}

spec fn Board.audiences_overlap(self, id: Text, other: Text) -> Bool {
  @open.get(id) is some(a)
    and @open.get(other) is some(b)
    and audience.overlap(a.plan.audience, b.plan.audience)
}

pub spec fn Board.can_launch(self, id: Text, accepted: [Text]) -> Bool {
  @open.get(id) is some(Experiment { status: :draft | :paused(_), plan, barred_because: none, .. })
    and plan.problem(@base) is none
    and not @recorded_against_winner.has(id)
    and (every other in accepted { other != id and @open.has(other) })
    and every other: Text {
      if @is_live(other) and @collide(id, other) and @audiences_overlap(id, other) {
        accepted.has(other) or @keeps_apart(id, other)
      }
    }
}

spec fn Board.can_promote(self, id: Text, name: Name) -> Bool {
  @open.get(id)
      is some(Experiment { status: :running | :paused(_), plan, barred_because: none, .. })
    and plan.problem(@base) is none
    and not @recorded_against_winner.has(id)
    and plan.variant(name) is some(winner)
    and edits.applied(winner.edits, @base.pages) is some(pages)
    and faults.check_site(pages) succeeds
}

spec fn still_applies(plan: Plan, was: Base, now: Base) -> Bool {
  plan.problem(now) is none and plan.overtaken(was.pages, now.pages) is none
}

// Two experiments that both have visitors, and that collide.
pub spec fn Board.are_rivals(self, id: Text, other: Text) -> Bool {
  @is_live(id) and @is_live(other) and @collide(id, other)
}

// It has the same experiments, with the same plans, and the same records.
pub spec fn Board.has_same_plans(self, earlier: Board) -> Bool {
  @recorded == earlier.recorded
    and identical(@recorded_against_winner, earlier.recorded_against_winner)
    and every id: Text {
      match (earlier.open.get(id), @open.get(id)) {
        (some(was), some(now)) => identical(now.plan, was.plan) and now.author == was.author
        (none, none) => true
        else => false
      }
    }
}

spec fn Board.has_same_bars(self, earlier: Board) -> Bool {
  every id, was in earlier.open {
    @open.get(id) is some(now) and now.barred_because == was.barred_because
  }
}

// The experiments that are barred are those that `earlier` had barred, and the others that
// contradict this winner of `id`. `next` has the winner's pages.
spec fn Board.has_barred(self, earlier: Board, id: Text, winner: Variant, next: Base) -> Bool {
  every other, was in earlier.open {
    @open.get(other) is some(now)
      and (now.barred_because is not none)
        == (was.barred_because is not none
          or (other != id and collisions.contradicts_plan(winner, was.plan, earlier.base, next)))
  }
}

spec fn Board.is_surveyed_by(self, survey: Survey) -> Bool {
  identical(survey.base, @base)
    and identical(survey.experiments, @open)
    and survey.recorded == @recorded
}

spec fn Board.differs_only_in_exclusions(self, earlier: Board) -> Bool {
  identical(@base, earlier.base)
    and @has_same_plans(earlier)
    and @has_same_bars(earlier)
    and every id, was in earlier.open { @open.get(id) is some(now) and now.stands_as(was) }
}

// Whether this variant of `id` is recorded or detected as incompatible with one of `other`'s.
pub spec fn Board.rules_out(self, id: Text, name: Text, other: Text) -> Bool {
  @open.get(id) is some(a)
    and @open.get(other) is some(b)
    and ((any record in @recorded { record.rules_out(id, name, other) })
      or collisions.clashes_with_plan(a.plan, name, b.plan, @base))
}

spec fn Board.has_paused(self, earlier: Board, id: Text) -> Bool {
  earlier.open.get(id) is some(Experiment { status: :running, .. })
    and @open.get(id) is some(Experiment { status: :paused(_), .. })
}

// It keeps apart its rivals and those that `earlier` did, and no others.
spec fn Board.has_separated(self, earlier: Board) -> Bool {
  every id: Text {
    every other: Text {
      @keeps_apart(id, other) == (earlier.keeps_apart(id, other) or @are_rivals(id, other))
    }
  }
}

// Whether a visitor who is in both should keep `id`: it's running and the other isn't, or else it
// has run longer, counting from its last launch.
pub spec fn Board.is_senior(self, id: Text, other: Text) -> Bool {
  @open.get(id) is some(a) and @open.get(other) is some(b) and match (a.status, b.status) {
    (:running, :running) | (:paused(_), :paused(_)) => a.launch_number < b.launch_number
    (:running, _) => true
    else => false
  }
}

// Of two that have come to exclude each other, the senior doesn't give way. No older exclusion has
// been turned round.
pub spec fn Board.has_favored_seniors(self, earlier: Board) -> Bool {
  every id: Text {
    every other: Text {
      if earlier.keeps_apart(id, other) {
        @gives_way_to(id, other) == earlier.gives_way_to(id, other)
      } else {
        not (@is_senior(id, other) and @gives_way_to(id, other))
      }
    }
  }
}

// ## What every change keeps true

pub spec fn Board.is_safe(self) -> Bool { @is_safe_on_its_pages() and @obeys_its_records() }

// Live experiments that clash are kept apart, and running ones apply.
pub spec fn Board.is_safe_on_its_pages(self) -> Bool {
  opaque

  (every id, a in @open {
    every other, b in @open {
      if id != other
          and a.status.is_live()
          and b.status.is_live()
          and plans_clash(a.plan, b.plan, @base) {
        @keeps_apart(id, other)
      }
    }
  })
    and (every _, it in @open {
      if it.status is :running { it.plan.problem(@base) is none }
    })
}

// Live experiments that a record names are kept apart, and nothing runs against a winner.
pub spec fn Board.obeys_its_records(self) -> Bool {
  opaque

  (every id: Text {
    every other: Text {
      if id != other and @is_live(id) and @is_live(other) and is_recorded(@recorded, id, other) {
        @keeps_apart(id, other)
      }
    }
  })
    and every id, it in @open {
      if it.status is :running { not @is_recorded_against_winner(id) }
    }
}

// It's safe, except that it may not yet obey this record, which sets these against a winner.
pub spec fn Board.is_safe_but_for(
  self,
  new: Incompatibility,
  newly_against_winner: Set<Text>,
) -> Bool {
  @is_safe_on_its_pages()
    and (every id: Text {
      every other: Text {
        if id != other and @is_live(id) and @is_live(other) and is_recorded(@recorded, id, other) {
          @keeps_apart(id, other) or new.pairs(id, other)
        }
      }
    })
    and every id, it in @open {
      if it.status is :running and @recorded_against_winner.has(id) { newly_against_winner.has(id) }
    }
}

// The board's own set only knows of those that had won when it was loaded.
pub spec fn Board.is_recorded_against_winner(self, id: Text) -> Bool {
  @recorded_against_winner.has(id) or any winner, it in @open {
    it.status is :promoted(name) and any record in @recorded { record.rules_out(winner, name, id) }
  }
}

pub spec fn Board.has_no_winner(self) -> Bool {
  every _, it in @open { it.status.is_open() }
}

// ## Which experiment a visitor keeps

// A visitor is in two experiments when they come to exclude each other. They're no longer shown the
// junior, and they keep the senior unless it gives way to a third of theirs.
pub proof fn a_visitor_keeps_the_senior(
  before: Board,
  after: Board,
  senior: Text,
  junior: Text,
  held: Assignments,
) {
  require not before.keeps_apart(senior, junior) and after.keeps_apart(senior, junior)
  require after.has_favored_seniors(before) and after.is_senior(senior, junior)
  require edition.is_running(after.open, senior) and held.has(senior) and held.has(junior)
  claim if edition.of(after.base.pages, after.open, held) returns shown {
    not shown.variants.has(junior)
      and (shown.variants.has(senior)
        or any third, _ in held { third != junior and after.gives_way_to(senior, third) })
  }
}
