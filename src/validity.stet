// What's true of every site's saved rows. `State.rules` has each route prove that it keeps this
// true, so none of it has to be checked as the server runs.
part of state

// A proof's text has no limit to its size, and one in a table's key needs one.
type Id = Text where it.size <= Size.max_items()

pub spec fn State.is_valid(self) -> Bool {
  every site: Text { @is_valid_for(site) }
}

// Each role is on a site that exists, and only that site's owner has the role of owner.
pub spec fn State.knows_its_owners(self) -> Bool {
  every key: (Text, Text) {
    if @roles.row(key) is some(role) {
      @sites.row(key.0) is some(site) and (role is :owner) == (site.owner == key.1)
    }
  }
}

pub proof fn a_new_state_is_valid() { claim State {}.is_valid() and State {}.knows_its_owners() }

spec fn State.is_valid_for(self, site: Id) -> Bool {
  @is_safe_on_its_pages(site) and every key: Text {
    if @recorded.row((site, key)) is some(record) { @obeys(site, record) }
  }
}

spec fn State.is_safe_on_its_pages(self, site: Id) -> Bool {
  (every id: Text {
    if @experiments.row((site, id)) is some(it) and it.status is :running {
      applies_to(@contents.row(site), it.plan)
    }
  })
    and (every id: Text {
      every other: Text { id == other or @can_coexist(site, id, other) }
    })
}

// Live experiments that clash are kept apart.
spec fn State.can_coexist(self, site: Id, id: Id, other: Id) -> Bool {
  a = @experiments.row((site, id)) else return true
  b = @experiments.row((site, other)) else return true
  agree_on(@contents.row(site), a.plan, b.plan) or are_apart_if_live(id, a, other, b)
}

// The experiments that it names are kept apart, and neither runs if the other's variant has won.
spec fn State.obeys(self, site: Id, record: Incompatibility) -> Bool {
  Incompatibility { first, second, .. } = record
  a = @experiments.row((site, first.experiment)) else return true
  b = @experiments.row((site, second.experiment)) else return true
  (first.experiment == second.experiment
      or are_apart_if_live(first.experiment, a, second.experiment, b))
    and not (a.status is :running and @is_winner(site, second))
    and not (b.status is :running and @is_winner(site, first))
}

// What validity means for the variants in one edition.
spec fn State.are_compatible(self, site: Id, variants: Map<Text, Name>) -> Bool {
  (every id, _ in variants {
    every other, _ in variants {
      if id != other
          and @experiments.row((site, id)) is some(a)
          and @experiments.row((site, other)) is some(b) {
        agree_on(@contents.row(site), a.plan, b.plan)
      }
    }
  })
    and every key: Text {
      if @recorded.row((site, key)) is some(record) {
        every id, _ in variants {
          not @is_recorded_against_winner(site, id, record)
            and every other, _ in variants { id == other or not record.pairs(id, other) }
        }
      }
    }
}

// ## Terms

// If both are running or paused, one excludes the other.
spec fn are_apart_if_live(id: Id, a: Experiment, other: Id, b: Experiment) -> Bool {
  not a.status.is_live() or not b.status.is_live() or a.excludes.has(other) or b.excludes.has(id)
}

// Both are running or paused, and one excludes the other.
spec fn State.are_live_and_apart(self, site: Id, id: Id, other: Id) -> Bool {
  @experiments.row((site, id)) is some(a)
    and @experiments.row((site, other)) is some(b)
    and a.status.is_live()
    and b.status.is_live()
    and (a.excludes.has(other) or b.excludes.has(id))
}

// A site has no content until its pages are first saved.
fn base_for(content: Content?) -> Base? { base.of(content?.pages else Map()) }

// These two say `returns` because a `proved require` is refused if code that it calls could panic.
spec fn agree_on(content: Content?, a: Plan, b: Plan) -> Bool {
  opaque

  if base_for(content) returns found {
    found is some(indexed) and not collisions.plans_clash(a, b, indexed)
  }
}

spec fn applies_to(content: Content?, plan: Plan) -> Bool {
  opaque

  if base_for(content) returns found {
    found is some(indexed) and if plan.problem(indexed) returns problem { problem is none }
  }
}

spec fn State.is_winner(self, site: Id, id: VariantId) -> Bool {
  @experiments.row((site, id.experiment)) is some(it)
    and it.status is :promoted(name)
    and name == id.variant
}

spec fn State.is_recorded_against_winner(self, site: Id, id: Id, record: Incompatibility) -> Bool {
  (record.first.experiment == id and @is_winner(site, record.second))
    or (record.second.experiment == id and @is_winner(site, record.first))
}

// ## Between the rows and a Board

spec fn State.has_open(self, site: Id, open: Map<Text, Experiment>) -> Bool {
  every id: Text {
    if @experiments.row((site, id)) is some(it) and it.status.is_open() {
      identical(open.get(id), some(it))
    } else {
      open.get(id) is none
    }
  }
}

spec fn State.has_records(self, site: Id, records: [Incompatibility]) -> Bool {
  (every key: Text {
    if @recorded.row((site, key)) is some(record) { records.has(record) }
  })
    and every record in records {
      any key: Text { @recorded.row((site, key)) == record }
    }
}

spec fn State.has_board(self, site: Id, board: Board) -> Bool {
  identical(base_for(@contents.row(site)), some(board.base))
    and @has_open(site, board.open)
    and @has_records(site, board.recorded)
    and every id: Text {
      board.recorded_against_winner.has(id)
        == any record in board.recorded { @is_recorded_against_winner(site, id, record) }
    }
}

proof fn a_valid_site_has_a_safe_board(state: State, site: Id, board: Board) {
  require state.has_board(site, board)
  claim if state.is_safe_on_its_pages(site) { board.is_safe_on_its_pages() }
  claim if state.is_valid_for(site) { board.is_safe() }

  if state.is_valid_for(site) {
    prove every record in board.recorded { state.obeys(site, record) }
    prove every id, it in board.open {
      if it.status is :running { not board.recorded_against_winner.has(id) }
    }
  }
}

spec fn State.has_plans(self, site: Id, open: Map<Text, Experiment>) -> Bool {
  every id, changed in open {
    @experiments.row((site, id)) is some(was) and identical(was.plan, changed.plan)
  }
}

// It's `earlier` with these rows for some of one site's experiments. That site may have new pages.
spec fn State.has_saved(self, earlier: State, site: Id, open: Map<Text, Experiment>) -> Bool {
  identical(@recorded, earlier.recorded)
    and (every other: Text {
      other == site or identical(@contents.row(other), earlier.contents.row(other))
    })
    and every key: (Text, Text) {
      if key.0 == site and open.get(key.1) is some(changed) {
        identical(@experiments.row(key), some(changed))
      } else {
        identical(@experiments.row(key), earlier.experiments.row(key))
      }
    }
}

proof fn saving_a_safe_board(before: State, after: State, site: Id, loaded: Board, board: Board) {
  require before.has_board(site, loaded), board.has_same_plans(loaded)
  require after.has_saved(before, site, board.open)
  require identical(base_for(after.contents.row(site)), some(board.base))
  claim if board.is_safe() and before.is_valid_but_for(site) { after.is_valid() }

  if board.is_safe() {
    a_safe_board_makes_a_valid_site(before, after, site, loaded, board)
  }
}

spec fn State.is_valid_but_for(self, site: Id) -> Bool {
  every other: Text { other == site or @is_valid_for(other) }
}

proof fn a_safe_board_makes_a_valid_site(
  before: State,
  after: State,
  site: Id,
  loaded: Board,
  board: Board,
) {
  require before.has_board(site, loaded), board.has_same_plans(loaded), board.is_safe()
  require after.has_saved(before, site, board.open)
  require identical(base_for(after.contents.row(site)), some(board.base))
  claim after.is_valid_for(site)

  prove every id: Text {
    if after.experiments.row((site, id)) is some(it) and it.status.is_live() {
      identical(board.open.get(id), some(it))
    }
  }

  prove every id: Text {
    every other: Text {
      if board.are_rivals(id, other) { board.keeps_apart(id, other) }
    }
  }

  prove every id: Text {
    every other: Text { id == other or after.can_coexist(site, id, other) }
  }

  prove every id, it in board.open {
    if it.status is :running { not board.is_recorded_against_winner(id) }
  }

  prove every id, it in board.open {
    if it.status is :running {
      every record in board.recorded { not after.is_recorded_against_winner(site, id, record) }
    }
  }

  prove every record in board.recorded { after.obeys(site, record) }
}
