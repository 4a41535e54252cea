// A site's pages and incompatibilities, and the changes that can affect several experiments. Each
// of those loads a Board, changes it and saves it.
part of state

const max_incompatibilities_per_site = 500

// ## Pages, winners and launches

pub fn State.content(self, viewer: Viewer) -> Content { @content_of(viewer.site) }

fn State.content_of(self, site: Str) -> Content {
  @contents.get(site) else Content { revision: 0, pages: Map() }
}

// `paused` has the experiments that were running, and can't go on with these pages.
pub data Published is Json { revision: Int, paused: List<Text> }

pub fn State.publish(edit self, viewer: Viewer, take pages: Pages) -> Published {
  claim if succeeds and (old self).is_valid() { @is_valid() }

  var board = @board(viewer)
  spec loaded = board
  paused = board.replace_pages(pages)
  revision = @put_board(viewer, board)
  proof saving_a_safe_board(old self, self, viewer.site, loaded, board)
  Published { revision, paused }
}

pub fn State.promote(edit self, viewer: Viewer, id: Str, winner: Name) -> Published {
  claim if succeeds and (old self).is_valid() { @is_valid() }

  found = @experiment(viewer, id)
  var board = @board(viewer)
  spec loaded = board
  paused = board.promote(id, winner)

  // Nobody is seeing a paused experiment, so it needs what a launch would.
  if found.status is not :running { @check_approved(viewer, found) }

  revision = @put_board(viewer, board)
  proof saving_a_safe_board(old self, self, viewer.site, loaded, board)
  Published { revision, paused }
}

pub fn State.launch(edit self, viewer: Viewer, id: Str, accepted: [Text]) {
  claim if succeeds and (old self).is_valid() { @is_valid() }

  // It changes no page, visitor or other experiment.
  claim identical(self, State { ..old self, experiments: @experiments })
  claim every key: (Text, Text) {
    (key.0 == viewer.site and key.1 == id)
      or identical(@experiments.row(key), (old @experiments).row(key))
  }

  found = @experiment(viewer, id)
  var board = @board(viewer)
  spec loaded = board
  board.launch(id, accepted)
  @check_approved(viewer, found)
  @put_experiments(viewer, board.open)
  proof saving_a_safe_board(old self, self, viewer.site, loaded, board)
}

// ## Incompatibilities

pub fn State.incompatibilities(self, viewer: Viewer) -> List<(Text, Incompatibility)> {
  @recorded.all().under(viewer.site).to_list().map((((_, id), record)) => (id, record))
}

pub fn State.add_incompatibility(edit self, viewer: Viewer, id: Str, record: Incompatibility) {
  claim if succeeds and (old self).is_valid() { @is_valid() }

  // An experiment only loses its approval, or is paused, if this record sets it against a winner.
  claim every other: Id {
    if (old @experiments).row((viewer.site, other)) is some(was)
        and not (old self).is_recorded_against_winner(viewer.site, other, record) {
      @experiments.row((viewer.site, other)) is some(now) and now.stands_as(was)
    }
  }

  if @recorded.count_under(viewer.site) >= max_incompatibilities_per_site {
    fail refusals.over_quota("a site can record {max_incompatibilities_per_site} incompatibilities")
  }

  @recorded.insert((viewer.site, id), record)

  var board = @board(viewer)
  spec (with_record, loaded) = (self, board)
  newly_against_winner = @recorded_against_winner(viewer.site, [record])
  prove if (old self).is_valid() {
    every known in board.recorded { known == record or @obeys(viewer.site, known) }
  }

  prove if (old self).is_valid() { board.is_safe_but_for(record, newly_against_winner) }
  board.obey(record, newly_against_winner)
  @put_experiments(viewer, board.open)
  proof saving_a_safe_board(with_record, self, viewer.site, loaded, board)
}

pub fn State.remove_incompatibility(edit self, viewer: Viewer, id: Str) {
  _ = error.found(@recorded.get((viewer.site, id)))
  @recorded.remove((viewer.site, id))
}

// ## Loading a Board

pub fn State.board(self, viewer: Viewer) -> Board {
  claim @has_board(viewer.site, result)
  claim if @is_valid_for(viewer.site) { result.is_safe() }
  claim if @is_safe_on_its_pages(viewer.site) { result.is_safe_on_its_pages() }
  claim result.has_no_winner()

  recorded = @records_of(viewer.site)
  board = Board {
    base: Base(@content(viewer).pages),
    open: @open_experiments(viewer.site),
    recorded,
    recorded_against_winner: @recorded_against_winner(viewer.site, recorded),
  }

  proof a_valid_site_has_a_safe_board(self, viewer.site, board)
  board
}

fn State.records_of(self, site: Str) -> List<Incompatibility> {
  claim @has_records(site, result)

  rows = @recorded.all().under(site).to_list()
  prove every (key, record) in rows { @recorded.row((site, key.1)) == record }
  rows.map(((_, record)) => record)
}

// The experiments that these records set against a winner.
fn State.recorded_against_winner(self, site: Str, records: [Incompatibility]) -> Set<Text> {
  claim every id: Text {
    result.has(id) == any record in records { @is_recorded_against_winner(site, id, record) }
  }

  var found = Set<Text>()
  for at, Incompatibility { first, second, .. } in records {
    invariant every id: Text {
      found.has(id) == any record in records[..at] { @is_recorded_against_winner(site, id, record) }
    }

    if @has_won(site, first) { found.add(second.experiment) }
    if @has_won(site, second) { found.add(first.experiment) }
  }

  found
}

fn State.has_won(self, site: Str, id: VariantId) -> Bool {
  claim result == @is_winner(site, id)

  @experiments.read((site, id.experiment), it => it.status == :promoted(id.variant)) == true
}

// ## Saving a Board

// Saves new pages along with their effect on the experiments, and returns their revision.
fn State.put_board(edit self, viewer: Viewer, board: Board) -> Int {
  proved require @has_plans(viewer.site, board.open)
  claim @has_saved(old self, viewer.site, board.open)
  claim @contents.row(viewer.site) is some(saved) and identical(saved.pages, board.base.pages)
  claim identical(self, State { ..old self, contents: @contents, experiments: @experiments })

  revision = @content(viewer).revision + 1
  @contents.put(viewer.site, Content { revision, pages: board.base.pages })
  @put_experiments(viewer, board.open)
  revision
}

// Saves those that have changed.
fn State.put_experiments(edit self, viewer: Viewer, experiments: Map<Text, Experiment>) {
  proved require @has_plans(viewer.site, experiments)
  claim @has_saved(old self, viewer.site, experiments)
  claim identical(self, State { ..old self, experiments: @experiments })

  for id, changed in experiments {
    invariant every key: (Text, Text) {
      if key.0 == viewer.site and not _rest.has(key.1) and experiments.get(key.1) is some(saved) {
        identical(@experiments.row(key), some(saved))
      } else {
        identical(@experiments.row(key), (old @experiments).row(key))
      }
    }

    if @experiments.get((viewer.site, id)) != changed { @put_experiment(viewer, id, changed) }
  }
}
