// Who may see and do what. Handlers get their rows from these functions, and don't test the caller
// themselves.
part of state

const max_sites_per_owner = 100
const max_people_per_site = 200
const max_experiments_per_site = 1_000
const max_open_per_site = 40
const max_incompatibilities_per_site = 500
const max_visitors_per_site = 10_000_000

pub type Action = see | manage | market | approve

table may(role: Role, action: Action) -> Bool {
  _                   | :see     => true
  :owner              | :manage  => true
  :owner or :marketer | :market  => true
  :client             | :approve => true
  _                   | _        => false
}

// Nobody can both launch and approve, and only the owner chooses who does either.
claim every role: Role { not (may(role, :market) and may(role, :approve)) }
claim every role: Role { may(role, :manage) == (role is :owner) }

fn State.allows(self, member: Str, site: Str, action: Action) -> Bool {
  @roles.get((site, member)) is some(role) and may(role, action)
}

// One of a site's people. Only `admit` makes one, so a handler can't skip the check.
pub check Viewer { pub readonly site: Text, pub readonly id: Text }

// To a stranger, the site doesn't exist.
fn State.admit(self, member: Str, site: Str, action: Action) -> Viewer {
  claim succeeds == @allows(member, site, action)
  claim if succeeds { result.site == site and result.id == member }

  role = error.found(@roles.get((site, member)))
  if not may(role, action) {
    fail error.forbidden("your role on this site can't do that", code: "wrong_role")
  }

  Viewer { site, id: member }
}

pub fn State.reader(self, caller: http.SignedIn<Text>, site: Str, action: Action = :see) -> Viewer {
  @admit(caller.id, site, action)
}

pub fn State.writer(self, tx: Tx, site: Str, action: Action) -> Viewer {
  @admit(tx.user_id, site, action)
}

// ## Sites and their people

// Returns the new site's id.
pub fn State.add_site(edit self, edit tx: Tx, name: Title) -> Text {
  if @sites.count_by(it => it.owner, tx.user_id) >= max_sites_per_owner {
    fail error.conflict("a member can own 100 sites", code: "over_quota")
  }

  id = tx.new_id()
  @sites.insert(id, Site { name, owner: tx.user_id })
  @roles.insert((id, tx.user_id), :owner)
  id
}

pub data Seat is Json { id: Text, name: Text, role: Role }

// One page of the sites where the caller has a role.
pub fn State.seats(self, caller: http.SignedIn<Text>, cursor: Str) -> store.Page<Seat> {
  @roles.all_with_key(it => it.member, caller.id).page(cursor, 100, ((id, _), role) => {
    site = @sites.get(id) else panic("a site is never removed")
    Seat { id, name: site.name, role }
  })
}

// Each person's member id and role.
pub fn State.people(self, viewer: Viewer) -> List<(Text, Role)> {
  @roles.all().under(viewer.site).to_list().map((((_, member), role)) => (member, role))
}

// Gives a member a role, or with none takes theirs away.
pub fn State.set_role(edit self, viewer: Viewer, member: Str, role: Role?) {
  if role == :owner or @roles.get((viewer.site, member)) == :owner {
    fail error.conflict("a site keeps its one owner", code: "one_owner")
  }

  given = role else return @roles.remove((viewer.site, member))
  @roles.put((viewer.site, member), given)
  if @roles.count_under(viewer.site) > max_people_per_site {
    fail error.conflict("a site can have 200 people", code: "over_quota")
  }
}

// ## Pages

pub fn State.content(self, viewer: Viewer) -> Content { @content_of(viewer.site) }

fn State.content_of(self, site: Str) -> Content {
  @contents.get(site) else Content { revision: 0, pages: Map() }
}

// `paused` has the experiments that were running, and can't go on with these pages.
pub data Published is Json { revision: Int, paused: List<Text> }

pub fn State.publish(edit self, viewer: Viewer, take pages: Pages) -> Published {
  claim if succeeds and (old self).is_valid() { @is_valid() }

  var board = @board(viewer)
  spec loaded = board
  paused = board.replace_pages(pages)
  revision = @put_board(viewer, board)
  proof saving_a_safe_board(old self, self, viewer.site, loaded, board)
  Published { revision, paused }
}

pub fn State.promote(edit self, viewer: Viewer, id: Str, winner: Name) -> Published {
  claim if succeeds and (old self).is_valid() { @is_valid() }

  found = @experiment(viewer, id)
  var board = @board(viewer)
  spec loaded = board
  paused = board.promote(id, winner)

  // Nobody is seeing a paused experiment, so it needs what a launch would.
  if found.status is not :running { @check_approved(viewer, found) }

  revision = @put_board(viewer, board)
  proof saving_a_safe_board(old self, self, viewer.site, loaded, board)
  Published { revision, paused }
}

// Saves new pages along with their effect on the experiments, and returns their revision.
fn State.put_board(edit self, viewer: Viewer, board: Board) -> Int {
  proved require @has_plans(viewer.site, board.open)
  claim @has_saved(old self, viewer.site, board.open)
  claim @contents.row(viewer.site) is some(saved) and identical(saved.pages, board.base.pages)
  claim identical(self, State { ..old self, contents: @contents, experiments: @experiments })

  revision = @content(viewer).revision + 1
  @contents.put(viewer.site, Content { revision, pages: board.base.pages })
  @put_experiments(viewer, board.open)
  revision
}

// ## Experiments

pub fn State.experiment(self, viewer: Viewer, id: Str) -> Experiment {
  error.found(@experiments.get((viewer.site, id)))
}

pub fn State.experiment_page<T: Owned + Copy>(
  self,
  viewer: Viewer,
  cursor: Str,
  show: fn(Str, Experiment) -> T,
) -> store.Page<T> {
  @experiments.all().under(viewer.site).page(cursor, 100, ((_, id), row) => show(id, row))
}

pub fn State.add_experiment(edit self, viewer: Viewer, id: Str, take draft: Experiment) {
  if @experiments.count_under(viewer.site) >= max_experiments_per_site {
    fail error.conflict("a site can have 1,000 experiments", code: "over_quota")
  }

  if @experiments.count_by(it => it.open_on, viewer.site) >= max_open_per_site {
    fail error.conflict("a site can have 40 experiments that haven't ended", code: "over_quota")
  }

  @experiments.insert((viewer.site, id), draft)
}

pub fn State.put_experiment(edit self, viewer: Viewer, id: Str, take changed: Experiment) {
  @experiments.put((viewer.site, id), changed)
}

pub fn State.launch(edit self, viewer: Viewer, id: Str, accepted: [Text]) {
  claim if succeeds and (old self).is_valid() { @is_valid() }

  // It changes no page, visitor or other experiment.
  claim identical(self, State { ..old self, experiments: @experiments })
  claim every key: (Text, Text) {
    (key.0 == viewer.site and key.1 == id)
      or identical(@experiments.row(key), (old @experiments).row(key))
  }

  found = @experiment(viewer, id)
  var board = @board(viewer)
  spec loaded = board
  board.launch(id, accepted)
  @check_approved(viewer, found)
  @put_experiments(viewer, board.open)
  proof saving_a_safe_board(old self, self, viewer.site, loaded, board)
}

// Saves those that have changed.
fn State.put_experiments(edit self, viewer: Viewer, experiments: Map<Text, Experiment>) {
  proved require @has_plans(viewer.site, experiments)
  claim @has_saved(old self, viewer.site, experiments)
  claim identical(self, State { ..old self, experiments: @experiments })

  for id, changed in experiments {
    invariant every key: (Text, Text) {
      if key.0 == viewer.site and not _rest.has(key.1) and experiments.get(key.1) is some(saved) {
        identical(@experiments.row(key), some(saved))
      } else {
        identical(@experiments.row(key), (old @experiments).row(key))
      }
    }

    if @experiments.get((viewer.site, id)) != changed { @put_experiment(viewer, id, changed) }
  }
}

pub fn State.remove_experiment(edit self, viewer: Viewer, id: Str) {
  if @experiment(viewer, id).status.is_live() { fail refusals.wrong_status("end it first") }

  if @incompatibilities(viewer).any(((_, record)) => record.names(id)) {
    fail error.conflict("an incompatibility names this experiment", code: "in_use")
  }

  @experiments.remove((viewer.site, id))
  _ = @tallies.remove_range(:under((viewer.site, id)))
}

fn State.open_experiments(self, site: Str) -> Map<Text, Experiment> {
  claim @has_open(site, result)

  var open = Map<Text, Experiment>()
  rows = @experiments.all_with_key(it => it.open_on, site).to_list()
  spec all = rows
  prove every (key, it) in all {
    key.0 == site and it.status.is_open() and identical(@experiments.row(key), some(it))
  }

  for at, ((_, id), experiment) in take rows {
    invariant every known, it in open {
      it.status.is_open() and identical(@experiments.row((site, known)), some(it))
    }

    invariant every (key, _) in all[..at] { open.has(key.1) }

    open[id] = experiment
  }

  open
}

pub fn State.board(self, viewer: Viewer) -> Board {
  claim @has_board(viewer.site, result)
  claim if @is_valid_for(viewer.site) { result.is_safe() }
  claim if @is_safe_on_its_pages(viewer.site) { result.is_safe_on_its_pages() }
  claim result.has_no_winner()

  recorded = @records_of(viewer.site)
  board = Board {
    base: Base(@content(viewer).pages),
    open: @open_experiments(viewer.site),
    recorded,
    recorded_against_winner: @recorded_against_winner(viewer.site, recorded),
  }

  proof a_valid_site_has_a_safe_board(self, viewer.site, board)
  board
}

fn State.records_of(self, site: Str) -> List<Incompatibility> {
  claim @has_records(site, result)

  rows = @recorded.all().under(site).to_list()
  prove every (key, record) in rows { @recorded.row((site, key.1)) == record }
  rows.map(((_, record)) => record)
}

// The experiments that these records set against a winner.
fn State.recorded_against_winner(self, site: Str, records: [Incompatibility]) -> Set<Text> {
  claim every id: Text {
    result.has(id) == any record in records { @is_recorded_against_winner(site, id, record) }
  }

  var found = Set<Text>()
  for at, Incompatibility { first, second, .. } in records {
    invariant every id: Text {
      found.has(id) == any record in records[..at] { @is_recorded_against_winner(site, id, record) }
    }

    if @has_won(site, first) { found.add(second.experiment) }
    if @has_won(site, second) { found.add(first.experiment) }
  }

  found
}

fn State.has_won(self, site: Str, id: VariantId) -> Bool {
  claim result == @is_winner(site, id)

  @experiments.read((site, id.experiment), it => it.status == :promoted(id.variant)) == true
}

// ## Incompatibilities

pub fn State.incompatibilities(self, viewer: Viewer) -> List<(Text, Incompatibility)> {
  @recorded.all().under(viewer.site).to_list().map((((_, id), record)) => (id, record))
}

pub fn State.add_incompatibility(edit self, viewer: Viewer, id: Str, record: Incompatibility) {
  claim if succeeds and (old self).is_valid() { @is_valid() }

  // An experiment only loses its approval, or is paused, if this record sets it against a winner.
  claim every other: Id {
    if (old @experiments).row((viewer.site, other)) is some(was)
        and not (old self).is_recorded_against_winner(viewer.site, other, record) {
      @experiments.row((viewer.site, other)) is some(now) and now.stands_as(was)
    }
  }

  if @recorded.count_under(viewer.site) >= max_incompatibilities_per_site {
    fail error.conflict("a site can record 500 incompatibilities", code: "over_quota")
  }

  @recorded.insert((viewer.site, id), record)

  var board = @board(viewer)
  spec (with_record, loaded) = (self, board)
  newly_against_winner = @recorded_against_winner(viewer.site, [record])
  prove if (old self).is_valid() {
    every known in board.recorded { known == record or @obeys(viewer.site, known) }
  }

  prove if (old self).is_valid() { board.is_safe_but_for(record, newly_against_winner) }
  board.obey(record, newly_against_winner)
  @put_experiments(viewer, board.open)
  proof saving_a_safe_board(with_record, self, viewer.site, loaded, board)
}

pub fn State.remove_incompatibility(edit self, viewer: Viewer, id: Str) {
  _ = error.found(@recorded.get((viewer.site, id)))
  @recorded.remove((viewer.site, id))
}

// ## Approvals

// A marketer who has since become a client can't sign off their own work.
pub fn Viewer.check_is_not_author(self, experiment: Experiment) {
  if experiment.author == @id {
    fail error.forbidden("you can't approve a plan that you wrote", code: "own_work")
  }
}

// An approval counts only while the person who gave it is one of the site's clients, and the
// preview still looks as it did to them.
fn State.is_approved(self, site: Str, experiment: Experiment) -> Bool {
  approval = experiment.approval else return false
  shown = preview.of(experiment.plan, @content_of(site).pages) catch _ { return false }
  @allows(approval.client, site, :approve) and approval.fingerprint == shown.fingerprint()
}

pub fn State.has_approval(self, viewer: Viewer, experiment: Experiment) -> Bool {
  @is_approved(viewer.site, experiment)
}

fn State.check_approved(self, viewer: Viewer, experiment: Experiment) {
  if not @has_approval(viewer, experiment) {
    fail error.conflict("a client has to approve its preview as it is now", code: "not_approved")
  }
}

// ## Editions

// A site's own server, which signed in with one of its keys. It can only fetch editions and
// report conversions.
pub check SiteServer { site: Text }

pub fn server_for(caller: http.SignedIn<Text>) -> SiteServer {
  site = api_keys.team_of(database.members(), caller) else fail error.new(401, code: "key_revoked")
  SiteServer { site }
}

fn State.assignments(self, server: SiteServer, visitor: Str) -> Assignments {
  @visitors.get((server.site, visitor)) else Map()
}

// A visitor's assignments once they've taken over those of their previous id, and then once they've
// joined what they can.
pub data Enrollment { brought: Assignments, joined: Assignments }

// Returns none if there's nothing new for the visitor to take over or join.
pub fn State.new_assignments(
  self,
  server: SiteServer,
  visitor: Str,
  attributes: Attributes,
  previous: Text? = none,
) -> Enrollment? {
  // A visit only depends on a write if the visitor gains a variant.
  claim if result is some(found) {
    any id, _ in found.joined { @visitors.row((server.site, visitor))?.get(id) is none }
  }

  // They keep what's live, and only join what's running.
  claim if result is some(found) {
    every id: Id {
      status = @experiments.row((server.site, id))?.status
      if found.brought.has(id) {
        status?.is_live() != true or found.joined.get(id) == found.brought.get(id)
      } else {
        status == :running or not found.joined.has(id)
      }
    }
  }

  // They bring just what they had, and whichever of the previous id's variants they gain.
  claim if result is some(found) {
    every id: Id {
      match (@variant_of(server.site, visitor, id), found.joined.get(id)) {
        (some(own), _) => found.brought.get(id) == own
        (none, none) => not found.brought.has(id)
        (none, some(variant)) => if previous is some(it)
            and @variant_of(server.site, it, id) is some(theirs) {
          found.brought.has(id) and variant == theirs
        } else {
          not found.brought.has(id)
        }
      }
    }
  }

  // They join no rival of an experiment that the previous id is in.
  claim if result is some(found) and previous is some(it) {
    every id: Id {
      every other: Id {
        if @variant_of(server.site, it, other) is not none
            and @are_kept_apart(server.site, id, other) {
          found.brought.has(id) or not found.joined.has(id)
        }
      }
    }
  }

  held = @assignments(server, visitor)
  earlier = if previous is some(it) { @assignments(server, it) } else { Map() }
  lineup = edition.lineup_of(@open_experiments(server.site))
  brought = lineup.carry_over(held, earlier)
  joined = lineup.enroll(visitor, attributes, brought, earlier)
  proof assignment.nothing_left_behind_is_joined(lineup, visitor, attributes, held, earlier)
  prove every id: Id { held.get(id) == @variant_of(server.site, visitor, id) }
  prove every id: Id {
    earlier.get(id) == if previous is some(it) { @variant_of(server.site, it, id) } else { none }
  }

  prove every id, _ in brought { held.has(id) or joined.get(id) == earlier.get(id) }
  if joined.all((id, _) => held.has(id)) { none } else { Enrollment { brought, joined } }
}

// At the site's limit, a new visitor gains nothing. Only a test passes `max_visitors`.
pub fn State.enroll(
  edit self,
  server: SiteServer,
  visitor: Str,
  attributes: Attributes,
  previous: Text? = none,
  max_visitors: Int = max_visitors_per_site,
) {
  // Nobody is refused, however many visitors the site has.
  claim succeeds

  // The visitor is counted once under each variant that this saves for them, if its plan has goals
  // and their previous id didn't have it.
  claim every key: TallyKey {
    if key.0 == server.site
        and (old self).variant_of(key.0, visitor, key.1) is none
        and not (previous is some(it) and (old self).variant_of(key.0, it, key.1) is not none)
        and @variant_of(key.0, visitor, key.1) == key.2
        and @is_measured(key.0, key.1) {
      @has_one_more_visitor(old self, key)
    } else {
      identical(@tallies.row(key), (old @tallies).row(key))
    }
  }

  // Each that the previous id had is that id's variant, and converts along with it.
  claim every id: Id {
    if (old self).variant_of(server.site, visitor, id) is none
        and previous is some(it)
        and (old self).variant_of(server.site, it, id) is some(variant)
        and @variant_of(server.site, visitor, id) is not none {
      @variant_of(server.site, visitor, id) == variant
        and @counted_as(server.site, visitor, id) == (old self).counted_as(server.site, it, id)
    } else {
      @counted_as(server.site, visitor, id) == (old self).counted_as(server.site, visitor, id)
    }
  }

  // Apart from what's carried over, they never gain a rival of an experiment that the previous id
  // is in.
  claim every id: Id {
    every other: Id {
      if previous is some(it)
          and (old self).variant_of(server.site, it, other) is not none
          and (old self).variant_of(server.site, it, id) is none
          and (old self).variant_of(server.site, visitor, id) is none
          and @are_kept_apart(server.site, id, other) {
        @variant_of(server.site, visitor, id) is none
      }
    }
  }

  // They keep their own variants, and only the counts of what's running change.
  claim every id: Id {
    if (old self).variant_of(server.site, visitor, id) is some(own)
        and @experiments.row((server.site, id))?.status.is_live() == true {
      @variant_of(server.site, visitor, id) == own
    }
  }

  claim every key: TallyKey {
    identical(@tallies.row(key), (old @tallies).row(key))
      or (@tallies.row(key) is not none and @experiments.row((key.0, key.1))?.status == :running)
  }

  // It changes nothing that another id's edition is made from.
  claim identical(self, State {
    ..old self,
    visitors: @visitors,
    origins: @origins,
    tallies: @tallies,
  })

  claim every key: (Text, Text) {
    (key.0 == server.site and key.1 == visitor)
      or identical(@visitors.row(key), (old @visitors).row(key))
  }

  // It changes nothing at all unless the visitor gains a variant.
  claim identical(self, old self) or any id: Id {
    (old self).variant_of(server.site, visitor, id) is none
      and @variant_of(server.site, visitor, id) is not none
  }

  Enrollment { brought, joined } =
    @new_assignments(server, visitor, attributes, previous) else return
  held = @visitors.get((server.site, visitor))
  if held is not none or @visitors.count_under(server.site) < max_visitors {
    @visitors.put((server.site, visitor), joined)
    @count_joins(server.site, brought, joined)
    if previous is some(earlier) {
      @remember_origins(server.site, visitor, earlier, held else Map(), brought)
    }
  }
}

pub fn State.edition(self, server: SiteServer, visitor: Str) -> Edition {
  // No visitor receives two variants that were recorded or detected as incompatible, or one that
  // was recorded as incompatible with a winner.
  claim if @is_valid() { @are_compatible(server.site, result.variants) }

  // The variants are those that were saved for this visitor, of experiments that are running and
  // that no winner has barred.
  claim every id, name in result.variants {
    @visitors.row((server.site, visitor))?.get(id) == name
      and @experiments.row((server.site, id)) is some(it)
      and it.status is :running
      and it.barred_because is none
  }

  // It has just the variants that a conversion can count under.
  claim every id: Id {
    result.variants.get(id)
      == if @would_show(server.site, visitor, id) {
        @variant_of(server.site, visitor, id)
      } else {
        none
      }
  }

  pages = @content_of(server.site).pages
  edition.of(pages, @open_experiments(server.site), @assignments(server, visitor))
}
