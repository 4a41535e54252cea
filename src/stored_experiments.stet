// Reading, adding and removing a site's experiments. A change that can affect another experiment is
// in stored_boards.stet.
part of state

const max_experiments_per_site = 1_000
const max_open_per_site = 40

pub fn State.experiment(self, viewer: Viewer, id: Str) -> Experiment {
  error.found(@experiments.get((viewer.site, id)))
}

// False if it has been deleted.
fn State.is_live(self, site: Str, id: Str) -> Bool {
  claim result == (@experiments.row((site, id))?.status.is_live() == true)

  @experiments.read((site, id), it => it.status.is_live()) == true
}

pub fn State.experiment_page<T: Owned + Copy>(
  self,
  viewer: Viewer,
  cursor: Str,
  show: fn(Str, Experiment) -> T,
) -> store.Page<T> {
  @experiments.all().under(viewer.site).page(cursor, 100, ((_, id), row) => show(id, row))
}

pub fn State.add_experiment(edit self, viewer: Viewer, id: Str, take draft: Experiment) {
  if @experiments.count_under(viewer.site) >= max_experiments_per_site {
    most = refusals.with_commas(max_experiments_per_site)
    fail refusals.over_quota("a site can have {most} experiments")
  }

  if @experiments.count_by(it => it.open_on, viewer.site) >= max_open_per_site {
    fail refusals.over_quota("a site can have {max_open_per_site} experiments that haven't ended")
  }

  @experiments.insert((viewer.site, id), draft)
}

pub fn State.put_experiment(edit self, viewer: Viewer, id: Str, take changed: Experiment) {
  @experiments.put((viewer.site, id), changed)
}

pub fn State.remove_experiment(edit self, viewer: Viewer, id: Str) {
  if @experiment(viewer, id).status.is_live() { fail refusals.wrong_status("end it first") }

  if @incompatibilities(viewer).any(((_, record)) => record.names(id)) {
    fail error.conflict("an incompatibility names this experiment", code: "in_use")
  }

  @experiments.remove((viewer.site, id))
  _ = @tallies.remove_range(:under((viewer.site, id)))
}

fn State.open_experiments(self, site: Str) -> Map<Text, Experiment> {
  claim @has_open(site, result)

  var open = Map<Text, Experiment>()
  rows = @experiments.all_with_key(it => it.open_on, site).to_list()
  spec all = rows
  prove every (key, it) in all {
    key.0 == site and it.status.is_open() and identical(@experiments.row(key), some(it))
  }

  for at, ((_, id), experiment) in take rows {
    invariant every known, it in open {
      it.status.is_open() and identical(@experiments.row((site, known)), some(it))
    }

    invariant every (key, _) in all[..at] { open.has(key.1) }

    open[id] = experiment
  }

  open
}
