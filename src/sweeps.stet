// Forgets the visitors whose experiments have all ended. Most never come back, and would otherwise
// count toward their site's limit for good.
part of state

// Other writers wait for each step, so it's short, and leaves them time before the next.
const visitors_per_step = 100
const time_between_steps = 5ms

// A pass through one site's visitors, in the order of their ids. `last` is how far it has got.
data Sweep { due: Moment, last: Text = "" }

data SweepIndexes { due: store.Due }

SweepIndexes is store.Indexes<Text, Sweep> {
  fn add_keys(edit self, _site: Text, sweep: Sweep) { @due.add(sweep.due) }
}

// For a change that ends an experiment. A sweep that's under way starts again.
pub fn State.start_sweep(edit self, tx: Tx, viewer: Viewer) {
  @sweeps.put(viewer.site, Sweep { due: tx.now })
}

pub fn run_sweeps() {
  jobs.when_due(database, state => state.sweeps.times(it => it.due), sweep_on)
}

fn sweep_on(edit state: State, edit tx: Tx, site: Str) {
  sweep = state.sweeps.get(site) else panic("a row that's due is there")
  visitors =
    state.visitors.all().under(site).after((site, sweep.last)).limit(visitors_per_step).keys()
  for key in visitors {
    held = state.visitors.get(key) else panic("it has just been listed")
    if held.all((id, _) => not state.is_live(key.0, id)) {
      state.visitors.remove(key)
      state.conversions.remove(key)
    }

    state.forget_ended_origins(key)
  }

  tx.allow_when_full()
  (_, last) = visitors.last() else return state.sweeps.remove(site)
  state.sweeps.put(site, Sweep { due: tx.now + time_between_steps, last })
}

// A visitor who is kept would otherwise go on naming an earlier id that has been forgotten.
fn State.forget_ended_origins(edit self, key: (Text, Text)) {
  var origins = @origins.get(key) else return
  count = origins.size
  origins.retain((id, _) => @is_live(key.0, id))
  if origins.is_empty() {
    @origins.remove(key)
  } else if origins.size < count {
    @origins.put(key, origins)
  }
}
