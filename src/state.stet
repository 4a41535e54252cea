// The stored data, and the rules that every change to it has to follow. The tables are private, so
// other modules reach a site's rows only with a Viewer or a SiteServer from access.stet.
part access
part counts
part rules
part stored_boards
part stored_experiments
part stored_sites
part stored_visitors
part sweeps
part validity

import error
import json { Json }
import server/api_keys
import server/http
import server/jobs
import server/saved_state { Tx }
import server/store
import ./assignment { Assignments }
import ./audience { Attributes }
import ./base { Base }
import ./board { Board }
import ./collisions { Incompatibility, VariantId }
import ./edition { Edition }
import ./experiment { Experiment, Plan }
import ./pages { Name, Pages, Title }
import ./preview
import ./refusals
import ./results { Results, Tally }

pub data Site { name: Title, owner: Text }

data SiteIndexes { owner: store.Index<Text> }

SiteIndexes is store.Indexes<Text, Site> {
  fn add_keys(edit self, _id: Text, site: Site) { @owner.add(site.owner) }
}

pub type Role = owner | marketer | client
pub Role is Json

data RoleIndexes { member: store.Index<Text> }

RoleIndexes is store.Indexes<(Text, Text), Role> {
  fn add_keys(edit self, key: (Text, Text), _role: Role) { @member.add(key.1) }
}

// A site's permanent pages. `revision` counts the times that they've changed.
pub data Content { revision: Int, pages: Pages }

data ExperimentIndexes { open_on: store.Index<Text> }

ExperimentIndexes is store.Indexes<(Text, Text), Experiment> {
  fn add_keys(edit self, key: (Text, Text), experiment: Experiment) {
    if experiment.status.is_open() { @open_on.add(key.0) }
  }
}

pub type VisitorId = Text where 1 <= it.size <= 200, "must have 1 to 200 bytes"

// Every key begins with a site's id.
pub type State {
  sites: store.Table<Text, Site, store.InMemory, SiteIndexes> = store.Table(),
  roles: store.Table<(Text, Text), Role, store.InMemory, RoleIndexes> = store.Table(),  // by member
  contents: store.Table<Text, Content> = store.Table(),
  experiments: store.Table<(Text, Text), Experiment, store.InMemory, ExperimentIndexes> =
    store.Table(),
  recorded: store.Table<(Text, Text), Incompatibility> = store.Table(),
  visitors: store.Table<(Text, Text), Assignments, store.OnDisk> = store.Table(),
  conversions: store.Table<(Text, Text), Conversions, store.OnDisk> = store.Table(),  // by visitor
  origins: store.Table<(Text, Text), Origins, store.OnDisk> = store.Table(),          // by visitor
  sweeps: store.Table<Text, Sweep, store.InMemory, SweepIndexes> = store.Table(),
  tallies: store.Table<(Text, Text, Text), Tally> = store.Table(),  // by experiment and variant
}

pub State is store.Tables

pub const database = saved_state.Database<State>.new()

pub State is saved_state.Stored {
  keeps_members = true

  fn rules(before: State, after: State, edit tx: Tx) {
    if not tx.skips_proof {
      proved require if before.is_valid() { after.is_valid() }
    }

    // A new table doesn't compile until it's listed here, so that its rules aren't forgotten.
    State {
      sites: _,
      roles: _,
      contents: _,
      experiments: _,
      recorded: _,
      visitors: _,
      conversions: _,
      origins: _,
      sweeps: _,
      tallies: _,
    } = after

    check_roles(before, after, edit tx)
    check_experiments(before, after, edit tx)
    check_visitors(before, after, edit tx)
    check_results(before, after, edit tx)
  }
}
