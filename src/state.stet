// The stored data, and the rules that every change to it has to follow. The tables are private, so
// other modules reach a site's rows only through access.stet.
part access

import error
import server/saved_state { Tx }
import server/store

pub type Title = Text where not it.is_blank() and it.size <= 200, "must have 1 to 200 bytes"

pub data Site { name: Title, owner: Text }

data SiteIndexes { owner: store.Index<Text> }

SiteIndexes is store.Indexes<Text, Site> {
  fn add_keys(edit self, _id: Text, site: Site) { @owner.add(site.owner) }
}

pub type State { sites: store.Table<Text, Site, store.InMemory, SiteIndexes> = store.Table() }
pub State is store.Tables

pub const database = saved_state.Database<State>.new()

const max_sites_per_owner = 100

pub State is saved_state.Stored {
  keeps_members = true

  fn rules(before: State, after: State, edit tx: Tx) {
    State { sites } = after

    only_own_sites = sites.all_changes(before.sites, (_, old_site, new_site) => {
      old_site is none and new_site?.owner == tx.user_id
    })

    tx.guard_rule("a site belongs for good to the member who made it", only_own_sites)
  }
}
