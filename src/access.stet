// Who may see and do what. Handlers get their rows from these functions, and don't test the caller
// themselves.
part of state

// Returns the new site's id.
pub fn State.add_site(edit self, edit tx: Tx, name: Title) -> Text {
  if @sites.count_by(it => it.owner, tx.user_id) >= max_sites_per_owner {
    fail error.conflict("a member can own 100 sites", code: "over_quota")
  }

  id = tx.new_id()
  @sites.insert(id, Site { name, owner: tx.user_id })
  id
}
