// Making a site, and choosing its people.
part of state

const max_sites_per_owner = 100
const max_people_per_site = 200

// Returns the new site's id.
pub fn State.add_site(edit self, edit tx: Tx, name: Title) -> Text {
  if @sites.count_by(it => it.owner, tx.user_id) >= max_sites_per_owner {
    fail refusals.over_quota("a member can own {max_sites_per_owner} sites")
  }

  id = tx.new_id()
  @sites.insert(id, Site { name, owner: tx.user_id })
  @roles.insert((id, tx.user_id), :owner)
  id
}

// Each person's member id and role.
pub fn State.people(self, viewer: Viewer) -> List<(Text, Role)> {
  @roles.all().under(viewer.site).to_list().map((((_, member), role)) => (member, role))
}

// Gives a member a role, or with none takes theirs away.
pub fn State.set_role(edit self, viewer: Viewer, member: Str, role: Role?) {
  if role == :owner or @roles.get((viewer.site, member)) == :owner {
    fail error.conflict("a site keeps its one owner", code: "one_owner")
  }

  given = role else return @roles.remove((viewer.site, member))
  @roles.put((viewer.site, member), given)
  if @roles.count_under(viewer.site) > max_people_per_site {
    fail refusals.over_quota("a site can have {max_people_per_site} people")
  }
}
