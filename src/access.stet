// Who may see and do what. A handler gets a Viewer or a SiteServer here, and doesn't test the
// caller itself. Nothing in this file changes the saved data.
part of state

pub type Action = see | manage | market | approve

table may(role: Role, action: Action) -> Bool {
  _                   | :see     => true
  :owner              | :manage  => true
  :owner or :marketer | :market  => true
  :client             | :approve => true
  _                   | _        => false
}

// Nobody can both launch and approve, and only the owner chooses who does either.
claim every role: Role { not (may(role, :market) and may(role, :approve)) }
claim every role: Role { may(role, :manage) == (role is :owner) }

fn State.allows(self, member: Str, site: Str, action: Action) -> Bool {
  @roles.get((site, member)) is some(role) and may(role, action)
}

// One of a site's people. Only `admit` makes one, so a handler can't skip the check.
pub check Viewer { pub readonly site: Text, pub readonly id: Text }

// To a stranger, the site doesn't exist.
fn State.admit(self, member: Str, site: Str, action: Action) -> Viewer {
  claim succeeds == @allows(member, site, action)
  claim if succeeds { result.site == site and result.id == member }

  role = error.found(@roles.get((site, member)))
  if not may(role, action) {
    fail error.forbidden("your role on this site can't do that", code: "wrong_role")
  }

  Viewer { site, id: member }
}

pub fn State.reader(self, caller: http.SignedIn<Text>, site: Str, action: Action = :see) -> Viewer {
  @admit(caller.id, site, action)
}

pub fn State.writer(self, tx: Tx, site: Str, action: Action) -> Viewer {
  @admit(tx.user_id, site, action)
}

pub data Seat is Json { id: Text, name: Text, role: Role }

// One page of the sites where the caller has a role.
pub fn State.seats(self, caller: http.SignedIn<Text>, cursor: Str) -> store.Page<Seat> {
  @roles.all_with_key(it => it.member, caller.id).page(cursor, 100, ((id, _), role) => {
    site = @sites.get(id) else panic("a site is never removed")
    Seat { id, name: site.name, role }
  })
}

// ## Approvals

// A marketer who has since become a client can't sign off their own work.
pub fn Viewer.check_is_not_author(self, experiment: Experiment) {
  if experiment.author == @id {
    fail error.forbidden("you can't approve a plan that you wrote", code: "own_work")
  }
}

// An approval counts only while the person who gave it is one of the site's clients, and the
// preview still looks as it did to them.
fn State.is_approved(self, site: Str, experiment: Experiment) -> Bool {
  approval = experiment.approval else return false
  shown = preview.of(experiment.plan, @content_of(site).pages) catch _ { return false }
  @allows(approval.client, site, :approve) and approval.fingerprint == shown.fingerprint()
}

pub fn State.has_approval(self, viewer: Viewer, experiment: Experiment) -> Bool {
  @is_approved(viewer.site, experiment)
}

fn State.check_approved(self, viewer: Viewer, experiment: Experiment) {
  if not @has_approval(viewer, experiment) {
    fail error.conflict("a client has to approve its preview as it is now", code: "not_approved")
  }
}

// ## Keys

// A site's own server, which signed in with one of its keys. It can only fetch editions and
// report conversions.
pub check SiteServer { site: Text }

pub fn server_for(caller: http.SignedIn<Text>) -> SiteServer {
  site = api_keys.team_of(database.members(), caller) else fail error.new(401, code: "key_revoked")
  SiteServer { site }
}
