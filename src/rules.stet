// The rules that every change to the saved data has to follow, in the groups that `State.rules`
// calls. Each is checked on every write, and one with a `proved require` is also proved of every
// route. The groups are `inline` so that those proofs are left to the routes.
part of state

// ## Who may change what

inline fn check_roles(before: State, after: State, edit tx: Tx) {
  State { sites, roles, contents, experiments, recorded, .. } = after

  only_own_sites = sites.all_changes(before.sites, (_, old_site, new_site) => {
    old_site is none and new_site?.owner == tx.user_id
  })

  kept_only_own_sites =
    tx.keeps_rule("a site belongs for good to the member who made it", only_own_sites)
  proved require kept_only_own_sites

  owner_sets_roles = roles.all_changes(before.roles, ((site, member), _, role) => {
    sites.get(site)?.owner == tx.user_id and (role == :owner) == (member == tx.user_id)
  })

  tx.guard_rule("only a site's one owner gives and takes roles", owner_sets_roles)
  if not tx.skips_proof {
    proved require if before.knows_its_owners() { owner_sets_roles and after.knows_its_owners() }
  }

  marketers_edit = contents.all_changes(before.contents, (site, _, _) => {
    before.allows(tx.user_id, site, :market)
  })
    and recorded.all_changes(before.recorded, ((site, _), _, _) => {
      before.allows(tx.user_id, site, :market)
    })

  kept_marketers_edit =
    tx.keeps_rule("only a site's marketers change its pages and incompatibilities", marketers_edit)
  proved require kept_marketers_edit

  marketers_plan = experiments.all_changes(before.experiments, ((site, _), was, now) => {
    before.allows(tx.user_id, site, :market) or differ_only_in_approval(was, now)
  })

  kept_marketers_plan =
    tx.keeps_rule("only a site's marketers change its experiments", marketers_plan)
  proved require kept_marketers_plan

  clients_approve = experiments.all_changes(before.experiments, ((site, _), was, now) => {
    approval = now?.approval else return true
    (was?.approval == approval and was?.plan == now?.plan)
      or (approval.client == tx.user_id and before.allows(tx.user_id, site, :approve))
  })

  tx.guard_rule("an approval is a client's own, and is of that plan", clients_approve)
}

fn differ_only_in_approval(was: Experiment?, now: Experiment?) -> Bool {
  was is some(earlier)
    and now is some(later)
    and later.approval is not none
    and later == Experiment { ..earlier, approval: later.approval }
}

// ## How an experiment may change

inline fn check_experiments(before: State, after: State, edit tx: Tx) {
  State { experiments, .. } = after

  approved_first = experiments.all_changes(before.experiments, ((site, _), was, now) => {
    launched = now else return true
    launched.status is not :running or was?.status == :running or before.is_approved(site, launched)
  })

  kept_approved_first =
    tx.keeps_rule("nothing launches unless its preview is approved", approved_first)
  proved require kept_approved_first

  moves_forward = experiments.all_changes(before.experiments, (_, was, now) => {
    earlier = was else return now?.status == :draft
    later = now else return not earlier.status.is_live()
    earlier.status is :draft
      or (later.plan == earlier.plan
        and later.status is not :draft
        and (earlier.status.is_live() or later.status == earlier.status))
  })

  tx.guard_rule("once launched, a plan is fixed, and an ending is final", moves_forward)

  // A resumed experiment keeps its exclusions too.
  exclusions_last = experiments.all_changes(before.experiments, ((site, _), was, now) => {
    earlier = was else return true
    later = now else return true
    not earlier.status.is_live() or earlier.excludes.all(other => {
      later.excludes.has(other)
        or experiments.read((site, other), it => it.status.is_open()) != true
    })
  })

  tx.guard_rule("an exclusion lasts until one of its experiments ends", exclusions_last)

  bars_last = experiments.all_changes(before.experiments, (_, was, now) => {
    earlier = was else return true
    later = now else return true
    earlier.barred_because is none
      or later.barred_because is not none
      or (earlier.status is :draft and later.status is :draft and later.approval is none)
  })

  tx.guard_rule("a winner's bar lasts, unless a draft is revised", bars_last)
}

// ## What's remembered of a visitor

inline fn check_visitors(before: State, after: State, edit tx: Tx) {
  State { experiments, visitors, conversions, origins, sweeps, .. } = after

  assignments_last = visitors.all_changes(before.visitors, ((site, _), was, now) => {
    held = was else return true
    held.all((id, variant) => { now?.get(id) == variant or not after.is_live(site, id) })
  })

  kept_assignments_last =
    tx.keeps_rule("a visitor keeps their variant until its experiment ends", assignments_last)
  proved require kept_assignments_last

  endings_sweep = experiments.all_changes(before.experiments, ((site, _), was, now) => {
    was?.status.is_live() != true or now?.status.is_live() == true or sweeps.get(site)?.last == ""
  })

  tx.guard_rule("an ending starts a sweep of its site's visitors", endings_sweep)

  conversions_last = conversions.all_changes(before.conversions, ((site, _), was, now) => {
    reached = was else return true
    reached.all(((id, goal)) => { now?.has((id, goal)) == true or not after.is_live(site, id) })
  })

  tx.guard_rule("a conversion is remembered until its experiment ends", conversions_last)

  origins_last = origins.all_changes(before.origins, ((site, _), was, now) => {
    named = was else return true
    named.all((id, origin) => { now?.get(id) == origin or not after.is_live(site, id) })
  })

  tx.guard_rule("a carried variant keeps its origin until its experiment ends", origins_last)

  origins_are_first = origins.all_changes(before.origins, ((site, visitor), was, now) => {
    named = now else return true
    named.all((id, origin) => {
      if was?.get(id) == origin { return true }

      variant = before.visitors.get((site, origin))?.get(id) else return false
      not before.origins_of(site, origin).has(id)
        and before.visitors.get((site, visitor))?.get(id) is none
        and visitors.get((site, visitor))?.get(id) == variant
    })
  })

  tx.guard_rule("a variant is carried over from the id that first joined it", origins_are_first)
}

// ## How results may change

inline fn check_results(before: State, after: State, edit tx: Tx) {
  State { experiments, visitors, conversions, origins, tallies, .. } = after

  counts_are_earned = tallies.all_changes(before.tallies, ((_, id, variant), was, now) => {
    (earlier, later) = (was else Tally {}, now else return true)
    joined = visitors.total_change(before.visitors, held => Int(held.get(id) == variant))
      - origins.total_change(before.origins, named => Int(named.has(id)))
    0 <= later.visitors - earlier.visitors <= joined
      and earlier.converted.all((goal, count) => later.converted_for(goal) >= count)
      and later.converted.all((goal, count) => {
        rise = count - earlier.converted_for(goal)
        rise == 0
          or rise <= conversions.total_change(before.conversions, it => Int(it.has((id, goal))))
      })
  })

  tx.guard_rule(
    "a count only rises, and only for a visitor who joins or converts",
    counts_are_earned,
  )

  results_stand = tallies.all_changes(before.tallies, ((site, id, _), _, now) => {
    if now is none { return not experiments.has((site, id)) }
    before.experiments.read((site, id), it => it.status is :running) == true
  })

  kept_results_stand =
    tx.keeps_rule("results only change while their experiment runs, or go with it", results_stand)
  proved require kept_results_stand

  results_go = experiments.all_changes(before.experiments, (key, _, now) => {
    now is not none or tallies.count_under(key) == 0
  })

  tx.guard_rule("a deleted experiment leaves no results", results_go)
}
