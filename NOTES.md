# Notes

## What must always hold
1. No visitor is shown two variants that were recorded or detected as incompatible, while both
   experiments are under way. Once two exclude each other, a visitor who is shown one doesn't get the
   other until it ends. A paused experiment keeps its visitors, and one that has ended lets them go.
2. Launching an experiment never changes the variant that a visitor already has.
3. An edition is whole: every edit of its variants is in it, its offers agree along each route, and
   every offer that it requires is there.
4. Nothing launches unless a client has approved its preview, as it looks at that moment.
5. Making a winner permanent pauses every running experiment whose edits no longer apply.
6. Saving pages never takes an offer from the route of a running variant that states it, without
   pausing that experiment.
7. An experiment that a winner has barred is never shown to a visitor while it's barred, also after a
   restart.
8. Only a site's own people see or change it, and its key only fetches editions and reports
   conversions.
9. Every name that `/join` accepts can be added to a site.
10. A visitor is never refused pages for want of room, and is never shown a variant that wasn't saved
    for them.
11. Results count each visitor once, under the variant that they were shown, and as converted at most
    once for each goal, through any repeats, simultaneous calls and restarts. Ids that share a variant
    because it was carried over are one visitor in that experiment.
12. An ended experiment's results never change.
13. Reporting a conversion never changes any visitor's edition.
14. A call with `previous` never changes that id's edition, and never joins a rival of an experiment
    that it's in, though it may carry one over. If it has nothing to carry over or join, it saves
    nothing.

## Other rules

### Offers and clashes
- The permanent pages, and each variant by itself, must have sound offers. A block can't meet its own
  requirement, and the block that meets it may come earlier or later on the route.
- A variant states and requires whatever the blocks that it edits do, and nothing is guessed from a
  field's text. If it withdraws an offer, it also takes on the requirement of each block on that route
  that needs it.
- Clashes are judged cautiously: setting a field to the same value clashes, and so does withdrawing
  an offer that another block still states.
- Terms and attribute values are compared exactly, including their case.

### Audiences and exclusions
- A visitor who lacks an attribute meets a `none_of` on it, and fails a `one_of`. They keep a variant
  even if they stop matching its audience.
- Colliding experiments exclude each other even if their audiences don't overlap, since attributes can
  change. Only those that overlap have to be accepted at launch. A new visitor who matches several is
  as likely to be offered any of them first.
- An exclusion is between whole experiments, controls included, and lasts until one of them ends, even
  if the record that caused it is retracted.

### Pauses, bars and records
- Edits no longer apply if their page or block has gone, their new block's id is taken, their offers
  are unsound, or what they overwrite has changed.
- A winner also pauses whatever clashes with it, for any audience. Whatever it pauses needs a new
  approval, as does a draft that clashes with it. A rival that isn't barred can then be tried against it.
- A variant can lose an offer from a permanent block, even one that it removes, or from another block
  that it adds or edits itself, but not from another experiment's. A draft or a paused one loses its
  approval even if it doesn't fit the pages at the time, and putting the offer back doesn't restore it.
- A winner bars a variant that contradicts it even if the two also overwrite each other, and a
  requirement that's taken on counts. The variant, even a draft's, has to fit the pages from just
  before the win or just after. Revising a draft lifts its bar, even to the same plan, but new pages
  and deleting the winner's experiment don't.
- A barred experiment gets 409 `incompatible` whatever its approval, unless its edits no longer apply.
  The message has the offer, and the id and name of the first experiment whose winner barred it.
- An experiment that's recorded as incompatible with a winner can't run or be promoted until the
  record is retracted, and making that record takes away its approval. An experiment or a variant
  that a record names can't be deleted.
- A variant may take the pages past their limits while it runs, but can't be promoted until they fit.

### Approvals and people
- An approval covers the plan's goals too. It lapses while the previewed pages, or their fields, are
  saved in another order, and while its giver isn't a client. That doesn't stop a running experiment.
- Nobody approves a plan that they wrote last.
- Promoting a paused experiment needs a current approval. Promoting a running one doesn't.
- An owner adds people by name, without an invitation. Accounts and sites can't be deleted, and there
  are no quotas beyond README.md's limits.

### Visitors and results
- `previous` carries over what the old id has at that moment, even a variant that's withheld from it
  or that it took over itself, and a goal that it has already reached doesn't count again. What either
  id joins afterward is its own, until a call names it as `previous`. A call without `previous` may
  join an experiment that was left behind, as a second visitor.
- A visitor is forgotten once all of their experiments have ended, along with which goals they
  reached. Each id is forgotten by itself.
- A plan whose `goals` is empty has no goals, and null gets 400.
- A visitor stays counted if their experiment is paused. A report that didn't count isn't remembered,
  and none joins a visitor to anything.
- A report of a goal that no plan could list, such as `Sign Up`, gets 204 like any unknown goal. A
  visitor's id that `/editions` would refuse gets 400.
- A visit or a report that changes nothing saves nothing. Both ignore an idempotency key.
- Results outlast their forgotten visitors, and go when the experiment is deleted. Reading them takes
  no longer as visitors grow.
- A rate or a lift is rounded with a half going away from zero. A verdict uses the exact counts.
- While the disk is full or memory is short, a marketer can still pause or end an experiment, and its
  visitors are still forgotten, for as long as the store's small reserve lasts. If the disk fails in
  another way, a visit that needs saving gets an error.
