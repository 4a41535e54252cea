# Notes

## Open questions
- **Should a plan's 64 KiB be counted as the pages' 500 KB is?** It's the size of the request, so
  about 21 KB of Russian text gets 413 if it's sent as `\u` escapes. Counting a plan as `GET` returns
  it would allow that, but would refuse some plans that are accepted now.

## What must always hold
1. No visitor is shown two variants that were recorded or detected as incompatible, while both
   experiments are under way. Once two exclude each other, a visitor who is shown one doesn't get the
   other until it ends. A paused experiment keeps its visitors, and one that has ended lets them go.
2. Launching an experiment never changes the variant that a visitor already has.
3. An edition is whole: every edit of its variants is in it, its offers agree along each route, and
   every offer that it requires is there.
4. Nothing launches unless a client has approved its preview, as it looks at that moment.
5. Making a winner permanent pauses every running experiment whose edits no longer apply.
6. Only a site's own people see or change it, and its key only fetches editions and reports
   conversions.
7. An experiment that a winner has barred is never shown to a visitor while it's barred, also after a
   restart.
8. A visitor is never refused pages for want of room, and is never shown a variant that wasn't saved
   for them.
9. Results count each visitor once, under the variant that they were shown, and as converted at most
   once for each goal, through any repeats, simultaneous calls and restarts. Ids that share a variant
   because it was carried over are one visitor in that experiment.
10. An ended experiment's results never change.
11. Reporting a conversion never changes any visitor's edition.
12. Carrying variants over never changes the old id's edition.
13. A site may send `previous` on every call: one that has nothing to carry over or join saves nothing.
14. Saving pages never withdraws an offer from the route of a running variant that states it, without
    pausing that experiment.
15. Every name that `/join` accepts can be added to a site.
16. A call with `previous` never joins a rival of an experiment that `previous` is in. Carrying a
    variant over isn't joining.

## Other rules
- Two pages share a route if they're the same page, or if links lead from one to the other. Pages that
  are only linked from a third share none.
- A variant states and requires whatever the blocks that it edits do. Offers are declared, and are
  never guessed from a field's text. A variant that withdraws an offer also takes on the requirement
  of each block on that route that needs it.
- Terms and attribute values are compared exactly, including their case. A visitor who lacks an
  attribute meets a `none_of` on it, and fails a `one_of`.
- The permanent pages, and each variant by itself, must have sound offers. A block can't meet its own
  requirement, and the block that meets it may come earlier or later on the route.
- Clashes are judged cautiously: setting a field to the same value clashes, and so does withdrawing
  an offer that another block still states.
- A paused variant, or a draft's, that doesn't fit the pages isn't compared until it fits again. So a
  winner only bars it if it fits the pages from just before the win, or just after.
- Exclusion is between whole experiments, controls included, and lasts until one of them ends, even
  if the record that caused it is retracted.
- Colliding experiments are kept apart even if their audiences don't overlap, since a visitor's
  attributes can change. Only those that overlap have to be accepted at launch.
- A visitor keeps a variant even if they stop matching its audience. A new visitor who matches
  experiments that exclude each other is as likely to be offered any of them first.
- A visitor who can't be saved, at the site's limit or while the store has no room, gets the edition
  of the variants already saved for them, or else the permanent pages. They join and take over nothing
  on that visit, and may on a later one. A disk that fails in another way is still an error.
- While the disk is full or memory is short, a marketer can still pause or end an experiment, and its
  visitors are still forgotten, for as long as the store's small reserve lasts.
- If two experiments come to exclude each other after a visitor has joined both, the visitor keeps the
  one that was running then, or if both were, the one that had run longer. If both were paused, it's
  the one launched first. The other is withheld until that one ends, even while it's paused.
- A resumed experiment counts as the most recently launched. If it's told to exclude one that it ran
  beside, it's the resumed one that is withheld from the visitors who are in both.
- Edits no longer apply if their page or block has gone, their new block's id is taken, their offers
  are unsound, or what they overwrite has changed. Saving new pages pauses those as a winner does.
- A winner also pauses whatever clashes with it, for any audience. An experiment that's paused in
  either way, or a draft that clashes with a winner, needs a new approval.
- A save that takes an offer from a variant's route counts the permanent blocks that stated it, even
  one that the variant removes, and the other blocks that the variant itself adds or edits. It doesn't
  count another experiment's. A draft or a paused one loses its approval even if it doesn't fit the
  pages at the time, and putting the offer back doesn't restore that.
- A winner bars each other open experiment that has a variant which contradicts it: one of the two
  withdraws an offer that the other states or requires in a different block on that route. That holds
  even if they also overwrite each other, and a requirement that a variant takes on counts too. After
  any other clash, a rival can be tried against it.
- Launching or promoting a barred experiment, even a draft, gets 409 `incompatible` whatever its
  approval, unless its edits no longer apply. The message has the offer, and the id and name of the
  first experiment whose winner barred it.
- One that had been launched stays barred, and can only be ended. A draft stays barred until it's
  revised, even to the same plan. New pages don't lift a bar, and nor does deleting the winner's
  experiment.
- A plan that's written or revised after a win is judged only against the pages as they stand.
- An experiment that's recorded as incompatible with a winner can't run or be promoted until the
  record is retracted, and making that record takes away its approval. An experiment or a variant
  that a record names can't be deleted.
- Promoting a paused experiment needs a current approval. Promoting a running one doesn't.
- Nobody approves a plan that they wrote last. An approval lapses while its giver isn't a client, but
  that doesn't stop an experiment that's already running.
- An approval also lapses if the previewed pages, or their fields, are saved in another order.
- A variant may take the pages past their limits while it runs, but can't be promoted until they fit.
- Everyone who can sign up is trusted, so whoever runs the service has to keep strangers from `/join`.
  There are no quotas beyond README.md's limits.
- An owner adds people by name, without an invitation. Accounts and sites can't be deleted.
- A visitor is forgotten within minutes once all of their experiments have ended, along with which
  goals they reached, and counts toward the site's limit until then. An old id and a new one are each
  counted and forgotten by themselves.
- A plan whose `goals` is empty has no goals, and null gets 400. Goals are approved with the preview,
  and an approval from before there were goals still stands.
- A visitor is counted when their joining is saved, and stays counted if the experiment is then paused
  or withheld from them.
- A report counts in each experiment that lists its goal and that the visitor's saved variants would
  show them at that moment. One that didn't count isn't remembered, and none joins a visitor to
  anything. With no room to save it, one that would count gets 507 and counts nowhere.
- A report of a goal that no plan could list, such as `Sign Up`, gets 204 like any unknown goal. A
  visitor's id that `/editions` would refuse gets 400.
- `previous` carries over what the old id has at that moment, even a variant that's withheld from it
  or that it took over itself. Any number of ids can take over from one. What either joins afterward
  is its own, until a call names it as `previous`.
- A variant that's left behind, since one of the new id's own gives way to it, is taken over by a call
  with `previous` once their own has ended. A call without it may join that one as a second visitor.
- A goal that was reached under one of the ids that share a variant doesn't count again under another,
  whether it was reached before the variant was carried over or after.
- A visit or a report that changes nothing saves nothing. Both ignore an idempotency key.
- Results outlast their forgotten visitors, and go when the experiment is deleted. Reading them takes
  no longer as visitors grow.
- A rate or a lift is rounded to four places, with a half going away from zero. A verdict is worked
  out from the exact counts, and never causes or blocks a promotion.
