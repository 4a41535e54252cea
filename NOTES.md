# Notes

## Open questions
- **Does "no visitor receives two incompatible variants" mean ever, or while both are under way?**
  It's taken as the second. A paused experiment keeps its visitors, and one that has ended lets them
  go. Otherwise one old test of a headline would shut its visitors out of every later one.
- **What is a visitor's route?** Two pages are taken to share one if they're the same page, or if
  links lead from one to the other. Two pages that are only linked from a third don't, so a clash
  between their offers has to be recorded by hand.
- **What if two experiments turn out to be incompatible after a visitor has joined both?** The
  visitor keeps seeing the one that has run longer, and the other is withheld from them.

## What must always hold
1. No visitor is shown two variants that were recorded or detected as incompatible.
2. Launching an experiment never changes the variant that a visitor already has.
3. An edition is whole: every edit of its variants is in it, its offers agree along each route, and
   every offer that it requires is there.
4. Nothing launches unless a client has approved its preview, as it looks at that moment.
5. Making a winner permanent pauses every running experiment whose edits no longer apply.
6. Only a site's own people see or change it, and its key only fetches editions.
