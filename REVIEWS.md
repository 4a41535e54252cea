# Reviews

## 2027-01-09, of b5fa00a
**I found no bug.** I read the program's source, and tried these on the built server:
- Odd ids, attributes, names, cursors and JSON; a stranger, a client and a key on routes that aren't
  theirs; repeated writes; an approval across a restart; and a negative lift that ends in a half.
- 100 random histories of launches, pauses, records, winners and sign-ins. No id's variant changed,
  no edition had two rivals, no sign-in changed the old id's edition, and final results stood.
- 3,000 people with seven ids each, signing in and converting on 32 connections while the server was
  killed five times. Each kept their variants, and was counted and converted once.
- 900 calls with `previous` that had nothing to save. No file changed.
- 40 running experiments with 4,000 added blocks, or the longest audiences, or 240,000 fields. The
  slowest edition took 108 ms.
- 10 million visitors on one site. The counts were exact, also after a kill, and the next new id got
  200 with no variants.

I didn't try a full disk. With memory short, a sign-in, a pause and an ending all worked.

### For the owner to decide
I saw each of these. None breaks a rule as it's written, but each could hurt a user. H is a headline
"Try it free" that states `trial`, and B removes the trial button from the next page.
1. **Signing in can start the very clash that the service is there to prevent.** a1 is in H. u1 is
   only in O, a paused test of the headline that was launched after H and excludes it. B is then
   launched, excluding H. u1 fetches an edition with `previous` a1, and joins B in that call. So the
   person goes from "Try it free" to a page with no button, though u1 had never been in B. Should a
   variant that's left behind keep the new id out of its other rivals? This goes with the open
   question in NOTES.md, as does the next.
2. **A person whose ids are in rival experiments sees both, and can be counted twice.** a1 is in H,
   and u1 is in B, which was launched later. With `previous` a1, u1 still gets no button. Once B ends,
   a call without `previous` adds u1 to H as a second visitor.
3. **Saving pages can do what a winner may not.** While H runs, `PUT S/pages` without the button gets
   200 and pauses nothing. Old and new visitors get "Try it free" and no button, and H's approval
   stands. Should that pause a variant which states the offer, as well as one that requires it?
4. **One odd attribute leaves a visitor with no pages.** `/editions` gets 400 for a value of 201
   bytes, a null, a number or a name such as `Country`, even if no audience uses it. A site that passes
   on a referrer or a failed lookup will meet this, and README.md doesn't give the limit on values.
5. **A withheld experiment's rates fall without warning.** 100 visitors join two experiments, which
   are then recorded as incompatible, and all 100 sign up. One shows 100 converted, and the other 0
   of 100. Nothing in its results says that those visitors could no longer convert.
6. **People who share a browser are one visitor.** u1 and u2 each name the same cookie as `previous`,
   and each signs up. The results show 1 visitor and 1 converted.
7. **Forgetting 10 million visitors took 15 minutes** on an idle server, where NOTES.md says "within
   minutes". They count toward the site's limit until they're reached, and each ending starts the
   sweep again from the first id.

### What's called proved
In a copy, I made these four slips together, and `stet prove` still passed all 174 claims:
- An approval counts though its preview has changed, or its giver is no longer a client.
- Clients launch and marketers approve.
- Every plan's audience is taken to be everyone.
- A visit that carries variants over, and joins nothing else, isn't saved.

The program as committed has none of them. They show where README.md said more than the claims do.
