# Reviews

## 2027-01-09, of b5fa00a
**I found no bug.** I read the program's source, and tried these on the built server:
- Odd ids, attributes, names, cursors and JSON; a stranger, a client and a key on routes that aren't
  theirs; repeated writes; an approval across a restart; and a negative lift that ends in a half.
- 100 random histories of launches, pauses, records, winners and sign-ins. No id's variant changed,
  no edition had two rivals, no sign-in changed the old id's edition, and final results stood.
- 3,000 people with seven ids each, signing in and converting on 32 connections while the server was
  killed five times. Each kept their variants, and was counted and converted once.
- 900 calls with `previous` that had nothing to save. No file changed.
- 40 running experiments with 4,000 added blocks, or the longest audiences, or 240,000 fields. The
  slowest edition took 108 ms.
- 10 million visitors on one site. The counts were exact, also after a kill, and the next new id got
  200 with no variants.

I didn't try a full disk. With memory short, a sign-in, a pause and an ending all worked.

### For the owner to decide
I saw each of these. None breaks a rule as it's written, but each could hurt a user. H is a headline
"Try it free" that states `trial`, and B removes the trial button from the next page.
1. **Signing in can start the very clash that the service is there to prevent.** a1 is in H. u1 is
   only in O, a paused test of the headline that was launched after H and excludes it. B is then
   launched, excluding H. u1 fetches an edition with `previous` a1, and joins B in that call. So the
   person goes from "Try it free" to a page with no button, though u1 had never been in B. Should a
   variant that's left behind keep the new id out of its other rivals? This goes with the open
   question in NOTES.md, as does the next.
2. **A person whose ids are in rival experiments sees both, and can be counted twice.** a1 is in H,
   and u1 is in B, which was launched later. With `previous` a1, u1 still gets no button. Once B ends,
   a call without `previous` adds u1 to H as a second visitor.
3. **Saving pages can do what a winner may not.** While H runs, `PUT S/pages` without the button gets
   200 and pauses nothing. Old and new visitors get "Try it free" and no button, and H's approval
   stands. Should that pause a variant which states the offer, as well as one that requires it?
4. **One odd attribute leaves a visitor with no pages.** `/editions` gets 400 for a value of 201
   bytes, a null, a number or a name such as `Country`, even if no audience uses it. A site that passes
   on a referrer or a failed lookup will meet this, and README.md doesn't give the limit on values.
5. **A withheld experiment's rates fall without warning.** 100 visitors join two experiments, which
   are then recorded as incompatible, and all 100 sign up. One shows 100 converted, and the other 0
   of 100. Nothing in its results says that those visitors could no longer convert.
6. **People who share a browser are one visitor.** u1 and u2 each name the same cookie as `previous`,
   and each signs up. The results show 1 visitor and 1 converted.
7. **Forgetting 10 million visitors took 15 minutes** on an idle server, where NOTES.md says "within
   minutes". They count toward the site's limit until they're reached, and each ending starts the
   sweep again from the first id.

### What's called proved
In a copy, I made these four slips together, and `stet prove` still passed all 174 claims:
- An approval counts though its preview has changed, or its giver is no longer a client.
- Clients launch and marketers approve.
- Every plan's audience is taken to be everyone.
- A visit that carries variants over, and joins nothing else, isn't saved.

The program as committed has none of them. They show where README.md said more than the claims do.

## 2027-01-09, a second review, of fd1ed8c
**I found one bug.** I read the program's source, and looked where the first review didn't.

### Bug: someone who signs up with an email address can never be added to a site
With `api`, `$ann` and `$site` as in README.md's example:

    curl -s 127.0.0.1:8080/join -d 'name=dee@shop.com&password=a+long+password'
    api $ann PUT $site/people/dee@shop.com '{"role": "client"}'

- **The right answer** is 204, with dee@shop.com among the site's people. NOTES.md says that an owner
  adds people by name, and neither it nor README.md rules out any member's name. If such a name isn't
  to be used, `/join` should refuse it, and say why.
- **The program** gives 200 to the first call, and that member can log in and own sites. But the
  second gets 404 `not_found`, just as for a name that nobody has. It's the same for `marketer`, with
  `%40` for the `@`, with the member's id in place of the name, and after a restart. So that client
  can't see or approve a preview. No route confirms, renames or deletes the account, and nothing tells
  them to sign up again under another name.

### What else I tried on the built server
- Members' names with capitals, accents, spaces, `%`, `?`, `#` and `+`; the limit on keys; revoking
  another site's key; logging out; and empty or long idempotency keys on visits and reports.
- A full disk, made by refusing the server's writes past a set size, with 30,000 people signing in
  and converting on 16 connections. Every visit got 200, and the counts were exact, also after a kill
  and a start while it was still full. Logging in, pausing, ending, revoking a key and removing a
  person worked, and visitors joined again once there was room.
- Data saved by three earlier releases (929d2a2, be8294a and 0e7070b). Plans, approvals and results
  stood. So did editions, except that the oldest had shown the rival of a paused experiment, which is
  now withheld. Each of those releases refuses the newer data.
- Each data file but the reserves cut short, removed or with a byte changed; a linked data folder; and
  a second server on the same one. It either refused to start, or gave the same editions and results.
- 300 random sites with launches, winners and new pages. A separate model made the edits of 126,000
  editions in a shuffled order. It always got the same pages, and their offers were sound.
- 40 running experiments with 64-character ids on one page, or with the same offers, and 64 visitors
  at once. None was refused. By itself, the slowest edition took 0.2 s, and the slowest write 0.8 s.

### For the owner to decide
I saw each of these, and don't count them as bugs.
1. **An offer's terms can change under an approved headline that only requires it.** A client approves
   "Try it free for 14 days", which requires `trial`. The pricing page is then saved with a trial of
   "1 day". The approval stands, since the preview has only the pages that are edited, and the headline
   launches. A rival that sets "1 day" has no collision with it either: one visitor got both, and
   promoting that rival paused nothing. Should the preview show the terms of a required offer? Should
   README.md's example have its headline state the terms too?
2. **A visitor can lose an experiment to one that they aren't shown.** v is in A, B and C, launched in
   that order. Recording A against B withholds B. Recording B against C then withholds C too, though v
   no longer sees B. If A is then paused, recorded against C and resumed, all three are running and v
   gets none. They stay counted in each, and can't convert. NOTES.md says that a visitor keeps one of
   each pair, and doesn't mention a third.
3. **Pages under 500 KB can be refused as too large.** 2,000 plain blocks that were sent as 451 KB got
   409, with "at most 500000 bytes of JSON". The limit is on the pages as `GET` returns them, with
   their empty `offers` filled in. And 400 KB of Russian text gets 413 if it's sent with `\u` escapes,
   as Python does by default, though it's saved if it's sent as UTF-8.
