# Reviews

## 2027-01-07, after fixed shares (1f357c2)
One small bug, in the CSV. No wrong share or verdict, lost route or panic was found.

### Bug: the CSV leaves some names that read as dates unmarked
- **Input:** a route named `May 2027` with a hop named `MAR12`, and then
  `GET /routes/:id/ledger.csv`. Hops named `SEP1`, `DEC2`, `OCT10`, `Mar 12` and `1-Mar` do the same.
- **Right answer:** `'May 2027` and `'MAR12`. NOTES.md says that a name which a spreadsheet would
  change into a date has a ' put before it, and a site's code can look like this.
- **What it did:** the row begins `May 2027,1,100.000,fail,1,MAR12,`, though `3-4` and `2027-01-07`
  get their '. So a licensing file that's opened in a spreadsheet would have a date for the hop's
  name. There was no spreadsheet here to watch that in, but `stet doc csv.Writer.for_people` says
  that an unmarked MAR12 is read as a date.

### For the owner to decide
Each of these was tried, and may be what you want. All but the last are in README.md or NOTES.md.
1. **A route can pass with its rain left out.** The ticket's Spur without C's rain has "Route
   verdict: Pass", and `route_verdict` is `pass`. Only C's own row is flagged. Should the route's
   verdict carry the warning too?
2. **Credit is given at any frequency and length.** A 2 km hop at 80 GHz, with antennas 1 m apart and
   a 40 dB margin, has its 100 s of fade outage cut to 0.5 s. Would the licensing authority allow it?
3. **Some agreed shares can't be entered** (the open question in NOTES.md). "New route" refuses a
   first hop that's fixed at 40 of 100 s. Three hops that are fixed at 30, 15 and 35 of 100 s are
   refused too, though they're within the objective.
4. **What was typed in a form is lost** if the session has ended or the route has been deleted.
5. **One account can fill a small server.** With `STET_MEMORY=64M`, 267 of the largest routes took
   3 s to save. Then that engineer's ledger and another's sign-in got 503. Without `JOIN_CODE`, anyone
   can make the account.
6. **A form that's sent twice, as by a double click, can mislead.** "Add hop" saves the hop, and the
   second reply says "Nothing was saved", which invites adding it again. "Create route" makes two
   routes.

### What was tried, on the built server
- The ticket's shares and verdicts, and 900 drawn routes of up to 500 hops with 4,500 edits by forms.
  They had spacings at the range's ends, tied lengths, and fixed shares within a millisecond of the
  objective. The JSON (fresh and reused), the CSV, the page and each refusal's status agreed with an
  independent model, and the ledgers did again after a restart.
- Odd numbers, names, addresses and form bodies, and saving a form unchanged.
- Another engineer and a stranger at each address of a route, a form from another site, repeated
  requests, leaving and rejoining, odd join codes, and 700 guesses at one.
- 16 rival edits, ledgers read during edits, a race for the last of 1,000 routes, deleting an account
  during saves, and eight kills during saves. No acknowledged edit was lost.
- Data that's cut short, damaged, linked or in use by another server. It either opened whole or was
  refused with a reason.
- 1,000 routes of 500 hops. A ledger took about 10 ms, and a restart 0.4 s.

Timing leaks weren't measured, and the pages were read as HTML, since there was no browser.

## 2027-01-07, a second look at the same code (b43012d)
No new bug was found. This review looked where the one above didn't, and its CSV bug is still there.

### For the owner to decide
Each of these was seen on the built server, and may be what you want.
1. **"Remove this hop" takes one click, and can't be undone.** Deleting a route has a second step and
   a warning, but this has neither. Removing Spur's C saved revision 2, which passes, and C's figures
   were gone, since earlier revisions aren't kept.
2. **The CSV can put a ' inside a name.** A hop named `Mast 51.5,-0.12 to 51.7,-0.30` is filed as
   `Mast 51.5,'-0.12 to 51.7,-0.30`, and `Alder;+10m mast` as `Alder;'+10m mast`. That guards against
   formulas in a spreadsheet that's set to another separator, but NOTES.md tells only of a ' before a
   name.
3. **A password can't be changed or reset,** by a page or by the API. So one that leaks stays good,
   and an engineer who forgets theirs loses their routes once their session ends.
4. **Restoring a backup lets two ledgers share a revision.** Spur was copied at revision 1, given an
   objective of 500 and downloaded. Then the copy was put back, and Spur was given 50. Both CSVs have
   the same file name and say revision 2, but one passes and the other fails. README.md says nothing
   of backups.

### What was tried
- **Upgrading and going back.** The first release (6b99fae) and the last before fixed shares (768dc13)
  each saved 200 drawn routes and were killed. Today's build gave the same cell in every old column
  of their CSVs. Once a fixed share was saved, both old builds refused to start, and lost nothing.
- **Storage.** With a limit on file size standing in for a full disk, a save got 507, reading went on,
  and saving worked again once there was room. With the data folder deleted, saves got 503. Six kills
  during or just after a rewrite of the log lost none of 5,382 acknowledged edits.
- **Full memory,** at 64 and 128 MB. After a kill the server restarted with every route, and deleting
  half of them let it save again.
- **Reuse.** 32 first readers at once caused one prediction, and readers who hung up blocked nobody.
  A new objective or `two_way` reused it, and a changed hop didn't. A route of 500 hops was reused even
  at 64 MB. 2,000 reads of the largest ledgers, 64 at a time, all got 200.
- **Timing.** Another engineer's route and a missing one both took 0.5 ms to refuse. A ledger was no
  quicker when someone else had the same hops, nor a wrong login when its name was unknown.
- **Accounts.** Odd names and passwords, a cookie used after signing out, and deleting an account
  after ten minutes and a restart, which needed its password. Behind a proxy, a forged
  `X-Forwarded-For` or a spread of IPv6 addresses in one /48 got no extra guesses at the join code.
- **Input.** Idempotency keys reused across bodies, routes and engineers. Misspelled, null and repeated
  JSON fields, numbers such as `1e1`, `.5` and `1,000` in a form, and names with each of 171
  characters, every control character among them, saved unchanged through multipart forms.

There was still no browser or spreadsheet, so pages and CSVs were read as text. What README.md calls
proved wasn't checked again.
