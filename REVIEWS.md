# Reviews

## 2027-01-07, after fixed shares (1f357c2)
One small bug, in the CSV. No wrong share or verdict, lost route or panic was found.

### Bug: the CSV leaves some names that read as dates unmarked
- **Input:** a route named `May 2027` with a hop named `MAR12`, and then
  `GET /routes/:id/ledger.csv`. Hops named `SEP1`, `DEC2`, `OCT10`, `Mar 12` and `1-Mar` do the same.
- **Right answer:** `'May 2027` and `'MAR12`. NOTES.md says that a name which a spreadsheet would
  change into a date has a ' put before it, and a site's code can look like this.
- **What it did:** the row begins `May 2027,1,100.000,fail,1,MAR12,`, though `3-4` and `2027-01-07`
  get their '. So a licensing file that's opened in a spreadsheet would have a date for the hop's
  name. There was no spreadsheet here to watch that in, but `stet doc csv.Writer.for_people` says
  that an unmarked MAR12 is read as a date.

### For the owner to decide
Each of these was tried, and may be what you want. All but the last are in README.md or NOTES.md.
1. **A route can pass with its rain left out.** The ticket's Spur without C's rain has "Route
   verdict: Pass", and `route_verdict` is `pass`. Only C's own row is flagged. Should the route's
   verdict carry the warning too?
2. **Credit is given at any frequency and length.** A 2 km hop at 80 GHz, with antennas 1 m apart and
   a 40 dB margin, has its 100 s of fade outage cut to 0.5 s. Would the licensing authority allow it?
3. **Some agreed shares can't be entered** (the open question in NOTES.md). "New route" refuses a
   first hop that's fixed at 40 of 100 s. Three hops that are fixed at 30, 15 and 35 of 100 s are
   refused too, though they're within the objective.
4. **What was typed in a form is lost** if the session has ended or the route has been deleted.
5. **One account can fill a small server.** With `STET_MEMORY=64M`, 267 of the largest routes took
   3 s to save. Then that engineer's ledger and another's sign-in got 503. Without `JOIN_CODE`, anyone
   can make the account.
6. **A form that's sent twice, as by a double click, can mislead.** "Add hop" saves the hop, and the
   second reply says "Nothing was saved", which invites adding it again. "Create route" makes two
   routes.

### What was tried, on the built server
- The ticket's shares and verdicts, and 900 drawn routes of up to 500 hops with 4,500 edits by forms.
  They had spacings at the range's ends, tied lengths, and fixed shares within a millisecond of the
  objective. The JSON (fresh and reused), the CSV, the page and each refusal's status agreed with an
  independent model, and the ledgers did again after a restart.
- Odd numbers, names, addresses and form bodies, and saving a form unchanged.
- Another engineer and a stranger at each address of a route, a form from another site, repeated
  requests, leaving and rejoining, odd join codes, and 700 guesses at one.
- 16 rival edits, ledgers read during edits, a race for the last of 1,000 routes, deleting an account
  during saves, and eight kills during saves. No acknowledged edit was lost.
- Data that's cut short, damaged, linked or in use by another server. It either opened whole or was
  refused with a reason.
- 1,000 routes of 500 hops. A ledger took about 10 ms, and a restart 0.4 s.

Timing leaks weren't measured, and the pages were read as HTML, since there was no browser.
