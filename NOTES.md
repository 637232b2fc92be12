# Notes

## Open questions about the spec
None.

## Rules that must always hold
1. My hops' shares, in whole milliseconds, add up to my route's objective exactly. A hop with a
   fixed share has exactly that. The others divide what's left in proportion to their lengths, and
   the leftovers go to the longest of them first.
2. A second antenna earns no credit unless its separation is within the allowed range for its own
   direction's wavelength and the hop's path. It then reduces only that direction's fade outage:
   never rain, and never the other direction.
3. A hop passes exactly when its predicted outage, with its rain and after any credit, is no more
   than its share. My route passes only when every hop does.
4. A hop that passes with a two-way objective also passes when the same objective is for each
   direction.
5. A ledger warns of missing rain for the whole route exactly when it does for any hop.
6. I'm never shown a prediction for a hop as it was before I changed it.
7. A route that I've saved isn't lost, nor deleted or overwritten from a page or request that began
   from an older revision.
8. A refused form changes nothing, and a double click on a form never saves it twice.
9. A route that I enter is mine, and nobody else can see or change it. What timing and ids give
   away, as README.md describes it, is accepted.
10. While a join code is set, nobody gets an account without it.
11. Once I've changed my password, neither the old one nor another of my earlier sessions reaches my
    routes.

## Other rules
**Figures**
- Of two equally long hops, the earlier in the route gets a leftover millisecond first.
- Fixed shares may take the whole objective, which leaves the other hops a share of 0.
- The fade margin's power ratio is taken to 18 digits, and is rounded down.
- A number with more decimal places than its field takes is refused, and not rounded. Extra zeros
  at the end are accepted in JSON, but not in a form.

**Routes and ledgers**
- Routes are listed oldest first.
- The page and the CSV both name the route's revision. Earlier revisions aren't kept.
- On the ledger's page, a hop that fails has each part marked (rain, go or return) that's over the
  share by itself. If none is, its largest part is marked, or all that tie for largest.
- A page's links to hops stop working (409) once the route changes, since the hops may have moved.
  Reloading the ledger gives new ones.
- The ledger of a route of 500 hops says that it's full. No page offers to add a hop, and the form
  for one gets 409.
- The CSV has one row for each hop, and no row of totals.
- In the CSV's rule for names that read as dates, a digit is 0 to 9, and a letter is one of any
  alphabet. The letters are taken together, whatever is between them, so `S1-EP2` gets a ' too.
- Predictions are kept in memory, even once their route is deleted, until a restart or until room
  runs short.

**Forms**
- A mistake in a form that creates or edits a route, or adds or edits a hop, gets 400 and the same
  form, with every entry as it was typed and the revision that it began from. Each reason names its
  field by its label.
- What's missing from a second antenna or a return direction that's partly filled in is reported all
  at once, when the hop's other fields are right.
- A fixed share or an objective that would break rule 1 is a mistake in that field, and the reason
  gives the figure that would fit. It's reported when the form's other fields are right.
- A return direction that's all blank means none. With any of its five entries, it needs its
  frequency, its main antenna's height and its fade outage. Blank rain means no figure, not 0.
- Once a form for a route or a hop has been saved, sending it again with the same entries saves
  nothing and leads to the route's ledger, until that route changes or is deleted. That has no time
  limit, and outlasts a restart. Entries are compared as typed, so 20 isn't 20.0. Each opening of a
  form is a different form, and so is a request without the id that the page puts in its form's
  address.
- Otherwise, if the route has changed since, such a form gets 409, mistake or not. That page lists
  the entries and links to the ledger, and has no way to save. A new route that's over the quota
  gets 409 and a list too. Other refusals, as when the route has been deleted or the session has
  ended, don't show the entries.
- Removing a hop takes a second press, as deleting a route does. That step gives the hop's saved
  name, and says that it can't be undone. A route's only hop isn't offered for removal.
- A name that's sent by the API may have line breaks. A form shows each as a space, and a NUL as ?,
  and keeps the name as it was unless it's edited.

**Accounts**
- The join code is checked before the name and the password, so a missing or wrong one gets the same
  403 whatever they are. With no code set, a `join_code` that's sent is ignored.
- While a join code is set, an address may make 600 attempts to sign up at once, and gets 600 more
  over each hour. Past that it gets 429, even with the right code. A restart resets the count.
- A new password that's too short, too long, too common or the account's name gets 400, even if the
  current one is wrong too. So does a request that leaves either out. Repeated wrong guesses at the
  current one are made to wait, or get 429.
- Once a password has changed, even a copy of the cookie that asked for the change stops working. If
  the reply with the new cookie is lost, as it can be in a double click, sign in with the new
  password.
