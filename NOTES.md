# Notes

## Open questions about the spec
1. **What is the allowed range of antenna separation?** The spec says that it depends on the
   wavelength and the path, and gives no numbers. We allow from 150 wavelengths up to the radius of
   the first Fresnel zone at mid-path, ½·√(wavelength × length), both ends included. These are rules
   of thumb and no regulator's, so check them against the licensing authority's before filing.
2. **How large is the credit?** The spec doesn't say. We divide the fade outage by Vigants'
   improvement factor, 0.0012 · GHz · separation² · 10^(fade margin / 10) / km, kept between 1 and
   200, at any frequency and length. So a hop also needs its frequency, and a second antenna needs
   the hop's fade margin, though the spec lists neither as an input.
3. **How do leftovers go to "the longest hops first"?** We round each share down, and then give one
   millisecond to each hop in order of length until none are left. Of two equally long hops, the
   earlier in the route goes first.
4. **Who may see a route?** The spec doesn't say. Anyone may make an account, and a route belongs to
   the engineer who entered it. There's no sharing.
5. **Should strangers be able to fill the server?** Sign-up is open, and an account's routes can
   take about 100 MB. With 1 GB of memory, eight accounts filled it in nine seconds, and then nobody
   could add a route, though ledgers could still be read. One account can also hold half of that
   gigabyte for a day, in replies that are kept for its idempotency keys. The alternative is to
   close sign-up or lower the quotas. Until then, run it where only your engineers can reach it.
6. **Should deleting a route need its latest revision?** It doesn't, so a page that was left open
   can delete edits that were made since, for good. The alternative is to refuse that, as for an
   edit.
7. **Must a filed ledger be reproducible?** A ledger is worked out by today's formulas, and names
   only the route's revision. So a new answer to question 1 or 2 would change a ledger under the
   same revision. The alternative is to name the formulas' version in it, or to keep each export.

## Rules that must always hold
1. My hops' shares, in whole milliseconds, add up to my route's objective exactly. Each is in
   proportion to its hop's length, and the leftovers go to the longest hops first.
2. A hop earns no diversity credit unless its antenna separation is within the allowed range for its
   wavelength and path.
3. A hop passes exactly when its predicted outage, after any credit, is no more than its share.
4. My route passes only when every hop does.
5. I'm never shown a prediction for a hop as it was before I changed it.
6. A route that I've saved isn't lost, nor overwritten by an edit of an older version.
7. Nobody else can see or change my routes.

## Other rules
- A route always has at least one hop, since its objective has to be shared among some.
- Rounding never favors a hop: the improvement factor is rounded down to hundredths, and the outage
  after credit is rounded up to a whole millisecond. The fade margin's power ratio is taken to 18
  digits, and is rounded down too.
- The second antenna may be above or below the main one.
- A number with more decimal places than its field takes is refused, and not rounded. Extra zeros
  at the end are accepted in JSON, but not in a form.
- Routes are listed oldest first.
- A route's revision starts at 1 and goes up by one with each edit. The page and the CSV both name
  it. Earlier revisions aren't kept, and deleting a route needs no revision.
- A page's links to hops stop working (409) once the route changes, since the hops may have moved.
  Reloading the ledger gives new ones.
- A name that's sent by the API may have line breaks. A form shows each as a space, and a NUL as ?,
  and keeps the name as it was unless it's edited.
- The CSV has one row for each hop, and no row of totals. A name that a spreadsheet would run as a
  formula or change into a date has a ' put before it.
- Predictions are reused only for the same engineer. They're kept in memory, even once their route
  is deleted, until a restart or until room runs short.
