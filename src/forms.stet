// What every form for a route or a hop has in common: its page, its saving and its refusals.
import error { Problem }
import markup
import server/http { Response }
import server/saved_state { Tx }
import ./access
import ./catalog { Seen }
import ./entries { Entries }
import ./layout
import ./route { Route }
import ./stamps { Stamp }
import ./state { SavedRoute, State }

// The page for a form. It gets 400 if there are mistakes in its entries, and explains them.
pub fn form_page(title: Str, entries: Entries, mistakes: [Problem], form: Html) -> Response {
  if mistakes.is_empty() { return layout.signed_in(title, form) }

  var reasons = List<Html>()
  for mistake in mistakes { reasons.push("<li>{entries.explain(mistake)}</li>") }
  notice: Html = "<div class='mistakes' role='alert'>Nothing was saved.<ul>{reasons}</ul></div>"
  layout.signed_in(title, "{notice}{form}", status: 400)
}

// Saves a form's change to a route, and sends the browser to the new ledger. If the route has
// changed since, it shows the `listing` of what was typed. `change` has to read the form itself, so
// that mistakes only come up after that. A form that has been saved just leads to the ledger.
pub fn revise(
  edit state: State,
  tx: Tx,
  id: Str,
  seen: Seen,
  stamp: Stamp,
  listing: Html,
  change: pure fn(Route) -> Route fails error.Error,
  form_again: pure fn(SavedRoute, [Problem]) -> Response fails error.Error,
) -> Response {
  claim if fails or result.status != 303 { identical(state, old state) }

  // Whatever a form saves has its stamp, and a form whose stamp is there saves nothing more.
  claim identical(state, old state)
    or access.route_in(state, access.writer_for(tx), id)?.stamp == stamp
  claim if access.route_in(old state, access.writer_for(tx), id)?.stamp == stamp {
    succeeds and result.status == 303 and identical(state, old state)
  }

  saved = access.saved_route(state, access.writer_for(tx), id)
  if saved.stamp == stamp { return http.redirect("/routes/{id}") }

  _ = catalog.revise(edit state, tx, id, seen.revision, change, stamp) catch failure {
    if saved.revision != seen.revision {
      return conflict_page(
        "Nothing was saved, because the route has changed since you loaded it.",
        listing,
        "<a href='/routes/{id}'>See the current ledger</a>",
      )
    }

    if failure.problems().is_empty() { fail failure }
    return form_again(saved, failure.problems())
  }

  http.redirect("/routes/{id}")
}

// It has no form, since saving these entries could undo a change that the engineer hasn't seen.
pub fn conflict_page(reason: Str, listing: Html, link: Html) -> Response {
  layout.public(
    409,
    "That didn't work",
    """
      <p role="alert">{reason} Here is what you typed, so that you can copy it.</p>
      {listing}
      <p>{link}</p>
      """,
  )
}
