// What every form for a route or a hop has in common: its page, its saving and its refusals.
import error { Problem }
import markup
import server/http { Request, Response, SignedIn }
import server/saved_state { Tx }
import ./access
import ./catalog { Seen }
import ./entries { Entries, Field }
import ./layout
import ./route { Route }
import ./stamps { FormId, Opened, Stamp }
import ./state { database, SavedRoute, State }

// One opening of a form, with what's in its fields and any mistakes that have been found there.
pub data Form { id: FormId, fields: List<Field>, entries: Entries, mistakes: List<Problem> = [] }

pub fn open(fields: [Field], take entries: Entries = Entries {}) -> Form {
  Form { id: stamps.new_form_id(), fields, entries }
}

// The form that a request has sent.
pub fn received(fields: [Field], opened: Opened, take entries: Entries) -> Form {
  Form { id: opened.form_id(), fields, entries }
}

fn Form.stamp(self, request: Request) -> Stamp { stamps.stamp_of(request, @id, @entries) }

// The page that shows the form as `content`. It gets 400 if there are mistakes, and explains them.
pub fn Form.page(self, title: Str, content: Html) -> Response {
  if @mistakes.is_empty() { return layout.signed_in(title, content) }

  var reasons = List<Html>()
  for mistake in @mistakes { reasons.push("<li>{@entries.explain(mistake)}</li>") }
  notice: Html = "<div class='mistakes' role='alert'>Nothing was saved.<ul>{reasons}</ul></div>"
  layout.signed_in(title, "{notice}{content}", status: 400)
}

// It has no form, since saving these entries could undo a change that the engineer hasn't seen.
fn Form.conflict_page(self, reason: Str, link: Html) -> Response {
  layout.public(
    409,
    "That didn't work",
    """
      <p role="alert">{reason} Here is what you typed, so that you can copy it.</p>
      {@entries.listing(@fields)}
      <p>{link}</p>
      """,
  )
}

// Saves the route that was entered in the form, and sends the browser to its ledger.
pub fn Form.save_new(self, request: Request, caller: SignedIn<Text>, route: Route) -> Response {
  stamp = @stamp(request)
  database.write(request, caller, (state, tx) => {
    http.redirect("/routes/{add_once(edit state, edit tx, route, stamp)}")
  }) catch failure {
    // The quota of routes gets 409.
    if failure.status != 409 { fail failure }
    @conflict_page(failure.public_message(), "<a href='/'>See your routes</a>")
  }
}

// Saves a new route, unless one already has its stamp. Returns that route's id either way.
fn add_once(edit state: State, edit tx: Tx, route: Route, stamp: Stamp) -> Text {
  spec stamped = (old state).routes.rows_with(it => it.owner_and_stamp, ((old tx).user_id, stamp))

  // That the index has each route's stamp is only tested.
  claim every key: (Text, Text) {
    if stamped.has(key) { result == key.1 and identical(state, old state) }
  }

  claim identical(state, old state)
    or access.route_in(state, access.writer_for(tx), result)
      == SavedRoute { revision: 1, route, stamp }

  earlier = state.routes.find(it => it.owner_and_stamp, (tx.user_id, stamp))
  if earlier is some(((_, id), _)) { return id }
  catalog.add(edit state, edit tx, route, stamp).0
}

// What a form makes of a route. It has to read the form's fields itself, so that their mistakes
// only come up once the route is known not to have changed.
type Change = pure fn(Route) -> Route fails error.Error

// Draws a form's page again, once it has mistakes.
type Redraw = pure fn(SavedRoute, Form) -> Response fails error.Error

// Saves the form's change to route `id`, and sends the browser to the new ledger.
pub fn Form.save_edit(
  self,
  request: Request,
  caller: SignedIn<Text>,
  id: Str,
  seen: Seen,
  change: Change,
  redraw: Redraw,
) -> Response {
  sent = SentEdit { form: self, stamp: @stamp(request), route_id: id, revision: seen.revision }
  database.write(request, caller, (state, tx) => edit_once(edit state, tx, sent, change, redraw))
}

// A form that has been sent for one revision of a route.
data SentEdit { form: read Form, stamp: Stamp, route_id: Str, revision: Int }

// Saves an edit, unless the route already has its stamp. It leads to the ledger either way.
fn edit_once(
  edit state: State,
  tx: Tx,
  sent: SentEdit,
  change: Change,
  redraw: Redraw,
) -> Response {
  claim if fails or result.status != 303 { identical(state, old state) }

  // Whatever a form saves has its stamp, and a form whose stamp is there saves nothing more.
  claim identical(state, old state)
    or access.route_in(state, access.writer_for(tx), sent.route_id)?.stamp == sent.stamp
  claim if access.route_in(old state, access.writer_for(tx), sent.route_id)?.stamp == sent.stamp {
    succeeds and result.status == 303 and identical(state, old state)
  }

  id = sent.route_id
  saved = access.saved_route(state, access.writer_for(tx), id)
  if saved.stamp == sent.stamp { return http.redirect("/routes/{id}") }

  _ = catalog.revise(edit state, tx, id, sent.revision, change, sent.stamp) catch failure {
    if saved.revision != sent.revision {
      return sent.form.conflict_page(
        "Nothing was saved, because the route has changed since you loaded it.",
        "<a href='/routes/{id}'>See the current ledger</a>",
      )
    }

    if failure.problems().is_empty() { fail failure }
    return redraw(saved, Form { ..sent.form, mistakes: failure.problems() })
  }

  http.redirect("/routes/{id}")
}
