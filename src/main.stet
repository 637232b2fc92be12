// The Route Availability Ledger: a server that keeps microwave routes, and shares each one's outage
// objective among its hops.
//
// What must never happen, and what stops it:
// - Shares don't add up to the objective, or a verdict is wrong. The claims on `Ledger`, `Line` and
//   `shares.apportion` rule that out.
// - A hop doesn't get its fixed share, or a route with none isn't shared by length. The claims on
//   `Line`, `shares.allot` and `Report.new` rule those out.
// - A route is saved whose fixed shares can't add up to its objective. `Route` can't hold one.
// - A badly spaced antenna earns credit. The claims on `Prediction` rule that out.
// - A second antenna reduces rain or the other direction's outage. The claims and lemmas in
//   hop_prediction.stet rule that out.
// - A hop passes a two-way objective and fails the same one for each direction, or a route that has
//   only go directions is charged for more. The lemmas in ledger.stet rule those out.
// - A route's verdict hides a hop's missing rain. Each form of the ledger takes its warning from
//   `Ledger.hops_missing_rain`, which has a claim, and is tested on drawn routes.
// - A ledger shows a hop's old prediction. The cache's key has the hops, and `Report.new` checks
//   each answer against them. The claims on `reports.for_route`, `HopPrediction` and `Prediction`
//   do the rest.
// - Someone reads another engineer's route. access.stet's claims refuse that, in any handler.
// - A refusal gives away another engineer's route. privacy.stet proves that those from the saved
//   data don't, and a two-worlds test covers the endpoints.
// - A ledger's speed gives away another engineer's hops. `reports.for_route` claims that it asks
//   the cache under the caller's id.
// - Someone changes another engineer's route. `State.rules` refuses that, and no handler can try.
// - A route changes and keeps its revision. `State.rules` refuses that too, and no handler can try.
// - A request that began from an old revision overwrites or deletes a newer one. The claims on
//   `catalog.revise` and `catalog.remove` rule that out, and package.stet leaves a handler no way
//   to the table but catalog.stet.
// - An old page's link opens another hop's form. Each link names its revision, and catalog.tests
//   follows them all.
// - One press loses a hop or a route. catalog.tests presses every button that a ledger leads to.
// - A double click saves a form twice. A route is saved with its form's stamp, which
//   `forms.add_once` and `forms.edit_once` look for in the same change. Both have claims about it.
// - A refused form changes something. The claim on `forms.edit_once` rules that out for an edit,
//   and forms.tests tries drawn mistakes in every form.
// - An old password or session outlives a change of password. server/members ends them in that
//   change, and accounts.tests tries it.
// - A stranger gets an account without the join code. The claims below rule that out, with those on
//   the two handlers that they name and on `join_code.check`.

import cores
import settings
import system
import server/auth
import server/config
import server/http
import server/members
import server/private_rows
import server/saved_state
import ./access
import ./accounts
import ./api
import ./failures
import ./hop_forms
import ./join_code
import ./pages
import ./privacy
import ./reports
import ./route_forms
import ./state { database }

// A saved route can only be read for its owner, once they've signed in or in a change that's made
// for them. That takes this claim and those in src/access.stet.
// - It trusts sign-in, and doesn't cover another program that opens the same data.
// - It doesn't follow a route's data once that's been read. Nor does it hide keys, counts or what's
//   in an index, and `==` can confirm an exact guess.
claim never uses private_rows.read_as except [access.viewer_for, access.writer_for]

// Only the handlers that check the join code can make an account. package.stet rules out the other
// ways that server/members has.
claim never uses members.sign_up_by_name except [accounts.join]
claim never uses members.sign_up_and_log_in except [members.sign_up_by_name, accounts.join_by_form]

fn add_endpoints(edit router: http.Router<Text>) {
  accounts.add_endpoints(edit router)
  api.add_endpoints(edit router)
  route_forms.add_endpoints(edit router)
  hop_forms.add_endpoints(edit router)
  pages.add_endpoints(edit router)
  router.health("/healthz", () => true)
}

fn sign_in(request: http.SignInRequest) -> auth.SignIn<Text> {
  members.identify_caller(request, database.members())
}

// HOSTS lists the names that the server answers to, DATA is the folder for its data, and JOIN_CODE
// is what it takes to make an account.
pub fn main() {
  system.private_file_modes()  // so that this machine's other users can't read what it saves
  host = settings.host("HOST") else "127.0.0.1"
  port = settings.port("PORT") else 8080

  http_config = http.Config {
    max_body: 65_536,
    logged_params: ["id"],  // The log shows each write's :id, so it mustn't be a secret.
  }

  // Check the settings first, since opening the data may upgrade it, and that can't be undone.
  http_config.validate(host)
  code = join_code.from_settings()

  // A cookie carries the session, so that a browser can open a ledger.
  options = saved_state.Options { members: members.Options { token_transport: :cookie } }
  with saved_state.Store = database.open(options),
      settings.Given = settings.give(reports.new_cache()),
      settings.Given = settings.give(code) {
    // Up to four cores serve requests. They share what's provided above, and each has its own
    // copy of anything that's created inside this call.
    cores.each(config.core_count(port), _ => {
      http.serve(
        host,
        port,
        http_config,
        sign_in,
        failures.respond,
        add_endpoints,
        store: database.upkeep(),
      )
    })
  }
}
