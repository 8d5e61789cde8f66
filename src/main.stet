// Whose Turn to Float tells charge nurses who is due to work on another unit or stay home.
//
// routes/ has the handlers, and turns/ gives and settles turns. rotation.stet and choosing.stet
// decide whose turn it is. rows/ has what's stored, and rules/ what every change has to keep.
//
// What must never happen, and what stops it:
// - A selection leaves a shift below its skills, or sends an exempt nurse. See rules/sending.stet,
//   and the claims on `choosing.choose`.
// - A replacement does either of those, changes how many go, or sends a nurse whom that selection
//   has already chosen. See rules/sending.stet, rules/histories.stet and turns/replacing.stet.
// - A replacement passes a nurse who could be spared, or leaves one whose turn has come with no
//   debt or with two. See the claims on `replacing.send_next` and `choosing.choose_next`.
// - A turn by hand takes a skill that its shift can't spare, or a nurse who is absent or exempt.
//   See rules/sending.stet, and the claims on `by_hand.give`.
// - A nurse has two turns on one shift, however they were recorded. See rules/sending.stet, and the
//   claims on `log.enter`.
// - A completed turn is undone by anyone but a manager, or still affects a standing afterward. See
//   rules/roles.stet, and the claims on `settle_selected.void` and `settle_manual.void`.
// - A nurse is sent ahead of someone who is due first, or is called essential without need. See the
//   claims on `selecting.select`, `lines.line_to_select` and `choosing.choose`.
// - An essential nurse's debt is lost, or an exempt nurse gains one. See rules/histories.stet,
//   rules/sending.stet and the claims on `lines.standing`.
// - A nurse is sent twice for one debt. See `is_unpaid`, behind the claim on `Rotation.standing`.
// - An exempt nurse has to make up the turns that they missed, present or not. See the claims on
//   `lines.line_to_select`, `choosing.choose` and `by_hand.give`, and the drawn cases in
//   leave.tests.
// - Someone who isn't present is sent away or comes to owe a turn. See rules/sending.stet.
// - A nurse changes a roster once its date has come, or while it has a selection or a turn. See
//   rules/nurse_swaps.stet, and the claim on `Viewer.permit_swap_on`.
// - A nurse's swap takes a required skill that a shift can't spare. See rules/nurse_swaps.stet.
// - A turn counts twice, or counts once it's canceled. See the claims on `Rotation.standing`,
//   `settle_selected.complete` and `settle_selected.cancel`, and rules/histories.stet.
// - A canceled selection still affects someone's standing. See rules/histories.stet.
// - Someone reads another unit's rows, or does more than their role allows. See the claim below,
//   access.stet and rules/roles.stet.
// - Someone whom the operator didn't name creates a unit. See rules/roles.stet.
// - Someone who can log in can't be put on the staff, or their record comes to let in an account
//   that their manager didn't name. See the drawn cases in links.tests, and the limit on `by_name`
//   in package.stet.
// - A colleague learns why a nurse is exempt. See the claims below and on `Viewer.exemptions`, and
//   privacy.tests.

import cores
import settings
import system
import server/auth
import server/config
import server/http
import server/members
import server/private_rows
import server/saved_state
import ./access
import ./creators
import ./routes/accounts
import ./routes/exemptions
import ./routes/manual_turns
import ./routes/selections
import ./routes/shifts
import ./routes/staff
import ./routes/standings
import ./routes/swaps
import ./routes/units
import ./routes/volunteers
import ./rows/exemption
import ./state { database, State }

// A unit's rows can only be read for someone on its staff, or by the rules that check each change.
claim never uses private_rows.read_as except [access.viewer_for, State.rules]

// A stored reason is read only for a manager or its own nurse, and only by the route that lists it.
claim never uses exemption.Exemption.reveal_reason except [access.Viewer.exemptions]
claim never uses access.Viewer.exemptions except [exemptions.list]

fn add_routes(edit router: http.Router<Text>) {
  accounts.add_routes(edit router)
  units.add_routes(edit router)
  staff.add_routes(edit router)
  shifts.add_routes(edit router)
  exemptions.add_routes(edit router)
  selections.add_routes(edit router)
  manual_turns.add_routes(edit router)
  standings.add_routes(edit router)
  volunteers.add_routes(edit router)
  swaps.add_routes(edit router)
  router.health("/healthz", () => true)
}

fn sign_in(request: http.SignInRequest) -> auth.SignIn<Text> {
  members.identify_caller(request, database.members())
}

// HOSTS lists the names that the server answers to, and DATA is the folder for its data.
pub fn main() {
  system.private_file_modes()  // so that this machine's other users can't read what it saves
  host = settings.host("HOST") else "127.0.0.1"
  port = settings.port("PORT") else 8080
  unit_creators = creators.from_settings()

  http_config = http.Config { max_body: 65_536, logged_params: ["unit"] }

  // Check the settings first, since opening the data may upgrade it, and that can't be undone.
  http_config.validate(host)
  with settings.Given = settings.give(unit_creators), saved_state.Store = database.open() {
    cores.each(config.core_count(port), _ => {
      http.serve(
        host,
        port,
        http_config,
        sign_in,
        http.coded_errors,
        add_routes,
        store: database.upkeep(),
      )
    })
  }
}
