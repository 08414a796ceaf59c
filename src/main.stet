// An observatory's store, which delivers each exposure with the calibration frames that it needs.
//
// What must never happen, and what stops it:
// - A reference is matched across a change that invalidates it, or is chosen once it's withdrawn.
//   The claims on `matcher.choose` and `manifest.assemble` rule that out, and `State.rules` proves
//   that it's still so in the change that saves a manifest.
// - A better reference is left out, or a need is called short when enough frames suit it. The same
//   claims rule that out, whichever preference is given.
// - A complete set is preferred and a short one is sent, though some choice would have done. Or a
//   frame that was excluded is sent. The claims on `manifest.assemble` rule both out.
// - Preferring a complete set costs as much as the archive is long. A `Survey` only rates the
//   frames that a search reaches, and survey.tests bounds its time and memory.
// - A set is called complete when some level is short. The claims on `Manifest.account` and
//   `manifest_view.view` rule that out, and trust.stet proves what such a reply is worth.
// - A frame that an astronomer has is sent again, or one that they don't have is left out, at any
//   level. The claims on `manifest.assemble` rule both out.
// - A frame that they have hides a shortage or a withdrawal below it. A manifest keeps every level,
//   delivered or not, and `State.rules` proves that of each one that's saved.
// - A reference is listed twice, or counts twice. A manifest's frames are a Map by id, and
//   `State.rules` refuses a new frame with the same bytes or exposure as one that's in use.
// - A withdrawn file or exposure comes back unnoticed. The claim on `frame_routes.refusal_of_copy`
//   only lets it through as a correction.
// - A reference is missed because its filter hides a character. An upload has a `PlainFilter`, and
//   `State.rules` refuses any other in a new frame.
// - A time is stored that can't be sent back as RFC 3339. A request has a `CalendarTime`, and
//   `State.rules` refuses any other in a new frame or change.
// - A kind needs itself, or one that isn't defined. `State.rules` refuses that.
// - Someone changes the archive without the role for it. Each route names the role that it needs,
//   and `State.rules` tests it again.
// - A frame or its file is removed or altered. `State.rules` refuses that, whichever route tries.
// - Members' manifests fill the store and stop the uploads, or a full store keeps a spoiled set
//   looking complete. `manifest_routes.create` stops short of the store's limit, a withdrawal and a
//   change may go past it, and test/run.py tries both.
// - A stranger joins without the JOIN_CODE. The claim on `accounts.join` has it ask the
//   `JoinPolicy` first.
// - An admin can't be got rid of, or the last one is demoted or removed by someone else.
//   `access.permission_over` decides both, inside the change.
// - Someone reads or changes another member's manifest. access.stet's claims and `State.rules`
//   refuse that, and privacy.stet proves that a refusal doesn't give one away.

import cores
import settings
import system
import server/attachments
import server/auth
import server/config
import server/http
import server/members
import server/private_rows
import server/saved_state
import ./access
import ./accounts
import ./change_routes
import ./frame_routes
import ./kind_routes
import ./manifest_routes
import ./privacy
import ./state { database }
import ./trust

// A saved manifest can only be read for its owner. That takes this claim and those in
// access.stet.
claim never uses private_rows.read_as except [access.viewer_for]

// This permission covers every account, so only one function may give it out.
claim never uses members.allowed_by_app except [access.permission_over]

fn add_routes(edit router: http.Router<Text>) {
  accounts.add_routes(edit router)
  kind_routes.add_routes(edit router)
  change_routes.add_routes(edit router)
  frame_routes.add_routes(edit router)
  manifest_routes.add_routes(edit router)
  router.health("/healthz", () => true)
}

fn sign_in(request: http.SignInRequest) -> auth.SignIn<Text> {
  members.identify_caller(request, database.members())
}

// HOSTS lists the names that the server answers to, and DATA is the folder for its data. If
// JOIN_CODE is set, joining needs it.
fn main() {
  system.private_file_modes()  // so that this machine's other users can't read what it saves
  host = settings.host("HOST") else "127.0.0.1"
  port = settings.port("PORT") else 8080

  http_config = http.Config {
    max_body: 65_536,
    staff_role: access.admin,
    logged_params: ["id"],  // The log shows each write's :id, so it mustn't be a secret.
  }

  // Only operators upload, and an archive's one limit is its disk.
  files = attachments.Options {
    max_bytes_per_owner: system.no_limit,
    max_files_per_owner: system.no_limit,
  }

  // Check the settings first, since opening the data may upgrade it, and that can't be undone.
  http_config.validate(host)
  join_policy = access.JoinPolicy.from_settings()
  with settings.Given = settings.give(join_policy),
      saved_state.Store = database.open(saved_state.Options { files }) {
    members.add_admin_from_env("ADMIN_NAME", "ADMIN_PASSWORD", database, role: access.admin)

    // Up to four cores serve requests. They share what's provided above, and each has its own
    // copy of anything that's created inside this call.
    cores.each(config.core_count(port), _ => {
      http.serve(
        host,
        port,
        http_config,
        sign_in,
        http.coded_errors,
        add_routes,
        store: database.upkeep(),
      )
    })
  }
}
