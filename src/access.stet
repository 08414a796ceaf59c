// Who may do what. Each role includes the ones below it.
import error
import json { Json }
import settings
import sha256
import server/config
import server/http
import server/members
import server/private_rows { Private, Reader }
import server/saved_state { Tx }
import server/verbs { HasRole }
import ./saved_manifest { SavedManifest }
import ./state { State }

pub const astronomer = 0
pub const operator = 1
pub const curator = 2
pub const admin = 3

// The roles by the names that the API uses. A member's `rank` is what's saved.
pub table Role | rank: Int {
  astronomer   | astronomer
  operator     | operator
  curator      | curator
  admin        | admin
}

pub Role is Json

pub type Operator = HasRole<Text, operator>
pub type Curator = HasRole<Text, curator>

// Lets an admin change the role of any other member, or remove them. The caller's role is read in
// the change itself, so they're still an admin after it, even if two act on each other at once.
pub fn permission_over(tx: Tx, by: http.Staff<Text>, id: Str) -> members.Permission {
  claim before members.allowed_by_app() {
    id != tx.user_id and tx.members.get(tx.user_id)?.role == admin
  }

  // The library's own permission refuses an admin's peers, and the admin too.
  is_peer = id != tx.user_id and tx.members.get(id)?.role == admin
  if is_peer and tx.members.get(tx.user_id)?.role == admin { return members.allowed_by_app() }
  members.as_staff(by)
}

// Only the code's hash is kept, so no handler can send or log the code.
pub type JoinPolicy = anyone | by_code([u8; 32])

// Fails if JOIN_CODE is set to something that no client could send, such as nothing at all.
pub fn JoinPolicy.from_settings() -> JoinPolicy {
  // `settings` takes an empty value for none, which would let anyone join.
  if not Env.names().has("JOIN_CODE") { return :anyone }
  if not settings.has("JOIN_CODE") {
    fail settings.invalid(
      "JOIN_CODE",
      "it's empty. Give it a value, or unset it to let anyone join",
    )
  }

  :by_code(config.secret_hash("JOIN_CODE"))
}

pub fn JoinPolicy.admits(self, request: http.Request) -> Bool {
  :by_code(hash) = self else return true

  // The 400 is for a header that's sent twice.
  sent = request.header_bytes("join-code") catch error.Error { status: 400, .. } { return false }
  sent is some(code) and sha256.constant_time_eq(sha256.sha256(code), hash)
}

// Who is asking. The field is private, so that handlers can't look inside a manifest themselves.
pub check Viewer { reader: Reader }

pub fn viewer_for(caller: http.SignedIn<Text>) -> Viewer {
  claim result.reader.owner == caller.id

  Viewer { reader: private_rows.read_as(caller.id) }
}

// Returns none if it's someone else's, whatever the viewer's role.
pub fn read_manifest(viewer: Viewer, stored: Private<SavedManifest>) -> read SavedManifest? {
  claim if result is not none { stored.owner == viewer.reader.owner }

  stored.read(viewer.reader)
}

// Someone else's manifest gets 404, as if it didn't exist.
pub fn manifest(state: State, viewer: Viewer, id: Str) -> SavedManifest {
  claim if state.manifests.row((viewer.reader.owner, id)) is some(stored)
      and stored.read(viewer.reader) is some(own) {
    succeeds and identical(result, own)
  } else {
    fails
  }

  stored = error.found(state.manifests.get((viewer.reader.owner, id)))
  read_manifest(viewer, stored) else fail error.not_found()
}
