// Proves that opening a manifest tells its caller nothing about anyone else's. Nothing calls this.
import error
import server/http { SignedIn }
import server/private_rows { Private }
import ./access
import ./manifest_routes
import ./manifest_view { ManifestView }
import ./saved_manifest { SavedManifest }
import ./state { State }

type Outcome = replied(ManifestView) | refused(error.Error)

fn outcome_of(state: State, caller: SignedIn<Text>, id: Str) -> Outcome {
  viewer = access.viewer_for(caller)
  :replied(manifest_routes.open(state, viewer, id) catch refusal { return :refused(refusal) })
}

// Adding, replacing or removing another member's manifest makes no difference to what the caller is
// sent, even if they ask for its id. `fails nothing` makes sure that refusals are compared too.
pub fn others_manifest_changes_no_reply(
  edit state: State,
  caller: SignedIn<Text>,
  asked_id: Str,
  key: (Text, Text),
  other: Private<SavedManifest>?,
) -> ProofOnly<Bool> fails nothing {
  claim result

  if key.0 == caller.id { return proof_only(true) }

  before = outcome_of(state, caller, asked_id)
  if other is some(stored) { state.manifests.put(key, stored) } else { state.manifests.remove(key) }
  after = outcome_of(state, caller, asked_id)
  proof_only(identical(before, after))
}
