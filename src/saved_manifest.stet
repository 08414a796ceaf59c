// A manifest as it's kept for the astronomer who asked for it.
import server/private_rows { Private }
import server/store
import ./manifest { Manifest }

pub data SavedManifest { made_at: Moment, manifest: Manifest }

// Even the smallest manifest takes a row, so each counts this much beyond its size.
const overhead = 100

// The total size of each member's manifests.
pub data ManifestIndexes { size: store.Index<Text> }

pub ManifestIndexes is store.Indexes<(Text, Text), Private<SavedManifest>> {
  fn add_keys(edit self, _key: (Text, Text), stored: Private<SavedManifest>) {
    @size.add_amount(stored.owner, Size(stored.read_for_index(@size).manifest.size + overhead))
  }
}
