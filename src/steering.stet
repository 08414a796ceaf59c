// What an astronomer may ask of one manifest's references, within the curators' rules.
import json { Json }

// With `complete`, a need takes frames that are ready before nearer ones that aren't.
pub type Preference = nearest | complete
pub Preference is Json

// The frames in `exclude` suit nothing, at any level. Those in `have` are chosen like any others,
// but are only delivered if they're selected.
pub data Steering {
  prefer: Preference = :nearest,
  exclude: Set<Text> = Set(),
  have: Set<Text> = Set(),
}
