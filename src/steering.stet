// What an astronomer may ask of one manifest's references, within the curators' rules.
import json { Json }

// With `complete`, a need takes frames that are ready before nearer ones that aren't.
pub type Preference = nearest | complete
pub Preference is Json

// The frames in `exclude` suit nothing, at any level.
pub data Steering { prefer: Preference = :nearest, exclude: Set<Text> = Set() }
