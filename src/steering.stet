// What an astronomer may ask of one manifest's references, within the curators' rules.

// The frames in `exclude` suit nothing, at any level.
pub data Steering { exclude: Set<Text> = Set() }
