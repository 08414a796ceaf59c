// A kind of frame, such as science, flat or dark, as curators define it for one instrument.
import json { Json }

// The name of an instrument or a kind. There's one spelling of each, so "Flat" can't be mistaken
// for a second kind.
pub type Name = Text where is_name(it), "must be 1 to 40 of a-z, 0-9, - and _"

fn is_name(text: Str) -> Bool {
  1 <= text.size <= 40 and text.bytes.all(byte => byte is 'a'..='z' | '0'..='9' | '-' | '_')
}

pub type Days = Decimal(3)
pub type Degrees = Decimal(3)
pub type Seconds = Decimal(6)

pub type DaysApart = Days where 0 <= it <= 100_000
pub type DegreesApart = Degrees where 0 <= it <= 1_000
pub type ExposureLength = Seconds where 0 <= it <= 1_000_000

// What a reference has to share with the frame that it calibrates. A limit that's none isn't
// tested.
pub data Matching is Json {
  same_filter: Bool = false,
  degrees_apart: DegreesApart? = none,
  exposure_seconds_apart: ExposureLength? = none,
  days_apart: DaysApart? = none,
}

pub fn Matching.time_apart(self) -> Duration? {
  @days_apart.map(days => days.units * (24h / 1_000))
}

pub type FrameCount = Int where 1 <= it <= 1_000
pub type Needs = List<Name> where is_short_set(it), "must list at most 20 kinds, each once"

fn is_short_set(names: [Name]) -> Bool {
  names.size <= 20 and every i in 0..names.size { not names[..i].has(names[i]) }
}

// `needs` lists the kinds that calibrate a frame of this kind. `frames` and `matching` apply when
// this kind is the one that's needed.
pub data Kind is Json { needs: Needs, frames: FrameCount = 1, matching: Matching = Matching {} }
