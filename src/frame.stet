// One exposure of a camera, whether it's of the sky or a reference.
import json { Json }
import ./change { Remark }
import ./kind { Degrees, ExposureLength }

// Case matters, since r and R are different filters.
pub type Filter = Text
  where 1 <= it.size <= 64 and it == it.trim(), "must be 1 to 64 bytes, with no space around them"

// What a new frame may have. An older one may have any Filter, and is still listed by it.
pub type PlainFilter = Filter
  where not hides_a_character(it),
    "must have no control or zero-width character, and no space but the plain one"

// A filter with such a character looks like another, and doesn't match it.
pub fn hides_a_character(filter: Str) -> Bool {
  filter.has_controls()
    or filter.chars.any(c => (c.is_space() and c != ' ') or Int(c) is 0x200b..=0x200d | 0xfeff)
}

pub type Celsius = Degrees where -273.15 <= it <= 1_000

pub data Frame {
  instrument: Text,
  kind: Text,
  start: Moment,
  exposure_seconds: ExposureLength,
  filter: Filter,
  temperature: Celsius,
}

// Why a frame is no longer to be used.
pub data Withdrawal is Json { reason: Remark, by: Text, at: Moment }

pub fn Frame.end(self) -> Moment { @start + @exposure_seconds.units * 1us }

// Their files, filters, temperatures and lengths make no difference.
pub spec fn Frame.is_same_exposure(self, other: Frame) -> Bool {
  @instrument == other.instrument and @kind == other.kind and @start == other.start
}
