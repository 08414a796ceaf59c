// Helpers for the tests that fill an archive by hand.
import ./archive { Archive }
import ./frame { Frame, Withdrawal }
import ./kind { ExposureLength }

// A limit on a manifest's size that no test comes near.
pub const roomy = 100_000

// A frame of the instrument "ccd", with the same filter and temperature as every other plain one.
pub fn plain_frame(kind: Str, start: Moment, exposure_seconds: ExposureLength = 0) -> Frame {
  Frame { instrument: "ccd", kind, start, exposure_seconds, filter: "R", temperature: -100 }
}

// The start of a day that's counted from the start of 1970.
pub fn on_day(day: Int) -> Moment { Moment.epoch() + 24h * day }

pub fn withdraw(edit archive: Archive, id: Str) {
  archive.withdrawals.put(id, Withdrawal { reason: "Light leak", by: "olu", at: Moment.epoch() })
}
