// The times that a reply can give in RFC 3339, which only has the years 0000 to 9999.
import time

pub type CalendarTime = Moment where is_on_calendar(it), "must be in the years 0000 to 9999 in UTC"

pub fn is_on_calendar(moment: Moment) -> Bool {
  Moment.from_ms(time.min_millis) <= moment < Moment.from_ms(time.max_millis + 1)
}
