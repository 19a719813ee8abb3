// A request gives the day of its flight, but not the time zone that it leaves from.
import time

// Whether that day is over everywhere on Earth. The last place is twelve hours behind UTC.
pub fn has_departed(day: time.Date, now: Moment) -> Bool { day < time.date(now - 12h) }
