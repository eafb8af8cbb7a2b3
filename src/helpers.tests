import time

pub fn moment(text: Str) -> Moment { time.parse(text) else panic("not RFC 3339") }

// A time on the day of the tests' outage, such as "14:03:22".
pub fn at(time_of_day: Str) -> Moment { moment("2027-01-07T{time_of_day}Z") }
