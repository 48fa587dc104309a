// The ways that tests write a time.
import time

pub fn moment(text: Str) -> Moment { time.parse(text) else panic("not a time") }

// For tests that need no date. Hour 0 is a midnight in UTC.
pub fn hour(number: Int) -> Moment { Moment.epoch() + 1h * number }

// A time in Kolkata, such as 06:00, on a day of March 2027. Scenes begin at 14:30 on the 1st.
pub fn march(time_of_day: Str, day: Int = 1) -> Moment { in_kolkata("2027-03", day, time_of_day) }

// A time in Kolkata on a day of June 2035.
pub fn june(time_of_day: Str, day: Int = 1) -> Moment { in_kolkata("2035-06", day, time_of_day) }

fn in_kolkata(month: Str, day: Int, time_of_day: Str) -> Moment {
  moment("{month}-{day.zero_pad(2)}T{time_of_day}:00+05:30")
}
