// The station's time, which is counted in whole minutes from the midnight before day 1.

pub const hour = 60
pub const day = 24 * hour

// The crew takes the sheets off at the first of these, and puts them back at the second.
pub const work_starts = 7 * hour
pub const work_ends = 17 * hour

pub fn at(day_number: Int, hours: Int, minutes: Int = 0) -> Int {
  (day_number - 1) * day + hours * hour + minutes
}

pub fn day_of(minute: Int) -> Int { minute / day + 1 }

pub fn time_of_day(minute: Int) -> Int { minute % day }

pub fn is_working_time(minute: Int) -> Bool { work_starts <= time_of_day(minute) < work_ends }

// How much working time has gone by since day 1 began.
pub fn working_minutes_until(minute: Int) -> Int {
  today = minute.floor_mod(day).clamp(work_starts, work_ends) - work_starts
  minute.floor_div(day) * (work_ends - work_starts) + today
}

// Counts the minutes from 07:00 to 17:00 one by one, for claims to go by.
pub spec fn minutes_worked(from: Int, to: Int) -> Int {
  claim result == max(0, working_minutes_until(to) - working_minutes_until(from))
  decreases max(0, to - from)

  if to <= from { return 0 }
  minutes_worked(from, to - 1) + if 7 * 60 <= (to - 1).floor_mod(24 * 60) < 17 * 60 { 1 } else { 0 }
}

pub fn time_text(minute: Int) -> Text {
  "{(time_of_day(minute) / hour).zero_pad(2)}:{(minute % hour).zero_pad(2)}"
}

pub fn date_text(minute: Int) -> Text { "Day {day_of(minute)}, {time_text(minute)}" }

pub fn span_text(minutes: Int) -> Text {
  if minutes < hour { return "{minutes} min" }
  if minutes >= 2 * day { return "{(F64(minutes) / F64(day)).to_fixed(1)} days" }
  if minutes % hour == 0 { "{minutes / hour} h" } else { "{minutes / hour} h {minutes % hour} min" }
}

expect date_text(0) == "Day 1, 00:00"
expect date_text(at(3, 13, minutes: 5)) == "Day 3, 13:05"
expect [59, 60, 135, 3600].map(span_text) == ["59 min", "1 h", "2 h 15 min", "2.5 days"]
expect is_working_time(at(2, 7)) and not is_working_time(at(2, 17))
