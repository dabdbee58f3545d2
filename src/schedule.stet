// Times of day, and periods that come round every day.

pub const minutes_per_day = 1440
const max_days = 7

pub type Days = Int where 1 <= it <= max_days, "must be 1 to 7"

// A time in a run, in minutes since the midnight before the water tests. Besides its full days, a
// run may need most of one to reach the tests, and most of another to reach the last opening.
pub type Minute = Int where 0 <= it < (max_days + 2) * minutes_per_day

pub data ClockTime { minute: Int where 0 <= it < minutes_per_day }

pub ClockTime is Shown {
  fn text(self) -> Text { "{(@minute / 60).zero_pad(2)}:{(@minute % 60).zero_pad(2)}" }
}

pub ClockTime is FromText {
  misfit = "must be a time from 00:00 to 24:00"

  fn read(text: Str) -> ClockTime? {
    (hour_digits, some(minute_digits)) = text.cut(':') else return none
    if hour_digits.size > 2 or minute_digits.size != 2 { return none }
    hour = try hour_digits.parse_digits(10)
    minute = try minute_digits.parse_digits(10)
    if hour == 24 and minute == 0 { return ClockTime { minute: 0 } }
    if hour > 23 or minute > 59 { return none }
    ClockTime { minute: hour * 60 + minute }
  }
}

pub fn clock_time(minute: Minute) -> ClockTime { ClockTime { minute: minute % minutes_per_day } }

// The day of the water tests is day 1.
pub fn day_number(minute: Minute) -> Int { minute / minutes_per_day + 1 }

pub fn describe(minute: Minute) -> Text { "day {day_number(minute)} {clock_time(minute)}" }

// A period runs from `from` until the clock next shows `to`, so it may cross midnight, and it lasts
// all day if the two are the same.
pub data Period { from: ClockTime, to: ClockTime }

pub fn Period.length(self) -> Int {
  (@to.minute - @from.minute - 1).floor_mod(minutes_per_day) + 1
}

// The minutes since the period last began.
pub fn Period.elapsed(self, minute: Int) -> Int {
  (minute - @from.minute).floor_mod(minutes_per_day)
}

// Whether the step that begins at this minute is in the period.
pub fn Period.covers(self, minute: Int) -> Bool {
  spec time = minute.floor_mod(1440)
  claim if @from.minute < @to.minute {
    result == (@from.minute <= time < @to.minute)
  } else {
    result == (time >= @from.minute or time < @to.minute)
  }

  @elapsed(minute) < @length()
}
