// Time at the mill is counted in shifts from the start of the season. A shift weaves one yard.

pub const season_weeks = 12
pub const shifts_a_day = 3
pub const shifts_a_week = 5 * shifts_a_day

pub type Week = Int where 1 <= it <= season_weeks

// How many of the season's shifts are over.
pub type Time = Int where 0 <= it <= season_weeks * shifts_a_week

pub fn start_of(week: Week) -> Time { (week - 1) * shifts_a_week }

pub fn end_of(week: Week) -> Time { week * shifts_a_week }

const weekdays: List<Text> = ["Monday", "Tuesday", "Wednesday", "Thursday", "Friday"]

// Returns the week of the last shift before this time.
pub fn week_ending(time: Time) -> Week {
  require time > 0

  time.ceil_div(shifts_a_week)
}

// Names the day of the last shift before this time.
pub fn day_ending(time: Time) -> Text {
  require time > 0

  "{weekdays[(time - 1) % shifts_a_week / shifts_a_day]} of week {week_ending(time)}"
}

expect day_ending(1) == "Monday of week 1"
expect day_ending(9) == "Wednesday of week 1"
expect day_ending(15) == "Friday of week 1"
expect day_ending(16) == "Monday of week 2"
