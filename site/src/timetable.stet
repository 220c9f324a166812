// The days and hours of Marta's week, and which errand falls in each. Errands count from 0.

pub table Day | title: Str {
  monday      | "Monday"
  tuesday     | "Tuesday"
  wednesday   | "Wednesday"
  thursday    | "Thursday"
  friday      | "Friday"
}

pub type Hour = morning | afternoon | evening

const errands_a_day = 3

// Friday evening is kept for the letter.
pub const errands = 5 * errands_a_day - 1

pub fn day_of(errand: Int) -> Day { Day.all[errand / errands_a_day] }

pub fn hour_of(errand: Int) -> Hour { Hour.all[errand % errands_a_day] }
