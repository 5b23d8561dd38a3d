// The year's evenings, and how hard each day of the week is.
import ./lay { Cloth }

pub const evenings_in_year = 364

pub type EveningNumber = Int where 1 <= it <= evenings_in_year

// The chef never has more than `most_folds` in the towel at once, and spoils about `percent_used`
// of it by closing time.
pub table Day | title: Str | columns: Int | rows: Int | tickets: Int | most_folds: Int
    | percent_used: Int {
  monday    | "Monday"    | 4 | 4 | 4 | 1 | 85
  tuesday   | "Tuesday"   | 4 | 4 | 5 | 2 | 85
  wednesday | "Wednesday" | 5 | 4 | 6 | 2 | 85
  thursday  | "Thursday"  | 6 | 4 | 6 | 2 | 85
  friday    | "Friday"    | 6 | 4 | 7 | 3 | 85
  saturday  | "Saturday"  | 6 | 5 | 8 | 3 | 85
  sunday    | "Sunday"    | 6 | 5 | 9 | 3 | 90
}

pub fn Day.cloth(self) -> Cloth { Cloth { columns: @columns, rows: @rows } }

pub fn day_of(number: EveningNumber) -> Day { Day.all[(number - 1) % 7] }

pub fn week_of(number: EveningNumber) -> Int { (number - 1) / 7 + 1 }
