// The year's evenings and banquets, which are its puzzles, and how busy each day of the week is.
import ./lay { Cloth }
import ./queue { Rules }

pub const evenings_in_year = 364

pub type EveningNumber = Int where 1 <= it <= evenings_in_year

pub const weeks_in_year = 52

pub type Week = Int where 1 <= it <= weeks_in_year

pub const puzzles_in_year = evenings_in_year + weeks_in_year

// An evening's number, or a banquet's. The banquets are numbered on from the last evening.
pub type PuzzleNumber = Int where 1 <= it <= puzzles_in_year

pub fn banquet_in(week: Week) -> PuzzleNumber { evenings_in_year + week }

pub fn is_banquet(number: PuzzleNumber) -> Bool { number > evenings_in_year }

// The chef never has more than `most_folds` in the towel at once, and spoils about `percent_used`
// of it by closing time.
pub table Day | title: Str | columns: Int | rows: Int | tickets: Int | most_folds: Int
    | percent_used: Int {
  monday    | "Monday"    | 4 | 4 | 4  | 1 | 85
  tuesday   | "Tuesday"   | 4 | 4 | 5  | 2 | 85
  wednesday | "Wednesday" | 5 | 4 | 6  | 2 | 85
  thursday  | "Thursday"  | 6 | 4 | 6  | 2 | 85
  friday    | "Friday"    | 6 | 4 | 7  | 3 | 85
  saturday  | "Saturday"  | 6 | 5 | 8  | 3 | 85
  sunday    | "Sunday"    | 6 | 5 | 9  | 3 | 90
  banquet   | "Banquet"   | 6 | 5 | 12 | 3 | 85
}

pub fn Day.cloth(self) -> Cloth { Cloth { columns: @columns, rows: @rows } }

pub fn Day.rules(self) -> Rules {
  if self == :banquet { :banquet } else { :evening }
}

pub fn day_of(number: PuzzleNumber) -> Day {
  if is_banquet(number) { :banquet } else { Day.all[(number - 1) % 7] }
}

pub fn week_of(number: PuzzleNumber) -> Week {
  if is_banquet(number) { number - evenings_in_year } else { (number - 1) / 7 + 1 }
}

// A week's seven evenings, and then its banquet.
pub fn puzzles_in(week: Week) -> List<PuzzleNumber> {
  List.filled_by(7, day => PuzzleNumber(7 * week - 6 + day)) + [banquet_in(week)]
}

// Sunday leads on to its week's banquet, and a banquet to the next Monday, if there is one.
pub fn next_after(number: PuzzleNumber) -> PuzzleNumber? {
  week = week_of(number)
  match day_of(number) {
    :sunday => banquet_in(week)
    :banquet => if week == weeks_in_year { none } else { PuzzleNumber(7 * week + 1) }
    else => PuzzleNumber(number + 1)
  }
}
