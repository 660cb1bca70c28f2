// The words that the rest of the page uses for stone and for time.
import json { Json }

// Weights are exact to a tenth of a ton, so no sum is ever rounded.
pub type Tons = Decimal(1)

// A weight that someone has entered.
pub type Weight = Tons where 0 <= it <= 1_000_000, "Enter from 0 to 1,000,000 tons."

// The sizes that the screens sort stone into. Only coarse stone can be crushed again.
pub table Grade | label: Str {
  fines         | "Fines"
  small         | "Small"
  medium        | "Medium"
  coarse        | "Coarse"
}

// Clean stone is all concrete. Stone that may have any brick in it is mixed.
pub table Quality | label: Str {
  clean           | "Clean"
  mixed           | "Mixed"
}

pub data Product { grade: Grade, quality: Quality }

pub table Day | label: Str  | short: Str {
  monday      | "Monday"    | "Mon"
  tuesday     | "Tuesday"   | "Tue"
  wednesday   | "Wednesday" | "Wed"
  thursday    | "Thursday"  | "Thu"
  friday      | "Friday"    | "Fri"
  saturday    | "Saturday"  | "Sat"
}

pub Grade is Json
pub Quality is Json
pub Product is Json
pub Day is Json

pub fn Product.label(self) -> Text { "{@quality.label} {@grade.name}" }

// Returns none at the end of the week.
pub fn Day.next(self) -> Day? { Day.all.get(Int(self) + 1) }

pub fn Day.is_before(self, other: Day) -> Bool { Int(self) < Int(other) }

// Writes a weight as in "1,250" or "12.5".
pub fn figure(tons: Tons) -> Text {
  require tons >= 0

  (whole, tenths) = (tons.units / 10, tons.units % 10)
  if tenths == 0 { whole.with_commas() } else { "{whole.with_commas()}.{tenths}" }
}

pub fn weight(tons: Tons) -> Text { "{figure(tons)} t" }

// Writes a gain or a loss, as in "+12" or "−3.5".
pub fn signed(tons: Tons) -> Text {
  if tons > 0 { "+{figure(tons)}" } else if tons < 0 { "−{figure(-tons)}" } else { "0" }
}

expect [Tons(12), -0.5, 0].map(signed) == ["+12", "−0.5", "0"]
expect weight(1250) == "1,250 t"
expect weight(0.5) == "0.5 t"
expect Day.friday.next() == :saturday and Day.saturday.next() is none
