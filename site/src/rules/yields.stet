// What comes out of the crusher for what goes in.
import json { Json }
import ./stone { Grade, Tons }

// Runs are planned in lots of ten tons. A whole percentage of a lot is a whole number of tenths of
// a ton, so splitting a run into its products never rounds.
pub type Lots = Int where 1 <= it <= 100_000

pub fn tons_in(lots: Lots) -> Tons {
  claim result.units == lots * 100

  Tons.units(lots * 100)
}

// Returns how many whole lots a weight makes.
pub fn lots_in(tons: Tons) -> Int { tons.units / 100 }

pub type Percent = Int where 0 <= it <= 100, "Enter a whole number from 0 to 100."

// The measured share of the feed that ends up as each size. The rest is rejects, such as steel,
// wood and dirt.
pub data Yield { fines: Percent, small: Percent, medium: Percent, coarse: Percent }
  where fines + small + medium + coarse <= 100, "The sizes add up to more than 100%."

pub Yield is Json

pub fn Yield.percent(self, grade: Grade) -> Percent {
  match grade {
    :fines => @fines
    :small => @small
    :medium => @medium
    :coarse => @coarse
  }
}

pub fn Yield.reject_percent(self) -> Percent { 100 - @fines - @small - @medium - @coarse }

pub fn Yield.made(self, grade: Grade, lots: Lots) -> Tons {
  claim result.units * 100 == tons_in(lots).units * @percent(grade)

  Tons.units(lots * @percent(grade))
}

pub fn Yield.rejected(self, lots: Lots) -> Tons {
  // The tons that are fed in equal the products plus the rejects.
  claim tons_in(lots)
    == @made(:fines, lots)
      + @made(:small, lots)
      + @made(:medium, lots)
      + @made(:coarse, lots)
      + result
  claim result >= 0

  Tons.units(lots * @reject_percent())
}

test "a run is split exactly" {
  measured = Yield { fines: 17, small: 0, medium: 33, coarse: 45 }
  expect Grade.all.map(grade => measured.made(grade, 7)) == [11.9, 0, 23.1, 31.5]
  expect measured.rejected(7) == 3.5
}

expect lots_in(29.9) == 2
