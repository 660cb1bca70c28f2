// The yard that a first visit shows.
import ./rules/stone { Day, Grade, Product, Quality, Tons, Weight }
import ./rules/yard { Bay, Order, Pile, Setup, Shift, Stock, Yard }
import ./rules/yields { Percent, Yield }

pub fn example_yard() -> Yard {
  Yard {
    piles: [
      Pile { id: 1, name: "Car park slab", rubble: :concrete, tons: 1100 },
      Pile { id: 2, name: "Mill walls", rubble: :brick, tons: 1100 },
      Pile { id: 3, name: "Bridge deck", rubble: :concrete, tons: 800, arrives: :wednesday },
    ],
    bays: [
      Bay { id: 11, name: "Bay 1", capacity: 300, opening: stock(160, :clean, :coarse) },
      Bay { id: 12, name: "Bay 2", capacity: 300 },
      Bay { id: 13, name: "Bay 3", capacity: 250, opening: stock(90, :mixed, :medium) },
      Bay { id: 14, name: "Bay 4", capacity: 250 },
      Bay { id: 15, name: "Bay 5", capacity: 200 },
      Bay { id: 16, name: "Bay 6", capacity: 200, opening: stock(40, :clean, :fines) },
      Bay { id: 17, name: "Bay 7", capacity: 150 },
    ],
    setups: example_setups(),
    orders: [
      order(31, "Harbor Roads", 300, :mixed, :coarse, :tuesday, :tuesday),
      order(32, "Okafor Paving", 280, :mixed, :medium, :tuesday, :wednesday),
      order(33, "Northside Drainage", 320, :clean, :medium, :wednesday, :thursday),
      order(34, "Fenwick Landscapes", 120, :mixed, :fines, :wednesday, :thursday),
      order(35, "Castle Ready-Mix", 440, :clean, :small, :thursday, :friday),
      order(36, "Lindqvist Blocks", 240, :clean, :fines, :friday, :saturday),
      order(37, "Moor Farm", 150, :mixed, :small, :saturday, :saturday),
    ],
    shifts: [Shift {}, Shift {}, Shift {}, Shift {}, Shift {}, Shift { hours: 4 }],
    fitted: 21,
  }
}

fn example_setups() -> List<Setup> {
  [
    Setup {
      id: 21,
      name: "Wide jaw",
      screens: :a,
      gap: 90,
      tons_an_hour: 90,
      concrete: Yield { fines: 10, small: 0, medium: 30, coarse: 56 },
      brick: Yield { fines: 16, small: 0, medium: 30, coarse: 46 },
    },
    Setup {
      id: 22,
      name: "Tight jaw",
      screens: :a,
      gap: 50,
      tons_an_hour: 70,
      concrete: Yield { fines: 16, small: 0, medium: 52, coarse: 28 },
      brick: Yield { fines: 24, small: 0, medium: 50, coarse: 18 },
      coarse: Yield { fines: 18, small: 0, medium: 72, coarse: 9 },
    },
    Setup {
      id: 23,
      name: "Chippings",
      screens: :b,
      gap: 30,
      tons_an_hour: 55,
      concrete: Yield { fines: 22, small: 44, medium: 12, coarse: 18 },
      brick: Yield { fines: 32, small: 40, medium: 10, coarse: 10 },
      coarse: Yield { fines: 26, small: 62, medium: 11, coarse: 0 },
    },
    Setup {
      id: 24,
      name: "Grit",
      screens: :c,
      gap: 18,
      tons_an_hour: 40,
      concrete: Yield { fines: 52, small: 34, medium: 0, coarse: 10 },
      coarse: Yield { fines: 60, small: 39, medium: 0, coarse: 0 },
    },
  ]
}

fn stock(tons: Tons, quality: Quality, grade: Grade) -> Stock {
  Stock { product: Product { grade, quality }, tons }
}

fn order(
  id: Int,
  customer: Str,
  tons: Weight,
  quality: Quality,
  grade: Grade,
  first_day: Day,
  last_day: Day,
) -> Order {
  Order { id, customer, grade, needs_clean: quality == :clean, tons, first_day, last_day }
}
