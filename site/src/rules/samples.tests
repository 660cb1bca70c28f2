// Small yards with round numbers and their parts, for tests whose answers are reckoned by hand.
import ./steps { Conveyors, Count, Load, Run, Source, Step }
import ./stone { Day, Grade, Product, Quality, Tons, Weight }
import ./yard { Bay, Order, Pile, Setup, Stock, Yard }
import ./yields { Lots, Percent, Yield }

// "Rough" is on the machine. "Tight" shares its screens, and "Fine" needs others. All three crush a
// ton a minute.
pub fn small_yard() -> Yard {
  Yard {
    piles: [
      Pile { id: 1, name: "Slab", rubble: :concrete, tons: 1000 },
      Pile { id: 2, name: "Walls", rubble: :brick, tons: 500 },
      Pile { id: 3, name: "Bridge", rubble: :concrete, tons: 200, arrives: :wednesday },
    ],
    bays: empty_bays(4, 100),
    setups: [
      Setup {
        id: 21,
        name: "Rough",
        screens: :a,
        gap: 80,
        tons_an_hour: 60,
        concrete: makes(medium: 40, coarse: 50),
        brick: makes(medium: 50, coarse: 30),
      },
      Setup {
        id: 22,
        name: "Tight",
        screens: :a,
        gap: 40,
        tons_an_hour: 60,
        coarse: makes(medium: 80, coarse: 20),
      },
      Setup {
        id: 23,
        name: "Fine",
        screens: :b,
        gap: 20,
        tons_an_hour: 60,
        concrete: makes(fines: 20, small: 70),
      },
    ],
    fitted: 21,
  }
}

// One pile of concrete, and one setup that's on the machine. The test adds its bays and orders.
pub fn slab_and_jaw(slab: Weight, concrete: Yield) -> Yard {
  Yard {
    piles: [Pile { id: 1, name: "Slab", rubble: :concrete, tons: slab }],
    setups: [Setup { id: 21, name: "Jaw", screens: :a, gap: 50, tons_an_hour: 100, concrete }],
    fitted: 21,
  }
}

// The plan crushes 100 t on Monday, which makes just the 90 t that Ash orders for that day.
pub fn one_bay_yard() -> Yard {
  Yard {
    ..slab_and_jaw(2000, makes(small: 90)),
    bays: empty_bays(1, 100),
    orders: [order_on(:monday, 31, "Ash", 90, :clean, :small)],
  }
}

// A setup to have beside Jaw, which needs a change of screens.
pub fn cone() -> Setup {
  Setup {
    id: 22,
    name: "Cone",
    screens: :b,
    gap: 20,
    tons_an_hour: 100,
    concrete: makes(small: 90),
  }
}

pub fn makes(
  fines: Percent = 0,
  small: Percent = 0,
  medium: Percent = 0,
  coarse: Percent = 0,
) -> Yield {
  Yield { fines, small, medium, coarse }
}

pub fn empty_bays(count: Size, capacity: Weight) -> List<Bay> {
  List.filled_by(count, i => Bay { id: 11 + i, name: "Bay {i + 1}", capacity })
}

// An order that can be collected all week.
pub fn order(id: Int, tons: Weight, quality: Quality, grade: Grade) -> Order {
  Order {
    id,
    customer: "Customer {id}",
    grade,
    needs_clean: quality == :clean,
    tons,
    first_day: :monday,
    last_day: :saturday,
  }
}

// An order that can be collected on just one day.
pub fn order_on(
  day: Day,
  id: Int,
  customer: Str,
  tons: Weight,
  quality: Quality,
  grade: Grade,
) -> Order {
  Order { ..order(id, tons, quality, grade), customer, first_day: day, last_day: day }
}

pub fn stock(tons: Tons, quality: Quality, grade: Grade) -> Stock {
  Stock { product: Product { grade, quality }, tons }
}

// A run that makes only medium and coarse stone, as "Rough" and "Tight" do.
pub fn crush(source: Source, lots: Lots, medium: Size, coarse: Size) -> Step {
  :crush(Run { source, lots, conveyors: Conveyors { fines: none, small: none, medium, coarse } })
}

pub fn load(order: Size, bay: Size, tons: Tons) -> Step { :load(Load { order, bay, tons }) }

pub fn counted(
  bay: Size,
  tons: Weight,
  quality: Quality,
  grade: Grade,
  found_brick: Bool = false,
) -> Count {
  Count { bay, tons, product: Product { grade, quality }, found_brick }
}
