// A small yard with round numbers, for tests whose answers are worked out by hand.
import ./steps { Conveyors, Count, Load, Run, Source, Step }
import ./stone { Day, Grade, Product, Quality, Tons, Weight }
import ./yard { Bay, Order, Pile, Setup, Stock, Yard }
import ./yields { Lots, Yield }

// "Rough" is on the machine. "Tight" shares its screens, and "Fine" needs others. All three crush a
// ton a minute.
pub fn small_yard() -> Yard {
  Yard {
    piles: [
      Pile { id: 1, name: "Slab", rubble: :concrete, tons: 1000 },
      Pile { id: 2, name: "Walls", rubble: :brick, tons: 500 },
      Pile { id: 3, name: "Bridge", rubble: :concrete, tons: 200, arrives: :wednesday },
    ],
    bays: List.filled_by(4, i => Bay { id: 11 + i, name: "Bay {i + 1}", capacity: 100 }),
    setups: [
      Setup {
        id: 21,
        name: "Rough",
        screens: :a,
        gap: 80,
        tons_an_hour: 60,
        concrete: Yield { fines: 0, small: 0, medium: 40, coarse: 50 },
        brick: Yield { fines: 0, small: 0, medium: 50, coarse: 30 },
      },
      Setup {
        id: 22,
        name: "Tight",
        screens: :a,
        gap: 40,
        tons_an_hour: 60,
        coarse: Yield { fines: 0, small: 0, medium: 80, coarse: 20 },
      },
      Setup {
        id: 23,
        name: "Fine",
        screens: :b,
        gap: 20,
        tons_an_hour: 60,
        concrete: Yield { fines: 20, small: 70, medium: 0, coarse: 0 },
      },
    ],
    fitted: 21,
  }
}

// An order that can be collected all week.
pub fn order(id: Int, tons: Weight, quality: Quality, grade: Grade) -> Order {
  Order {
    id,
    customer: "Customer {id}",
    grade,
    needs_clean: quality == :clean,
    tons,
    first_day: :monday,
    last_day: :saturday,
  }
}

pub fn stock(tons: Tons, quality: Quality, grade: Grade) -> Stock {
  Stock { product: Product { grade, quality }, tons }
}

// A run that makes only medium and coarse stone, as "Rough" and "Tight" do.
pub fn crush(source: Source, lots: Lots, medium: Size, coarse: Size) -> Step {
  :crush(Run { source, lots, conveyors: Conveyors { fines: none, small: none, medium, coarse } })
}

pub fn load(order: Size, bay: Size, tons: Tons) -> Step { :load(Load { order, bay, tons }) }

pub fn counted(
  bay: Size,
  tons: Weight,
  quality: Quality,
  grade: Grade,
  found_brick: Bool = false,
) -> Count {
  Count { bay, tons, product: Product { grade, quality }, found_brick }
}
