// A yard whose plan crushes brick on Monday, though concrete would do as well.
import ./samples { order }
import ./stone { Day, Grade, Quality, Weight }
import ./yard { Bay, Order, Pile, Setup, Yard }
import ./yields { Yield }

// The plan crushes all of Wall on Monday, loads 60 t for Ash and leaves 48 t of mixed coarse.
pub fn ash_yard() -> Yard {
  rubble = Yield { fines: 0, small: 0, medium: 50, coarse: 40 }
  chippings = Yield { fines: 0, small: 90, medium: 0, coarse: 0 }
  Yard {
    piles: [
      Pile { id: 1, name: "Slab", rubble: :concrete, tons: 200 },
      Pile { id: 2, name: "Wall", rubble: :brick, tons: 120 },
    ],
    bays: List.filled_by(4, i => Bay { id: 11 + i, name: "Bay {i + 1}", capacity: 200 }),
    setups: [
      Setup {
        id: 21,
        name: "Jaw",
        screens: :a,
        gap: 50,
        tons_an_hour: 100,
        concrete: rubble,
        brick: rubble,
      },
      Setup { id: 22, name: "Cone", screens: :b, gap: 20, tons_an_hour: 100, concrete: chippings },
    ],
    orders: [order_on(:monday, 31, "Ash", 60, :mixed, :medium)],
    fitted: 21,
  }
}

pub fn birch() -> Order { order_on(:thursday, 32, "Birch", 40, :clean, :coarse) }

pub fn cedar() -> Order { order_on(:tuesday, 33, "Cedar", 90, :clean, :small) }

fn order_on(
  day: Day,
  id: Int,
  customer: Str,
  tons: Weight,
  quality: Quality,
  grade: Grade,
) -> Order {
  Order { ..order(id, tons, quality, grade), customer, first_day: day, last_day: day }
}
