// A rush order needs coarse stone made on Monday and crushed again on Tuesday, and two others want
// the machine on those days.
import test_tabs
import ./document { Document }
import ./pages { figures, open_with, outcomes, sheet, wait_for_plan }
import ./rules/samples { order }
import ./rules/stone { Day, Grade, Weight }
import ./rules/yard { Bay, Order, Pile, Setup, Yard }
import ./rules/yields { Yield }

with test_tabs

fn order_on(day: Day, id: Int, customer: Str, tons: Weight, grade: Grade) -> Order {
  Order { ..order(id, tons, :clean, grade), customer, first_day: day, last_day: day }
}

fn three_orders(medium: Weight, fines: Weight) -> Yard {
  nothing = Yield { fines: 0, small: 0, medium: 0, coarse: 0 }
  jaw = Setup { id: 21, name: "Jaw", screens: :a, gap: 50, tons_an_hour: 100 }
  Yard {
    piles: [Pile { id: 1, name: "Slab", rubble: :concrete, tons: 2000 }],
    bays: List.filled_by(3, i => Bay { id: 11 + i, name: "Bay {i + 1}", capacity: 1000 }),
    setups: [
      Setup { ..jaw, concrete: Yield { ..nothing, medium: 90 } },
      Setup { ..jaw, id: 22, name: "Wide", screens: :b, concrete: Yield { ..nothing, coarse: 90 } },
      Setup { ..jaw, id: 23, name: "Grit", screens: :c, coarse: Yield { ..nothing, fines: 90 } },
    ],
    orders: [
      order_on(:monday, 31, "Ash", medium, :medium),
      order_on(:tuesday, 32, "Elm", medium, :medium),
      order_on(:tuesday, 33, "Birch", fines, :fines),
    ],
    fitted: 21,
  }
}

test "Birch's bolt fills him at once, though two larger orders then go short" {
  tab = open_with(Document { yard: three_orders(700, 100) })
  expect outcomes(tab) == ["Filled", "Filled", "100 t short"] and figures(tab)[1] == "0"
  tab.click("Rush Birch")
  wait_for_plan(tab)
  expect outcomes(tab) == ["700 t short", "700 t short", "Filled"] and figures(tab)[1] == "2"
  expect sheet(tab, :monday)[1].ends_with("for Wide")
  expect sheet(tab, :tuesday)[1].ends_with("for Grit")
}

test "Birch is filled if the yard is opened with his rush already set" {
  (medium, fines) = each((Weight(700), Weight(100)), (Weight(100), Weight(400)))
  var yard = three_orders(medium, fines)
  yard.orders[2].is_rush = true
  tab = open_with(Document { yard })
  short = "{medium.units / 10} t short"
  expect outcomes(tab) == [short, short, "Filled"] and figures(tab)[1] == "2"
}
