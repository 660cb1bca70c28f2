// A rush order needs coarse stone made on Monday and crushed again on Tuesday, and two others want
// the machine on those days.
import test_tabs
import ./document { Document }
import ./pages { figures, open_with, outcomes, sheet, wait_for_plan }
import ./rules/samples { empty_bays, makes, order_on, slab_and_jaw }
import ./rules/stone { Weight }
import ./rules/yard { Setup, Yard }

with test_tabs

fn three_orders(medium: Weight, fines: Weight) -> Yard {
  var yard = slab_and_jaw(2000, makes(medium: 90))
  jaw = copy yard.setups[0]
  yard.setups.extend([
    Setup { ..jaw, id: 22, name: "Wide", screens: :b, concrete: makes(coarse: 90) },
    Setup { ..jaw, id: 23, name: "Grit", screens: :c, concrete: none, coarse: makes(fines: 90) },
  ])

  yard.bays = empty_bays(3, 1000)
  yard.orders = [
    order_on(:monday, 31, "Ash", medium, :clean, :medium),
    order_on(:tuesday, 32, "Elm", medium, :clean, :medium),
    order_on(:tuesday, 33, "Birch", fines, :clean, :fines),
  ]
  yard
}

test "Birch's bolt fills him at once, though two larger orders then go short" {
  tab = open_with(Document { yard: three_orders(700, 100) })
  expect outcomes(tab) == ["Filled", "Filled", "100 t short"] and figures(tab)[1] == "0"
  tab.click("Rush Birch")
  wait_for_plan(tab)
  expect outcomes(tab) == ["700 t short", "700 t short", "Filled"] and figures(tab)[1] == "2"
  expect sheet(tab, :monday)[1].ends_with("for Wide")
  expect sheet(tab, :tuesday)[1].ends_with("for Grit")
}

test "Birch is filled if the yard is opened with his rush already set" {
  (medium, fines) = each((Weight(700), Weight(100)), (Weight(100), Weight(400)))
  var yard = three_orders(medium, fines)
  yard.orders[2].is_rush = true
  tab = open_with(Document { yard })
  short = "{medium.units / 10} t short"
  expect outcomes(tab) == [short, short, "Filled"] and figures(tab)[1] == "2"
}
