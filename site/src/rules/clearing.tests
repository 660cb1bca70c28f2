import random
import ../planner/random_yards { random_plan }
import ./brick_monday { ash_yard }
import ./next_week { next_week }
import ./plan { Plan }
import ./samples { load, order, stock }
import ./stone { Tons }
import ./yard { Yard }

// Slab has 200 t of concrete and Wall 120 t of brick. With no orders, nothing is crushed.
pub fn leftover_yard() -> Yard {
  var yard = Yard { ..ash_yard(), orders: [] }
  yard.setups.truncate(1)
  yard.bays.truncate(3)
  yard.bays[0].opening = stock(12.5, :clean, :coarse)
  yard.bays[1].opening = stock(7.5, :clean, :fines)
  yard.bays[2].opening = stock(20, :clean, :small)
  yard
}

fn fates(yard: Yard, under: Weight) -> List<Fate> {
  clear_bays(Ledger(Frozen.of(yard)), under).leftovers.map(it => it.fate)
}

// Returns next week's tons in each pile, and then in each bay.
fn tons_after(yard: Yard, under: Weight) -> (List<Tons>, List<Tons>) {
  next = next_week(Ledger(Frozen.of(yard)), clear_under: under)
  (next.piles.map(it => Tons(it.tons)), next.bays.map(it => it.opening.tons))
}

test "only a bay with some stone, and less than the figure, is cleared" {
  var yard = leftover_yard()
  expect tons_after(yard, 0) == ([200, 120], [12.5, 7.5, 20])
  expect tons_after(yard, 20) == ([220, 120], [0, 0, 20])
  expect tons_after(yard, 20.1) == ([240, 120], [0, 0, 0])
  yard.bays[1].opening.tons = 0
  expect fates(yard, 20) == [:onto(0)]
  expect fates(Yard {}, 20).is_empty()
}

test "mixed stone passes over a larger concrete pile, and stays if no brick pile is left" {
  var yard = leftover_yard()
  yard.bays[0].opening.product.quality = :mixed
  expect tons_after(yard, 20) == ([207.5, 132.5], [0, 0, 20])
  yard.piles[1].tons = 0
  expect fates(yard, 20) == [:no_brick_pile, :onto(0)]
  expect tons_after(yard, 20) == ([207.5], [12.5, 0, 20])
  yard.piles[0].tons = 0
  expect fates(yard, 20) == [:no_pile, :no_pile]
}

test "piles are ranked as they end the week, and not as they grow" {
  var yard = leftover_yard()
  yard.bays[0].opening.product.quality = :mixed
  yard.piles[1].tons = 199
  expect tons_after(yard, 20) == ([207.5, 211.5], [0, 0, 20])
}

test "a pile that arrives on Saturday carries over, and can take stone" {
  var yard = leftover_yard()
  yard.piles[0].arrives = :saturday
  expect fates(yard, 20) == [:onto(0), :onto(0)]
}

test "no pile goes over the largest weight" {
  var yard = leftover_yard()
  yard.piles[0].tons = 999_987.5
  expect tons_after(yard, 20) == ([1_000_000, 127.5], [0, 0, 20])
  yard.piles.truncate(1)
  expect fates(yard, 20) == [:onto(0), :no_room]
  expect tons_after(yard, 20) == ([1_000_000], [0, 7.5, 20])
}

test "a bay stays only for an order that's still short, and that takes its product" {
  var yard = leftover_yard()
  yard.bays[0].opening.product.quality = :mixed
  yard.orders = [order(31, 5, :clean, :coarse), order(32, 5, :mixed, :fines)]
  expect fates(yard, 20) == [:onto(1), :for_order]
  filled = Plan.replay(Frozen.of(yard), [load(1, 1, 5)]) else panic("the load keeps the rules")
  expect clear_bays(filled.ledger, 20).leftovers[1]
    == Leftover { bay: 1, stock: stock(2.5, :clean, :fines), fate: :onto(0) }
  yard.piles.clear()
  expect fates(yard, 20) == [:no_pile, :for_order]
}

// Does what the manager used to do by hand, to a week that has been started with nothing cleared.
fn cleared_by_hand(take yard: Yard, under: Weight) -> Yard {
  largest_first = yard.piles.sorted_by(pile => -pile.tons.units).map(pile => pile.id)
  for edit bay in yard.bays {
    (product, tons) = (bay.opening.product, bay.opening.tons)
    is_wanted = yard.orders.any(
      it => it.grade == product.grade and not (it.needs_clean and product.quality == :mixed)
    )

    if tons >= under or is_wanted { continue }
    for id in largest_first {
      edit pile = yard.piles.first_where(it => it.id == id) else panic("the pile is in the yard")
      if product.quality == :mixed and pile.rubble == :concrete { continue }
      if pile.tons.units + tons.units > 10_000_000 { continue }
      pile.tons += tons
      bay.opening.tons = 0
      break
    }
  }

  yard
}

test "random weeks are cleared as they would be by hand" {
  var bays_cleared = 0
  for seed in 0..300 {
    (plan, under) = (random_plan(seed), Weight.units(random.stream(seed, 4).below(2500)))
    (plain, next) = (next_week(plan.ledger), next_week(plan.ledger, clear_under: under))
    expect next == cleared_by_hand(plain, under)
    for at, bay in next.bays {
      if bay != plain.bays[at] { bays_cleared += 1 }
    }
  }

  expect bays_cleared > 100
}
