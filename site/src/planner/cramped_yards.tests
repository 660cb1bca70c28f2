// Yards whose orders are just what a crew loaded, in a week when it tipped into any bay that would
// do and loaded from any. So they can all be filled, whatever rules the planner has for bays.
import random { Rng }
import ../rules/ledger { Ledger }
import ../rules/samples { order, stock }
import ../rules/steps { Conveyors, Load, Run }
import ../rules/stone { Day, Grade, Quality, Tons, Weight }
import ../rules/yard { Bay, Order, Pile, Rubble, Setup, Yard }
import ../rules/yields { Yield }
import ./random_yards { random_setup, with_more_days }

pub fn cramped_yard(seed: Int) -> Yard {
  var rng = random.stream(seed, 4)
  (yard, stocked) = without_orders(edit rng)

  // The crew has an order for each size that it can never fill.
  endless = Grade.all.map(grade => order(0, 1_000_000, :mixed, grade))
  var ledger = Ledger(Frozen.of(Yard { ..yard, orders: endless })), orders = List<Order>()
  for day in Day.all {
    if day != :monday {
      ledger.apply(:next_day) catch _ { panic("no day is pinned") }
    }

    if rng.chance(0.3) {
      _ = ledger.apply(:fit(rng.below(yard.setups.size))) catch _ {}
    }

    for _ in 0..rng.between(1, 3) {
      for bay, held in copy ledger.stocks {
        // Saturday's stone has to be ready in the bays, since that day has no hours.
        is_wanted = if day == :saturday { held.product.grade != stocked } else { rng.chance(0.1) }
        if held.tons > 0 and is_wanted {
          orders.push(load(edit ledger, bay, orders.size, edit rng))
        }
      }

      crush_anywhere(edit ledger, edit rng)
    }
  }

  if rng.chance(0.5) {
    with_more_days(Yard { ..yard, orders }, seed)
  } else {
    Yard { ..yard, orders }
  }
}

// A few bays of unlike sizes. Most start with some stone, of the size that's returned.
fn without_orders(edit rng: Rng) -> (Yard, Grade) {
  var yard = Yard { fitted: 0 }
  yard.piles = List.filled_by(rng.between(1, 2), id => Pile {
    id,
    name: "Pile",
    rubble: Rubble.all[id],
    tons: 2000,
  })

  yard.setups = List.filled_by(rng.between(1, 2), id => Setup {
    ..random_setup(id, edit rng),
    concrete: two_sizes(edit rng),
    brick: two_sizes(edit rng),
    coarse: if rng.chance(0.3) { two_sizes(edit rng) } else { none },
  })

  stocked = Grade.all[rng.below(4)]
  yard.bays = List.filled_by(rng.between(2, 6), id => {
    tons = if rng.chance(0.2) { 0 } else { rng.between(1, 10) * 10 }
    grade = if rng.chance(0.7) { stocked } else { Grade.all[rng.below(4)] }
    opening = stock(Tons.units(10 * tons), Quality.all[rng.below(2)], grade)
    Bay { id, name: "Bay", capacity: Weight.units(10 * max(tons, 50 << rng.below(4))), opening }
  })

  for edit shift in yard.shifts {
    shift.hours = if rng.chance(0.3) { 0 } else { 8 }
  }

  yard.shifts[5].hours = 0
  (yard, stocked)
}

fn two_sizes(edit rng: Rng) -> Yield {
  lesser = 10 * rng.below(3)
  var shares = [90 - lesser, lesser, 0, 0]
  rng.shuffle(edit shares)
  Yield { fines: shares[0], small: shares[1], medium: shares[2], coarse: shares[3] }
}

// Usually empties the bay. Returns an order for just that load.
fn load(edit ledger: Ledger, bay: Size, id: Int, edit rng: Rng) -> Order {
  held = copy ledger.stocks[bay]
  tons = if rng.chance(0.8) { held.tons } else { Tons.units(rng.between(1, held.tons.units)) }
  step = Load { order: Size(Int(held.product.grade)), bay, tons }
  ledger.apply(:load(step)) catch _ { panic("the bay has that much") }
  Order {
    ..order(id, Weight(tons), :mixed, held.product.grade),
    needs_clean: held.product.quality == :clean and rng.chance(0.5),
    first_day: ledger.day,
    last_day: ledger.day,
  }
}

// Makes the longest run that fits some choice of source and bays, if one turns up.
fn crush_anywhere(edit ledger: Ledger, edit rng: Rng) {
  for _ in 0..20 {
    bays = List.filled_by(5, _ => Size(rng.below(ledger.stocks.size)))
    run = Run {
      source: if rng.chance(0.7) { :pile(rng.below(ledger.piles.size)) } else { :bay(bays[4]) },
      lots: 1,
      conveyors: Conveyors { fines: bays[0], small: bays[1], medium: bays[2], coarse: bays[3] },
    }

    for lots in reverse 1..=50 {
      ledger.apply(:crush(Run { ..run, lots })) catch _ { continue }
      return
    }
  }
}
