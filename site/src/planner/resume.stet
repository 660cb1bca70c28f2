// Turns the last plan back into a recipe, so that a replan starts from it.
import ../rules/ledger { Delivery, Ledger }
import ../rules/plan { Plan }
import ../rules/steps { Run }
import ../rules/stone { Day, Quality }
import ../rules/yard { Yard }
import ./recipe { Batch, Emptying, Material, Recipe, Wait }

// Returns the plan's recipe with and without its allowances, its waits and the bays that it
// empties. `yard` may have changed since the plan was made, so the things in it are matched by id.
pub fn recipes(previous: Plan, yard: Yard) -> List<Recipe> {
  recipe = recipe_from(previous, yard)
  (allowances, waits) = (allowances_from(previous, yard), waits_from(previous, yard))

  // The first wins a tie, so an order goes back to mixed stone if it no longer needs to take clean.
  or_mixed = allowances.map(it => Delivery { ..it, mixed: it.tons() })
  with_usual_bays: List<Recipe> = [
    Recipe { ..recipe, allowances: or_mixed },
    recipe,
    Recipe { ..recipe, allowances, waits },
    Recipe { ..recipe, waits },
  ]

  emptyings = emptyings_from(previous, yard)
  with_usual_bays + with_usual_bays.map(it => Recipe { ..it, emptyings })
}

fn recipe_from(previous: Plan, yard: Yard) -> Recipe {
  var recipe = Recipe.idle(yard), ledger = Ledger(previous.ledger.yard)
  for step in previous.steps {
    if step is :crush(run) and not yard.is_worked(ledger.day) {
      recipe.on(ledger.day).batches.push(batch_for(run, ledger, yard))
    }

    ledger.apply(step) catch _ { panic("a plan's steps have all passed the ledger") }
    if ledger.setup is some(at) and not yard.is_worked(ledger.day) {
      recipe.on(ledger.day).setup = yard.setup_position(ledger.yard.setups[at].id)
    }
  }

  recipe
}

fn batch_for(run: Run, before: Ledger, yard: Yard) -> Batch {
  supply = before.supply(run.source) else panic("a plan's runs all have a supply")
  material = Material.all.first_where(it => it.feed == supply.feed and it.quality == supply.quality)
    else panic("every supply is a material")
  conveyors = [run.conveyors.fines, run.conveyors.small, run.conveyors.medium, run.conveyors.coarse]
  var batch = Batch { material, lots: run.lots }
  for grade, bay in conveyors {
    id = before.yard.bays[bay else continue].id
    batch.favorites[grade] = yard.bays.find_where(it => it.id == id)
  }

  batch
}

// Allows each order just what it got before, which repeats any keeping back that the plan did.
fn allowances_from(previous: Plan, yard: Yard) -> List<Delivery> {
  yard.orders.map(order => match previous.yard().orders.find_where(it => it.id == order.id) {
    some(at) => previous.ledger.deliveries[at]
    none => Delivery { clean: order.tons, mixed: order.tons }
  })
}

// Has each order wait for the days on which it was loaded before.
fn waits_from(previous: Plan, yard: Yard) -> List<Wait> {
  by_day = Day.all.map(day => previous.deliveries_by(day))
  var waits = List<Wait>()
  for at, order in yard.orders {
    was = previous.yard().orders.find_where(it => it.id == order.id) else continue
    for through in Day.all.filter(day => order.can_wait_through(day)) {
      for quality in Quality.all {
        most = by_day[Int(through)][was].tons_of(quality)
        if by_day[Int(through) + 1][was].tons_of(quality) > most {
          waits.push(Wait { order: at, quality, through, most })
        }
      }
    }
  }

  waits
}

// Has each bay emptied by the day that it was before, in the days since it was last tipped into.
fn emptyings_from(previous: Plan, yard: Yard) -> List<Emptying> {
  var emptyings = List<Emptying>(), ledger = Ledger(previous.ledger.yard)
  var left_alone_from = List.filled(ledger.stocks.size, yard.days_worked())
  for step in previous.steps {
    before = copy ledger.stocks
    ledger.apply(step) catch _ { panic("a plan's steps have all passed the ledger") }
    if yard.is_worked(ledger.day) { continue }
    for at, stock in ledger.stocks {
      if stock.tons > before[at].tons { left_alone_from[at] = Int(ledger.day) + 1 }
      if stock.tons > 0 or before[at].tons == 0 or left_alone_from[at] > Int(ledger.day) {
        continue
      }

      bay = yard.bays.find_where(it => it.id == ledger.yard.bays[at].id) else continue
      from = Day.all[left_alone_from[at]]
      emptyings.push(Emptying { bay, product: stock.product, from, through: ledger.day })
    }
  }

  emptyings
}
