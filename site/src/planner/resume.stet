// Turns the last plan back into a recipe, so that a replan starts from it.
import ../rules/ledger { Delivery, Ledger }
import ../rules/plan { Plan }
import ../rules/steps { Run, Step }
import ../rules/stone { Day, Quality }
import ../rules/yard { Yard }
import ./recipe { Batch, Emptying, Material, Recipe, Wait }

// Returns the recipes that a search starts from. They all have the plan's setups and runs. Its
// steps don't show whether stone was kept back on purpose, or whether the reason still holds, so
// there's a recipe for each guess. `yard` may have changed since the plan was made, so the things
// in it are matched by id.
pub fn recipes(previous: Plan, yard: Yard) -> List<Recipe> {
  recipe = recipe_from(previous, yard)
  (allowances, waits) = (allowances_from(previous, yard), waits_from(previous, yard))
  or_mixed = allowances.map(it => Delivery { ..it, mixed: it.tons() })
  with_usual_bays: List<Recipe> = [
    // Each order may take mixed stone in place of the clean that it had. The first recipe wins a
    // tie, so an order goes back to mixed if it no longer needs to take clean.
    Recipe { ..recipe, allowances: or_mixed },
    // Nothing is kept back, in case the change has done away with the need.
    recipe,
    // Each order gets what it had and no sooner, which is the nearest to the plan itself.
    Recipe { ..recipe, allowances, waits },
    // Orders wait as they did, but one that has grown or was short may then take more.
    Recipe { ..recipe, waits },
  ]

  // The usual choice of bays may not repeat the plan, so each is tried with its emptyings too.
  emptyings = emptyings_from(previous, yard)
  with_usual_bays + with_usual_bays.map(it => Recipe { ..it, emptyings })
}

// Calls `visit` with each step on a day that `yard` has left, and the ledgers before and after it.
fn retrace(previous: Plan, yard: Yard, visit: fn(Step, Ledger, Ledger)) {
  // One ledger follows a step behind the other, which is cheaper than a copy at every step.
  var before = Ledger(previous.ledger.yard), after = Ledger(previous.ledger.yard)
  for step in previous.steps {
    {
      after.apply(step)
      if not yard.is_worked(after.day) { visit(step, before, after) }
      before.apply(step)
    } catch _ {
      panic("a plan's steps have all passed the ledger")
    }
  }
}

// Has each day's setup and runs, and keeps nothing back.
fn recipe_from(previous: Plan, yard: Yard) -> Recipe {
  var recipe = Recipe.idle(yard)
  retrace(previous, yard, (step, before, after) => {
    edit today = recipe.on(after.day)
    if step is :crush(run) { today.batches.push(batch_for(run, before, yard)) }
    if after.setup is some(at) { today.setup = yard.setup_position(after.yard.setups[at].id) }
  })

  recipe
}

fn batch_for(run: Run, before: Ledger, yard: Yard) -> Batch {
  supply = before.supply(run.source) else panic("a plan's runs all have a supply")
  material = Material.all.first_where(it => it.feed == supply.feed and it.quality == supply.quality)
    else panic("every supply is a material")
  conveyors = [run.conveyors.fines, run.conveyors.small, run.conveyors.medium, run.conveyors.coarse]
  var batch = Batch { material, lots: run.lots }
  for grade, bay in conveyors {
    id = before.yard.bays[bay else continue].id
    batch.favorites[grade] = yard.bays.find_where(it => it.id == id)
  }

  batch
}

// Allows each order just what it got before, which repeats any keeping back that the plan did.
fn allowances_from(previous: Plan, yard: Yard) -> List<Delivery> {
  yard.orders.map(order => match previous.yard().orders.find_where(it => it.id == order.id) {
    some(at) => previous.ledger.deliveries[at]
    none => Delivery { clean: order.tons, mixed: order.tons }
  })
}

// Has each order wait for the days on which it was loaded before.
fn waits_from(previous: Plan, yard: Yard) -> List<Wait> {
  by_day = Day.all.map(day => previous.deliveries_by(day))
  var waits = List<Wait>()
  for at, order in yard.orders {
    was = previous.yard().orders.find_where(it => it.id == order.id) else continue
    for through in Day.all.filter(day => order.can_wait_through(day)) {
      for quality in Quality.all {
        most = by_day[Int(through)][was].tons_of(quality)
        if by_day[Int(through) + 1][was].tons_of(quality) > most {
          waits.push(Wait { order: at, quality, through, most })
        }
      }
    }
  }

  waits
}

// Has each bay emptied by the day that it was before, in the days since it was last tipped into.
fn emptyings_from(previous: Plan, yard: Yard) -> List<Emptying> {
  var emptyings = List<Emptying>()
  var left_alone_from = List.filled(previous.yard().bays.size, yard.days_worked())
  retrace(previous, yard, (_, before, after) => {
    today = Int(after.day)
    for at, stock in after.stocks {
      had = before.stocks[at].tons
      if stock.tons > had { left_alone_from[at] = today + 1 }
      if stock.tons > 0 or had == 0 or left_alone_from[at] > today { continue }
      bay = yard.bays.find_where(it => it.id == after.yard.bays[at].id) else continue
      from = Day.all[left_alone_from[at]]
      emptyings.push(Emptying { bay, product: stock.product, from, through: after.day })
    }
  })

  emptyings
}
