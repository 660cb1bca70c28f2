import ../rules/samples { order, small_yard, stock }
import ../rules/yard { Order }
import ../rules/yields { Yield }
import ./recipe { Emptying, Wait }

fn on_monday(yard: Yard, batches: List<Batch>) -> Outcome {
  var recipe = Recipe.idle(yard)
  recipe.days[0].batches = batches
  Site(Frozen.of(yard)).follow(recipe)
}

test "a batch moves on to another bay, and stops when there's none" {
  outcome = on_monday(small_yard(), [Batch { material: :concrete, lots: 100 }])
  expect outcome.recipe.days[0].batches == [Batch { material: :concrete, lots: 40 }]
  expect outcome.plan.ledger.stocks.map(it => it.tons) == [100, 100, 100, 60]
}

test "trucks make room, so that an order can be larger than any bay" {
  yard = Yard {
    ..small_yard(),
    orders: [order(1, 240, :clean, :coarse), order(2, 150, :clean, :medium)],
  }

  outcome = on_monday(yard, [Batch { material: :concrete, lots: 100 }])
  expect outcome.recipe.days[0].batches[0].lots == 48  // That's eight hours' work.
  expect outcome.plan.tons_short() == 0
}

test "a rush order is loaded first, and mixed stone goes before clean" {
  var yard = small_yard()
  yard.bays[0].opening = stock(30, :clean, :small)
  yard.bays[1].opening = stock(30, :mixed, :small)
  yard.orders = [
    order(1, 40, :clean, :small),
    Order { ..order(2, 40, :mixed, :small), is_rush: true },
  ]
  expect on_monday(yard, []).plan.ledger.deliveries
    == [Delivery { clean: 20 }, Delivery { clean: 10, mixed: 30 }]
}

test "an allowance keeps stone back for a later order" {
  var yard = small_yard()
  yard.bays[0].opening = stock(50, :clean, :small)
  yard.orders = [
    order(1, 40, :clean, :small),
    Order { ..order(2, 40, :clean, :small), first_day: :friday },
  ]
  var recipe = Recipe.idle(yard)
  recipe.allowances[0].clean = 10
  expect Site(Frozen.of(yard)).follow(recipe).plan.ledger.deliveries.map(it => it.clean) == [10, 40]
}

test "a pin overrides the recipe" {
  var yard = small_yard()
  yard.shifts[0].pin = :setup(23)
  outcome = on_monday(yard, [Batch { material: :concrete, lots: 10 }])
  expect outcome.plan.steps[0] == :fit(2)
  expect outcome.plan.ledger.stocks.has(stock(70, :clean, :small))
}

test "a wait keeps stone back through its day, and the order takes the rest after that" {
  var yard = small_yard()
  yard.bays[0].opening = stock(70, :clean, :small)
  yard.orders = [
    order(1, 60, :clean, :small),
    Order { ..order(2, 20, :clean, :small), first_day: :tuesday, last_day: :tuesday },
  ]
  var recipe = Recipe.idle(yard)
  recipe.waits = [Wait { order: 0, quality: :clean, through: :tuesday, most: 10 }]
  plan = Site(Frozen.of(yard)).follow(recipe).plan
  expect Day.all[..3].map(day => plan.deliveries_by(day).map(it => it.clean))
    == [[10, 0], [10, 20], [50, 20]]
}

// Bay 2 has more coarse stone than Bay 1, and is to be emptied through Tuesday.
fn emptying_bay_2(edit yard: Yard) -> Recipe {
  yard.bays[0].opening = stock(20, :clean, :coarse)
  yard.bays[1].opening = stock(50, :clean, :coarse)
  product = yard.bays[1].opening.product
  Recipe {
    ..Recipe.idle(yard),
    emptyings: [Emptying { bay: 1, product, from: :monday, through: :tuesday }],
  }
}

fn tons_left(yard: Yard, recipe: Recipe) -> List<Tons> {
  Site(Frozen.of(yard)).follow(recipe).plan.ledger.stocks.map(it => it.tons)
}

test "trucks are loaded first from a bay that's being emptied, but only on those days" {
  var yard = small_yard()
  yard.orders = [
    order(1, 30, :mixed, :coarse),
    Order { ..order(2, 5, :clean, :coarse), first_day: :wednesday },
  ]
  recipe = emptying_bay_2(edit yard)
  expect tons_left(yard, recipe) == [15, 20, 0, 0]
}

test "coarse stone is crushed again first from a bay that's being emptied" {
  var yard = small_yard()
  yard.setups[0].coarse = Yield { fines: 0, small: 0, medium: 90, coarse: 0 }
  var recipe = emptying_bay_2(edit yard)
  recipe.days[0].batches = [Batch { material: :clean_coarse, lots: 5 }]
  expect tons_left(yard, recipe) == [20, 0, 45, 0]
}

test "a bay that's being emptied is topped up only once no other will do" {
  var yard = small_yard()
  var recipe = emptying_bay_2(edit yard)
  recipe.days[0].batches = [Batch { material: :concrete, lots: 20 }]
  expect tons_left(yard, recipe) == [100, 50, 80, 20]
  yard.bays.truncate(3)
  expect tons_left(yard, recipe) == [100, 70, 80]
}
