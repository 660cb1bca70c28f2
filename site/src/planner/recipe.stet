// A recipe is a rough wish for the week, such as "200 tons of concrete on Monday". Any recipe can
// be followed, since what doesn't fit is left out. So the search can change one freely.
import ../rules/ledger { Delivery }
import ../rules/stone { Day, Product, Quality, Tons }
import ../rules/yard { Feed, Yard }

// What a batch is made from, whichever pile or bay that's in.
pub table Material | feed: Feed | quality: Quality {
  concrete         | :concrete  | :clean
  clean_coarse     | :coarse    | :clean
  brick            | :brick     | :mixed
  mixed_coarse     | :coarse    | :mixed
}

// A batch may take several runs, as when a bay fills up partway through.
// It may name a favorite bay for each size, to use if that's empty and the size needs a new one.
pub data Batch { material: Material, lots: Int, favorites: [Size?; 4] = [none; 4] }

// With no setup, the machine is left as it was the day before.
pub data DayRecipe { setup: Size? = none, batches: List<Batch> = [] }

// By the end of the day `through`, an order has taken no more than `most` of one quality.
pub data Wait { order: Size, quality: Quality, through: Day, most: Tons }

// On the days `from` to `through`, a bay is to be rid of a product, to make room for something
// else. That product is taken from it before any other bay, and is tipped into it only if no other
// will do.
pub data Emptying { bay: Size, product: Product, from: Day, through: Day }

// `days` has only those that haven't been worked, so no recipe can change the others. An order's
// allowance is the most that it may take of each quality in the whole week. Allowances and waits
// are how stone is kept back for an order that needs it more.
pub data Recipe {
  days: List<DayRecipe>,
  allowances: List<Delivery>,
  waits: List<Wait> = [],
  emptyings: List<Emptying> = [],
}

// Returns the recipe for a day that hasn't been worked.
pub fn Recipe.on(self, day: Day) -> edit DayRecipe { @days[Int(day) - @days_worked()] }

// Returns the days that `days` is for, in the same order.
pub fn Recipe.days_left(self) -> [Day] { Day.all[@days_worked()..] }

fn Recipe.days_worked(self) -> Int { Day.all.size - @days.size }

// What a recipe asks of one day. An allowance is the most that an order may have taken by its end.
pub data Wishes { allowances: List<Delivery>, emptyings: List<Emptying> }

pub fn Recipe.wishes_on(self, day: Day) -> Wishes {
  var allowances = copy @allowances
  for wait in @waits {
    if wait.through.is_before(day) { continue }
    edit allowance = allowances[wait.order]
    match wait.quality {
      :clean => allowance.clean = min(allowance.clean, wait.most)
      :mixed => allowance.mixed = min(allowance.mixed, wait.most)
    }
  }

  emptyings = @emptyings.filter(it => Int(it.from) <= Int(day) <= Int(it.through))
  Wishes { allowances, emptyings }
}

// Crushes nothing, and fills what orders it can from stock.
pub fn Recipe.idle(yard: Yard) -> Recipe {
  Recipe {
    days: List.filled(yard.shifts.size - yard.days_worked(), DayRecipe {}),
    allowances: yard.orders.map(order => Delivery { clean: order.tons, mixed: order.tons }),
  }
}
