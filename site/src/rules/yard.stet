// All that the yard manager enters: his piles, bays, setups, orders and working week.
import fields { Fields }
import json { Json }
import ./steps { Step }
import ./stone { Day, Grade, Product, Quality, Tons, Weight }
import ./worked_day { WorkedDay }
import ./yields { Yield }

pub type Name = Text where not it.is_blank(), "Enter a name."

// What the crusher is fed. Coarse stone comes from a bay, and the others from a pile of rubble.
pub table Feed | label: Str {
  concrete     | "Concrete"
  brick        | "Brick"
  coarse       | "Coarse again"
}

pub table Rubble | label: Str | feed: Feed | quality: Quality {
  concrete       | "Concrete" | :concrete  | :clean
  brick          | "Brick"    | :brick     | :mixed
}

// A pile can be crushed from the morning of the day that it arrives.
pub data Pile { key id: Int, name: Name, rubble: Rubble, tons: Weight, arrives: Day = :monday }

// What's in a bay. At zero tons the bay is empty, and its product means nothing.
pub data Stock { product: Product, tons: Tons }

// A form starts from this, and stone is safer taken for mixed until someone says that it's clean.
pub const no_stock = Stock { product: Product { grade: :medium, quality: :mixed }, tons: 0 }

pub fn Stock.tons_of(self, product: Product) -> Tons {
  if @product == product { @tons } else { 0 }
}

pub fn Stock.can_take(self, product: Product) -> Bool { @tons == 0 or @product == product }

pub fn Stock.is_clean(self) -> Bool { @tons > 0 and @product.quality == :clean }

// What a count of this stock is a count of. `named` is the size of any stone found in an empty bay.
pub fn Stock.counted_as(self, named: Grade, found_brick: Bool) -> Product {
  if @tons == 0 { return Product { grade: named, quality: :mixed } }
  if found_brick { Product { ..@product, quality: :mixed } } else { @product }
}

pub data Bay { key id: Int, name: Name, capacity: Weight, opening: Stock = no_stock }
  where 0 <= opening.tons <= capacity, "The stock has to be from 0 to what the bay holds."

// The sets of screens that the yard owns. Swapping one for another is the slow part of a change.
pub table Screens | label: Str {
  a               | "A"
  b               | "B"
  c               | "C"
  d               | "D"
  e               | "E"
  f               | "F"
}

pub type Gap = Int where 1 <= it <= 500, "Enter from 1 to 500 mm."
pub type Rate = Int where 1 <= it <= 2000, "Enter from 1 to 2,000 tons an hour."

// One way to set the machine up. It's never given a feed whose yield hasn't been measured.
pub data Setup {
  key id: Int,
  name: Name,
  screens: Screens,
  gap: Gap,
  tons_an_hour: Rate,
  concrete: Yield? = none,
  brick: Yield? = none,
  coarse: Yield? = none,
}

pub fn Setup.yield_of(self, feed: Feed) -> Yield? {
  match feed {
    :concrete => @concrete
    :brick => @brick
    :coarse => @coarse
  }
}

// An order can be collected on any of its days, and in several loads.
pub data Order {
  key id: Int,
  customer: Name,
  grade: Grade,
  needs_clean: Bool,
  tons: Weight,
  first_day: Day,
  last_day: Day,
  is_rush: Bool = false,
} where Int(first_day) <= Int(last_day), "The last day is before the first."

pub fn Order.accepts(self, product: Product) -> Bool {
  product.grade == @grade and (product.quality == :clean or not @needs_clean)
}

// Says what's wanted, as in "Clean small" or "Any small".
pub fn Order.wanted(self) -> Text { "{if @needs_clean { "Clean" } else { "Any" }} {@grade.name}" }

pub fn Order.days(self) -> Text {
  if @first_day == @last_day { @first_day.label } else { "{@first_day.short} to {@last_day.short}" }
}

pub fn Order.is_open(self, day: Day) -> Bool { Int(@first_day) <= Int(day) <= Int(@last_day) }

// Whether the order could be loaded by a day, and could also be loaded after it.
pub fn Order.can_wait_through(self, day: Day) -> Bool { @is_open(day) and day != @last_day }

// What the manager has fixed for a day. A setup is named by its id.
pub type Pin = free | idle | setup(Int)

pub const max_hours = 16
pub const max_minutes = max_hours * 60

pub type Hours = Int where 0 <= it <= max_hours
pub type Minutes = Int where 0 <= it <= max_minutes

pub type ChangeLimit = Int where 0 <= it <= 6

pub data Shift { hours: Hours = 8, pin: Pin = :free }

// What the crew has already done: the week's steps, up to the evening of the day `through`.
// `entered` has those of the days that didn't just go as planned, in order, and `steps` agrees with
// it.
pub data Worked { through: Day, steps: List<Step>, entered: List<WorkedDay> = [] }

pub data Yard {
  piles: List<Pile> = [],
  bays: List<Bay> = [],
  setups: List<Setup> = [],
  orders: List<Order> = [],
  shifts: [Shift; 6] = [Shift {}; 6],
  // The id of the setup that's on the machine when the week starts.
  fitted: Int? = none,
  screen_change_minutes: Minutes = 120,
  gap_change_minutes: Minutes = 20,
  // With no limit, the screens are changed as often as the orders need.
  max_screen_changes: ChangeLimit? = none,
  // The other fields still describe the whole week, from Monday morning.
  worked: Worked? = none,
}

pub Feed is Json
pub Rubble is Json
pub Pile is Json
pub Stock is Json
pub Bay is Json
pub Screens is Json
pub Setup is Json
pub Order is Json
pub Pin is Json
pub Shift is Json
pub Worked is Json
pub Yard is Json

pub Pile is Fields
pub Bay is Fields
pub Setup is Fields
pub Order is Fields

pub fn Yard.shift(self, day: Day) -> Shift { @shifts[Int(day)] }

pub fn Yard.days_worked(self) -> Size {
  if @worked is some(worked) { Int(worked.through) + 1 } else { 0 }
}

pub fn Yard.is_worked(self, day: Day) -> Bool { Int(day) < @days_worked() }

pub fn Yard.entered(self) -> [WorkedDay] {
  if @worked is some(worked) { worked.entered } else { [] }
}

// Returns none once the whole week has been worked.
pub fn Yard.first_day_left(self) -> Day? { Day.all.get(@days_worked()) }

pub fn Yard.setup_position(self, id: Int) -> Size? { @setups.find_where(setup => setup.id == id) }

// Whether any setup has been measured to make what the order takes.
pub fn Yard.has_setup_for(self, order: Order) -> Bool {
  feeds = Feed.all.filter(feed => feed != :brick or not order.needs_clean)
  @setups.any(
    setup => feeds.any(feed => setup.yield_of(feed) is some(it) and it.percent(order.grade) > 0)
  )
}

// Whether this is the `earlier` yard, apart from any days that its orders have gained.
pub spec fn Yard.has_just_more_days_than(self, earlier: Yard) -> Bool {
  Yard { ..self, orders: earlier.orders } == earlier
    and @orders.size == earlier.orders.size
    and every at, was in earlier.orders {
      order = @orders[at]
      (order.id, order.grade, order.needs_clean, order.tons, order.is_rush)
          == (was.id, was.grade, was.needs_clean, was.tons, was.is_rush)
        and order.customer == was.customer
        and Int(order.first_day) <= Int(was.first_day)
        and Int(order.last_day) >= Int(was.last_day)
    }
}

// Whether the day's pin lets the machine use this setup.
pub fn Yard.allows(self, day: Day, setup: Setup) -> Bool {
  match @shift(day).pin {
    :free => true
    :idle => false
    :setup(id) => id == setup.id
  }
}

test "a clean order takes only clean stone of its size, and any other takes either quality" {
  clean = Order {
    id: 1,
    customer: "Ash",
    grade: :small,
    needs_clean: true,
    tons: 10,
    first_day: :tuesday,
    last_day: :wednesday,
  }

  expect clean.accepts(Product { grade: :small, quality: :clean })
  expect not clean.accepts(Product { grade: :small, quality: :mixed })
  expect not clean.accepts(Product { grade: :medium, quality: :clean })
  expect Order { ..clean, needs_clean: false }.accepts(Product { grade: :small, quality: :mixed })
  expect Day.all.filter(day => clean.is_open(day)) == [:tuesday, :wednesday]
}
