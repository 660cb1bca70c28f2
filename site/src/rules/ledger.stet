// The yard at one moment of the week. Every plan is played through a Ledger, a step at a time, and
// a step that would break a rule is refused. So the planner can be as clever as it likes, and needs
// no proof of its own.
import ./allowed { is_allowed, minutes_for }
import ./bays
import ./steps { Count, Load, Refusal, Run, Source, Step }
import ./stone { Day, Grade, Product, Quality, Tons }
import ./yard { Bay, Feed, Pile, Setup, Stock, Yard }
import ./yields { Lots, Yield, tons_in }

// What has been driven away for one order.
pub data Delivery { clean: Tons = 0, mixed: Tons = 0 }

pub fn Delivery.tons(self) -> Tons { @clean + @mixed }

pub fn Delivery.tons_of(self, quality: Quality) -> Tons {
  if quality == :clean { @clean } else { @mixed }
}

pub type Ledger {
  pub readonly yard: Frozen<Yard>,
  pub readonly day: Day = :monday,
  // How long the machine has been busy today.
  pub readonly minutes: Int = 0,
  pub readonly setup: Size?,
  // Brick lingers in the machine until it's swept out at night.
  pub readonly has_brick_inside: Bool = false,
  pub readonly piles: List<Pile>,
  pub readonly stocks: List<Stock>,
  pub readonly deliveries: List<Delivery>,
  pub readonly rejects: Tons = 0,
  pub readonly screen_changes: Int = 0,
  // What the counts have added. Each takes away what its bay held, and adds what was found there.
  pub readonly counted: List<Stock> = [],
}
  claim @piles.size == @yard.piles.size and @deliveries.size == @yard.orders.size
  claim if @setup is some(at) { at < @yard.setups.size }
  // No bay overflows, or gives more than it has.
  claim bays.all_fit(@stocks, @yard.bays)
  // The machine never works past the end of its shift.
  claim 0 <= @minutes <= @yard.shift(@day).hours * 60
  // Only a pile's weight ever changes, and not before the day that it arrives.
  claim every i in 0..@piles.size {
    @piles[i] == Pile { ..@yard.piles[i], tons: @piles[i].tons }
      and (Int(@day) >= Int(@piles[i].arrives) or @piles[i].tons == @yard.piles[i].tons)
  }
  // No order gets more than it asked for, and an order for clean concrete gets nothing mixed.
  claim every i in 0..@deliveries.size {
    @deliveries[i].clean >= 0
      and @deliveries[i].mixed >= 0
      and @deliveries[i].clean + @deliveries[i].mixed <= @yard.orders[i].tons
      and (@deliveries[i].mixed == 0 or not @yard.orders[i].needs_clean)
  }
  // Every ton that the week began with is in a pile, in a bay, delivered or rejected, apart from
  // what the counts have gained or lost.
  claim rubble_in(@piles)
      + bays.total_in(@stocks)
      + @deliveries.sum(it => it.clean.units + it.mixed.units)
      + @rejects.units
    == rubble_in(@yard.piles)
      + bays.total_in(@yard.bays.map(bay => bay.opening))
      + bays.total_in(@counted)
  // Brick never turns into clean stone: there's never more that's clean than the week began with
  // and the counts of clean bays have added.
  claim concrete_in(@piles) + bays.clean_in(@stocks) + @deliveries.sum(it => it.clean.units)
    <= concrete_in(@yard.piles)
      + bays.clean_in(@yard.bays.map(bay => bay.opening))
      + bays.clean_in(@counted)

pub spec fn rubble_in(piles: [Pile]) -> Int { piles.sum(pile => pile.tons.units) }

pub spec fn concrete_in(piles: [Pile]) -> Int {
  piles.sum(pile => if pile.rubble == :concrete { pile.tons.units } else { 0 })
}

// Returns the yard as it stands on Monday morning.
pub fn Ledger.new(yard: Frozen<Yard>) -> Ledger {
  claim result.yard == yard and result.day == :monday and result.minutes == 0
  claim result.piles == yard.piles and result.stocks == yard.bays.map(bay => bay.opening)
  claim every delivery in result.deliveries { delivery.clean == 0 and delivery.mixed == 0 }
  claim result.rejects == 0 and result.screen_changes == 0 and not result.has_brick_inside
  claim result.counted.is_empty()
  claim match result.setup {
    some(at) => yard.fitted == yard.setups[at].id
    none => every setup in yard.setups { yard.fitted != setup.id }
  }

  Ledger {
    yard,
    setup: if yard.fitted is some(id) { yard.setup_position(id) } else { none },
    piles: yard.piles,
    stocks: yard.bays.map(bay => bay.opening),
    deliveries: List.filled(yard.orders.size, Delivery {}),
  }
}

pub fn Ledger.apply(edit self, step: Step) {
  claim succeeds == is_allowed(old self, step)
  claim if fails { identical(self, old self) }

  // Each step takes the time that was entered for it, and each day starts afresh.
  claim if succeeds {
    @minutes == if step is :next_day { 0 } else { old @minutes + minutes_for(old self, step) }
  }

  // Only the night's sweeping gets brick out of the machine.
  claim if old @has_brick_inside and step is not :next_day { @has_brick_inside }

  // A bay has to be emptied before it holds another product, unless a count finds brick in it.
  claim every i in 0..@stocks.size {
    was = (old @stocks)[i]
    was.tons == 0
      or @stocks[i].product == was.product
      or (step is :count(count)
        and count.bay == i
        and count.found_brick
        and @stocks[i].product == Product { ..was.product, quality: :mixed })
  }

  // Only a count adds or loses stone, and only on a day that has been worked.
  claim @counted == old @counted or (step is :count(_) and @yard.is_worked(@day))

  // No step changes what was entered.
  claim @yard == old @yard

  // A change of setup or a new day moves no stone.
  claim if step is :fit(_) | :next_day {
    @piles == old @piles
      and @stocks == old @stocks
      and @deliveries == old @deliveries
      and @rejects == old @rejects
  }

  // A load touches only its own bay and its own order.
  claim if step is :load(load) {
    @piles == old @piles
      and @rejects == old @rejects
      and (every i in 0..@stocks.size { i == load.bay or @stocks[i] == (old @stocks)[i] })
      and every i in 0..@deliveries.size {
        i == load.order or @deliveries[i] == (old @deliveries)[i]
      }
  }

  // A run fills no order, and touches no pile but the one that it's fed from.
  claim if step is :crush(run) {
    @deliveries == old @deliveries
      and every i in 0..@piles.size { run.source == :pile(i) or @piles[i] == (old @piles)[i] }
  }

  // A count touches only its own bay.
  claim if step is :count(count) {
    @piles == old @piles
      and @deliveries == old @deliveries
      and @rejects == old @rejects
      and every i in 0..@stocks.size { i == count.bay or @stocks[i] == (old @stocks)[i] }
  }

  // The day, the setup and the brick in the machine each change only by their own steps.
  claim Int(@day) == Int(old @day) + (if succeeds and step is :next_day { 1 } else { 0 })
  claim @setup == if succeeds and step is :fit(setup) { some(setup) } else { old @setup }
  claim if step is :fit(_) | :load(_) | :count(_) { @has_brick_inside == old @has_brick_inside }
  claim if succeeds and step is :next_day { not @has_brick_inside }

  match step {
    :fit(setup) => @fit(setup)
    :crush(run) => @crush(run)
    :load(load) => @load(load)
    :count(count) => @count(count)
    :next_day => @next_day()
  }
}

pub fn Ledger.minutes_left(self) -> Int { @yard.shift(@day).hours * 60 - @minutes }

pub fn Ledger.owed(self, order: Size) -> Tons {
  @yard.orders[order].tons - @deliveries[order].tons()
}

fn Ledger.next_day(edit self) {
  if @skips_pin(@day) { fail Refusal.against_pin }
  @day = @day.next() else fail Refusal.week_is_over
  @minutes = 0
  @has_brick_inside = false
}

pub fn Ledger.can_end_week(self) -> Bool {
  claim result == allowed.may_end_week(self)

  Day.all.all(day => day.is_before(@day) or not @skips_pin(day))
}

pub fn Ledger.skips_pin(self, day: Day) -> Bool {
  :setup(id) = @yard.shift(day).pin else return false
  pinned = @yard.setup_position(id) else return false
  @setup != pinned and @minutes_to_fit(pinned) <= @yard.shift(day).hours * 60
}

// An empty machine has no screens, so its first setup counts as a change.
pub fn Ledger.needs_other_screens(self, setup: Setup) -> Bool {
  fitted = @setup else return true
  @yard.setups[fitted].screens != setup.screens
}

pub fn Ledger.minutes_to_fit(self, position: Size) -> Int {
  setup = @yard.setups[position]
  if @needs_other_screens(setup) { return @yard.screen_change_minutes }
  if @setup is some(fitted) and @yard.setups[fitted].gap == setup.gap { return 0 }
  @yard.gap_change_minutes
}

// The machine is set up first thing in the morning, or not at all.
fn Ledger.fit(edit self, position: Size) {
  claim if fails { identical(self, old self) } else { @setup == position }
  claim if succeeds { @yard.allows(@day, @yard.setups[position]) }

  setup = @yard.setups.get(position) else fail Refusal.no_such_thing
  if @minutes > 0 { fail Refusal.day_has_begun }
  if not @yard.allows(@day, setup) { fail Refusal.against_pin }
  minutes = @minutes_to_fit(position)
  if minutes > @minutes_left() { fail Refusal.out_of_time }

  if @needs_other_screens(setup) { @screen_changes += 1 }
  @minutes += minutes
  @setup = position
}

// What a source has to offer right now.
pub data Supply { feed: Feed, quality: Quality, tons: Tons }

// Returns none for a pile that hasn't arrived, or a bay that doesn't hold coarse stone.
pub fn Ledger.supply(self, source: Source) -> Supply? {
  match source {
    :pile(at) => {
      pile = try @piles.get(at)
      if @day.is_before(pile.arrives) { return none }
      Supply { feed: pile.rubble.feed, quality: pile.rubble.quality, tons: pile.tons }
    }
    :bay(at) => {
      stock = try @stocks.get(at)
      if stock.product.grade != :coarse { return none }
      Supply { feed: :coarse, quality: stock.product.quality, tons: stock.tons }
    }
  }
}

pub fn Ledger.quality_made_from(self, supply: Supply) -> Quality {
  if @has_brick_inside { :mixed } else { supply.quality }
}

pub fn minutes_to_crush(setup: Setup, lots: Lots) -> Int {
  (lots * 600).ceil_div(setup.tons_an_hour)
}

// The yield that was entered for this source, on the setup that's fitted. It reads the yard's own
// fields, so that a slip in the lookups that a run uses can't change the claims as well.
pub spec fn Ledger.measured_for(self, source: Source) -> Yield? {
  setup = try @yard.setups.get(try @setup)
  :pile(at) = source else return setup.coarse
  if (try @yard.piles.get(at)).rubble == :brick { setup.brick } else { setup.concrete }
}

pub spec fn Ledger.is_brick_in(self, source: Source) -> Bool {
  match source {
    :pile(at) => at < @piles.size and @piles[at].rubble == :brick
    :bay(at) => at < @stocks.size and @stocks[at].product.quality == :mixed
  }
}

fn Ledger.crush(edit self, run: Run) {
  claim if fails { identical(self, old self) }

  // No run uses material before it exists.
  claim if succeeds {
    match run.source {
      :pile(at) => Int(@day) >= Int(@piles[at].arrives)
        and @piles[at].tons.units == (old @piles)[at].tons.units - run.lots * 100
      :bay(at) => (old @stocks)[at].product.grade == :coarse
        and (old @stocks)[at].tons.units >= run.lots * 100
    }
  }

  // If a run includes brick, or follows one that did on the same day, every bay that it adds to
  // holds mixed stone, and the machine has brick in it afterward.
  spec includes_brick = old @has_brick_inside or old @is_brick_in(run.source)
  claim if succeeds { @has_brick_inside == includes_brick }
  claim if succeeds and includes_brick {
    every i in 0..@stocks.size {
      @stocks[i].tons <= (old @stocks)[i].tons or @stocks[i].product.quality == :mixed
    }
  }

  // Each size goes to a bay that holds just that size, and is clean only if no brick was included.
  // That covers the bay that the run is fed from, which may lose more than it gains.
  claim if succeeds and @measured_for(run.source) is some(measured) {
    quality = if includes_brick { Quality.mixed } else { Quality.clean }
    every i in 0..@stocks.size {
      every grade: Grade {
        bays.share_into(i, grade, run, measured) == 0
          or @stocks[i].product == Product { grade, quality }
      }
    }
  }

  // The bays and the rejects gain just what the setup was measured to make from this feed.
  claim if succeeds {
    @measured_for(run.source) is some(measured)
      and @rejects.units
        == (old @rejects).units
          + run.lots * (100 - measured.fines - measured.small - measured.medium - measured.coarse)
      and every i in 0..@stocks.size {
        @stocks[i].tons.units
          == (old @stocks)[i].tons.units
            - bays.taken_from(i, run)
            + bays.tipped_into(i, run, measured)
      }
  }

  // A run keeps to the day's pin.
  claim if succeeds { @setup is some(at) and @yard.allows(@day, @yard.setups[at]) }

  setup = @yard.setups[@setup else fail Refusal.no_setup]
  if not @yard.allows(@day, setup) { fail Refusal.against_pin }
  supply = @supply(run.source) else fail Refusal.not_there
  fed = tons_in(run.lots)
  if fed > supply.tons { fail Refusal.not_there }
  measured = setup.yield_of(supply.feed) else fail Refusal.not_measured
  minutes = minutes_to_crush(setup, run.lots)
  if minutes > @minutes_left() { fail Refusal.out_of_time }

  quality = @quality_made_from(supply)
  stocks = bays.after_run(@stocks, @yard.bays, run, measured, quality)
  if run.source is :pile(at) { @piles[at].tons -= fed }
  @stocks = stocks
  @rejects += measured.rejected(run.lots)
  @minutes += minutes
  @has_brick_inside = quality == :mixed
}

fn Ledger.load(edit self, load: Load) {
  claim if fails { identical(self, old self) }

  // A load is of the size that was ordered, and on one of the order's days. For an order of clean
  // concrete, it comes from a bay of clean stone.
  claim if succeeds {
    order = @yard.orders[load.order]
    product = (old @stocks)[load.bay].product
    product.grade == order.grade
      and (product.quality == :clean or not order.needs_clean)
      and Int(order.first_day) <= Int(@day) <= Int(order.last_day)
  }

  // What the order gains is what the bay loses, and it's booked as the quality that it is.
  claim if succeeds {
    (had, has) = ((old @deliveries)[load.order], @deliveries[load.order])
    clean = if (old @stocks)[load.bay].product.quality == :clean { load.tons.units } else { 0 }
    load.tons > 0
      and has.clean.units == had.clean.units + clean
      and has.mixed.units == had.mixed.units + load.tons.units - clean
      and @stocks[load.bay].tons.units == (old @stocks)[load.bay].tons.units - load.tons.units
  }

  order = @yard.orders.get(load.order) else fail Refusal.no_such_thing
  stock = @stocks.get(load.bay) else fail Refusal.no_such_thing
  if not order.is_open(@day) { fail Refusal.order_not_open }
  if load.tons <= 0 or load.tons > stock.tons { fail Refusal.not_there }
  if not order.accepts(stock.product) { fail Refusal.wrong_product }
  if load.tons > @owed(load.order) { fail Refusal.more_than_ordered }

  match stock.product.quality {
    :clean => @deliveries[load.order].clean += load.tons
    :mixed => @deliveries[load.order].mixed += load.tons
  }

  @stocks[load.bay].tons -= load.tons
}

fn Ledger.count(edit self, count: Count) {
  claim if fails { identical(self, old self) }

  // The bay then holds just what was counted, whatever it held before.
  claim if succeeds { @stocks[count.bay].tons == count.tons }
  claim if succeeds and count.tons > 0 { @stocks[count.bay].product == count.product }

  // Each product is booked with just what the bay gained or lost of it.
  claim if succeeds {
    (was, now) = ((old @stocks)[count.bay], @stocks[count.bay])
    every product: Product {
      @counted.sum(it => it.tons_of(product).units)
        == (old @counted).sum(it => it.tons_of(product).units)
          + now.tons_of(product).units
          - was.tons_of(product).units
    }
  }

  // Stone is only counted as clean in a bay that had clean stone of that size.
  claim if succeeds and count.tons > 0 and @stocks[count.bay].product.quality == :clean {
    (old @stocks)[count.bay].tons > 0
      and (old @stocks)[count.bay].product == @stocks[count.bay].product
  }

  held = copy @stocks.get(count.bay) else fail Refusal.no_such_thing
  if not @yard.is_worked(@day) { fail Refusal.not_worked }
  if count.tons > @yard.bays[count.bay].capacity { fail Refusal.overflow }
  if count.tons > 0 and count.product != held.counted_as(count.product.grade, count.found_brick) {
    fail Refusal.other_product
  }

  found = Stock {
    product: if count.tons > 0 { count.product } else { held.product },
    tons: count.tons,
  }

  @counted.push(Stock { ..held, tons: -held.tons })
  @counted.push(found)
  @stocks[count.bay] = found
}
