// Checks a plan against the brief, with a plain model that shares no code with the ledger.
import ../rules/steps { Count, Load, Run, Step }
import ../rules/stone { Grade }
import ../rules/yard { Setup, Stock, Yard }

// The model keeps each tipping as a layer of its own, and remembers whether brick could be in it.
// It counts in tenths of a ton.
data Layer { grade: Grade, has_brick: Bool, tenths: Int }

pub data Model {
  yard: Yard,
  piles: List<Int>,
  bays: List<List<Layer>>,
  delivered: List<Int>,
  rejects: Int = 0,
  counted: Int = 0,
  day: Int = 0,
  minutes: Int = 0,
  setup: Int?,
  ran_brick_today: Bool = false,
  screen_changes: Int = 0,
}

// Plays the steps, and fails the test at the first that breaks a rule.
pub fn audit(yard: Yard, steps: [Step]) -> Model {
  var model = Model {
    yard,
    piles: yard.piles.map(pile => pile.tons.units),
    bays: yard.bays.map(bay => opening_layers(bay.opening)),
    delivered: yard.orders.map(_ => 0),
    setup: yard.fitted,
  }

  total = model.total()
  for step in steps {
    match step {
      :fit(at) => model.fit(yard.setups[at])
      :crush(run) => model.crush(run)
      :load(load) => model.load(load)
      :count(count) => model.count(count)
      :next_day => (model.day, model.minutes, model.ran_brick_today) = (model.day + 1, 0, false)
    }

    expect model.total() == total + model.counted
    expect model.minutes <= yard.shifts[model.day].hours * 60
    for at, layers in model.bays {
      expect layers.sum(layer => layer.tenths) <= yard.bays[at].capacity.units
      expect layers.all(it => it.grade == layers[0].grade and it.has_brick == layers[0].has_brick)
    }
  }

  model
}

fn opening_layers(stock: Stock) -> List<Layer> {
  if stock.tons == 0 { return [] }
  has_brick = stock.product.quality == :mixed
  [Layer { grade: stock.product.grade, has_brick, tenths: stock.tons.units }]
}

fn Model.total(self) -> Int {
  in_bays = @bays.sum(layers => layers.sum(layer => layer.tenths))
  @piles.sum() + in_bays + @delivered.sum() + @rejects
}

fn Model.fitted(self) -> Setup? { @yard.setups.first_where(setup => setup.id == @setup) }

fn Model.fit(edit self, setup: Setup) {
  if @fitted()?.screens != setup.screens {
    @screen_changes += 1
    @minutes += @yard.screen_change_minutes
  } else if @fitted()?.gap != setup.gap {
    @minutes += @yard.gap_change_minutes
  }

  @setup = setup.id
}

fn Model.dig(edit self, bay: Size, tenths: Int) -> Layer {
  held = @bays[bay].sum(layer => layer.tenths)
  expect 0 < tenths <= held
  top = copy @bays[bay][0]
  @bays[bay] = if held == tenths { [] } else { [Layer { ..top, tenths: held - tenths }] }
  top
}

fn Model.crush(edit self, run: Run) {
  setup = @fitted() else panic("a run has no setup")
  expect @yard.shifts[@day].pin is :free or @yard.shifts[@day].pin == :setup(setup.id)
  fed = run.lots * 100
  (measured, is_brick) = match run.source {
    :pile(at) => {
      pile = @yard.piles[at]
      @piles[at] -= fed
      expect @piles[at] >= 0 and Int(pile.arrives) <= @day
      if pile.rubble == :brick { (setup.brick, true) } else { (setup.concrete, false) }
    }
    :bay(at) => {
      layer = @dig(at, fed)
      expect layer.grade == :coarse
      (setup.coarse, layer.has_brick)
    }
  }

  shares = measured else panic("a run's yield wasn't measured")
  if is_brick { @ran_brick_today = true }
  @tip(run.conveyors.fines, :fines, fed * shares.fines / 100)
  @tip(run.conveyors.small, :small, fed * shares.small / 100)
  @tip(run.conveyors.medium, :medium, fed * shares.medium / 100)
  @tip(run.conveyors.coarse, :coarse, fed * shares.coarse / 100)
  @rejects += fed * (100 - shares.fines - shares.small - shares.medium - shares.coarse) / 100
  @minutes += (fed * 6 + setup.tons_an_hour - 1) / setup.tons_an_hour
}

fn Model.tip(edit self, bay: Size?, grade: Grade, tenths: Int) {
  if tenths == 0 { return }
  at = bay else panic("stone has nowhere to go")
  @bays[at].push(Layer { grade, has_brick: @ran_brick_today, tenths })
}

fn Model.load(edit self, load: Load) {
  order = @yard.orders[load.order]
  layer = @dig(load.bay, load.tons.units)
  @delivered[load.order] += load.tons.units
  expect layer.grade == order.grade and not (order.needs_clean and layer.has_brick)
  expect Int(order.first_day) <= @day <= Int(order.last_day)
  expect @delivered[load.order] <= order.tons.units
}

// A count keeps the stone's size and any brick. What's found in an empty bay may have brick in it.
fn Model.count(edit self, count: Count) {
  expect @yard.worked is some(worked) and @day <= Int(worked.through)
  top = copy @bays[count.bay].first()
    else Layer { grade: count.product.grade, has_brick: true, tenths: 0 }
  @counted += count.tons.units - @bays[count.bay].sum(layer => layer.tenths)
  found = Layer { ..top, has_brick: top.has_brick or count.found_brick, tenths: count.tons.units }
  @bays[count.bay] = if count.tons == 0 { [] } else { [found] }
}
