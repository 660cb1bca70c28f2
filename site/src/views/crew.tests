// A crew that has only the printed run sheet and the yard. It does what each line says, and fails
// the test if that can't be done or would break a rule. It never sees the plan or the ledger.
import ../rules/stone { Day, Grade, Tons }
import ../rules/yard { Setup, Yard }
import ../rules/yields { Yield }

// What's in a bay, by the words that the sheet has for it.
pub data Heap { quality: Text, grade: Text, tons: Tons }

pub data Crew {
  yard: Yard,
  piles: List<Tons>,
  bays: List<Heap>,
  loaded: List<Tons>,
  setup: Setup?,
  rejects: Tons = 0,
  screen_changes: Int = 0,
  // Only a line that says to sweep gets the brick out.
  has_brick_inside: Bool = false,
}

pub fn Crew.new(yard: Yard) -> Crew {
  Crew {
    yard,
    piles: yard.piles.map(pile => Tons.units(pile.tons.units)),
    bays: yard.bays.map(bay => Heap {
      quality: bay.opening.product.quality.name,
      grade: bay.opening.product.grade.name,
      tons: bay.opening.tons,
    }),
    loaded: yard.orders.map(_ => Tons.units(0)),
    setup: yard.setups.first_where(setup => yard.fitted == setup.id),
  }
}

// Names everything by one word that ends in its position, and gives it an id that a file could
// have.
pub fn with_plain_names(take yard: Yard) -> Yard {
  for at, edit pile in yard.piles { (pile.id, pile.name) = (pile.id + 1, "pile-{at}") }
  for at, edit bay in yard.bays { (bay.id, bay.name) = (bay.id + 1, "bay-{at}") }
  for at, edit setup in yard.setups { (setup.id, setup.name) = (setup.id + 1, "setup-{at}") }
  for at, edit order in yard.orders { (order.id, order.customer) = (order.id + 1, "order-{at}") }
  for edit shift in yard.shifts {
    if shift.pin is :setup(id) { shift.pin = :setup(id + 1) }
  }

  yard.fitted = yard.fitted.map(id => id + 1)
  yard
}

fn position(kind: Str, name: Str) -> Int {
  name.strip_prefix("{kind}-")?.to_int() else panic("a line names the wrong kind of thing")
}

fn tons_of(word: Str) -> Tons { Tons.read(word) else panic("a weight isn't a number") }

fn clock(minute: Int) -> Text {
  "{(7 + minute / 60).zero_pad(2)}:{(minute % 60).zero_pad(2)}"
}

// `heading` has the day's setup, if it has one. Each job is its time, its sentence and any outputs.
pub fn Crew.work(edit self, day: Day, heading: [Text], jobs: [List<Text>]) {
  var minute = 0, has_crushed = false
  for at, job in jobs {
    sentence = job[1].replace(",", "")
    if sentence == "Sweep the brick out of the machine" {
      expect @has_brick_inside and at == jobs.size - 1 and job[0] == "Last"
      @has_brick_inside = false
      continue
    }

    start = minute
    minute += match sentence.words().list()[..] {
      ["Fit", "screens", screens, "and", "set", "the", "gap", "to", gap, "mm", "for", name] =>
        @fit(name, gap, screens)
      ["Set", "the", "gap", "to", gap, "mm", "for", name] => @fit(name, gap, none)
      ["Crush", tons, "t", "of", "coarse", "again", "from", bay] =>
        @crush_again(tons_of(tons), position("bay", bay), job[2..])
      ["Crush", tons, "t", "of", rubble, "from", pile] =>
        @crush_rubble(day, tons_of(tons), rubble, position("pile", pile), job[2..])
      ["Load", tons, "t", "of", quality, grade, "from", bay, "for", order] => {
        load = Heap { quality, grade, tons: tons_of(tons) }
        @load(day, load, position("bay", bay), position("order", order))
        0
      }
      else => panic("the crew doesn't understand a line")
    }

    expect job[0] == if minute > start { "{clock(start)}–{clock(minute)}" } else { clock(start) }
    if sentence.starts_with("Crush") {
      setup = @fitted()
      expect heading == ["{setup.screens.label} {setup.name}, {setup.gap} mm"]
      has_crushed = true
    }
  }

  expect has_crushed or heading.is_empty()
  expect minute <= @yard.shifts[Int(day)].hours * 60
  expect not @has_brick_inside
}

fn Crew.fitted(self) -> Setup { @setup else panic("a run has no setup") }

// The crew changes the screens only if it's told to. Returns the minutes that the job takes.
fn Crew.fit(edit self, name: Str, gap: Str, screens: Str?) -> Int {
  (was, next) = (copy @setup, copy @yard.setups[position("setup", name)])
  expect gap == "{next.gap}"
  @setup = next
  if screens is some(label) {
    expect label == next.screens.label and was?.screens != next.screens
    @screen_changes += 1
    return @yard.screen_change_minutes
  }

  expect was?.screens == next.screens
  if was?.gap == next.gap { 0 } else { @yard.gap_change_minutes }
}

fn Crew.crush_rubble(
  edit self,
  day: Day,
  tons: Tons,
  rubble: Str,
  at: Int,
  outputs: [Text],
) -> Int {
  expect rubble == @yard.piles[at].rubble.name and Int(@yard.piles[at].arrives) <= Int(day)
  expect tons <= @piles[at]
  @piles[at] -= tons
  if rubble == "brick" { @has_brick_inside = true }
  @crush(tons, if rubble == "brick" { @fitted().brick } else { @fitted().concrete }, outputs)
}

fn Crew.crush_again(edit self, tons: Tons, at: Int, outputs: [Text]) -> Int {
  expect @bays[at].grade == "coarse" and tons <= @bays[at].tons
  @bays[at].tons -= tons
  if @bays[at].quality == "mixed" { @has_brick_inside = true }
  @crush(tons, @fitted().coarse, outputs)
}

// The machine makes what it was measured to, whatever the sheet says, so the sheet has to agree.
fn Crew.crush(edit self, fed: Tons, measured: Yield?, outputs: [Text]) -> Int {
  shares = measured else panic("a run's yield wasn't measured")
  quality = if @has_brick_inside { "mixed" } else { "clean" }
  var left = fed, line = 0
  for grade, percent in [shares.fines, shares.small, shares.medium, shares.coarse] {
    if percent == 0 { continue }
    made = Heap {
      quality,
      grade: Grade.all[grade].name,
      tons: Tons.units(fed.units * percent / 100),
    }

    @tip(made, outputs[line])
    left -= made.tons
    line += 1
  }

  last = outputs[line].replace(",", "")
  expect last.words().list()[..] is ["Rejects", tons, "t"] and tons_of(tons) == left
  expect outputs.size == line + 1
  @rejects += left
  (fed.units * 6).ceil_div(@fitted().tons_an_hour)
}

fn Crew.tip(edit self, made: Heap, output: Str) {
  line = output.replace(",", "").lower_ascii()
  [quality, grade, tons, "t", "to", bay] =
    line.words().list()[..] else panic("the crew doesn't understand an output")
  expect Heap { quality, grade, tons: tons_of(tons) } == made
  at = position("bay", bay)
  had = copy @bays[at]
  expect had.tons == 0 or Heap { ..had, tons: made.tons } == made
  expect had.tons + made.tons <= @yard.bays[at].capacity
  @bays[at] = Heap { ..made, tons: had.tons + made.tons }
}

fn Crew.load(edit self, day: Day, load: Heap, bay: Int, at: Int) {
  order = copy @yard.orders[at]
  expect Heap { ..@bays[bay], tons: load.tons } == load and load.tons <= @bays[bay].tons
  expect load.grade == order.grade.name and (load.quality == "clean" or not order.needs_clean)
  expect Int(order.first_day) <= Int(day) <= Int(order.last_day)
  @bays[bay].tons -= load.tons
  @loaded[at] += load.tons
}
