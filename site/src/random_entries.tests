// Fills in the forms of random weeks at random, and checks them against a plain model.
import json
import random { Rng }
import ./amend { amend }
import ./day_form { CountFields, DayForm, LoadFields }
import ./document { Document }
import ./happened
import ./marking { mark }
import ./planner/audit { audit }
import ./planner/random_yards { random_plan, random_yard, with_more_days }
import ./planner/score { Score }
import ./planner/search { Effort }
import ./report/accounts
import ./report/timeline { Timeline }
import ./rules/edits
import ./rules/ledger { Ledger }
import ./rules/plan { Plan }
import ./rules/steps { Load, Run, Step }
import ./rules/stone { Day, Grade, Tons }
import ./rules/yard { Yard }
import ./views/crew { with_plain_names }
import ./weight_field { typed }

const quick = Effort { rounds: 1, tries: 60 }

fn marked_plan(seed: Int) -> Plan {
  plan = if seed % 2 == 0 { random_plan(seed) } else { search.find_plan(random_yard(seed), quick) }
  named = Plan.replay(Frozen.of(with_plain_names(plan.yard())), plan.steps)
    else panic("names break no rule")
  mark(named, Day.all[seed / 2 % 6]).replay() else panic("a marked week keeps the rules")
}

fn so_far(yard: Yard) -> Plan {
  Plan.so_far(Frozen.of(yard)) else panic("the entries keep the rules")
}

// A job as it was first planned, with its setup or its product, and what was last saved for it.
data Line { day: Day, planned: Step, kind: Text, done: Step? }

fn kind_of(step: Step, before: Ledger, after: Ledger) -> Text {
  match step {
    :crush(_) => "{before.setup else 99} {after.has_brick_inside}"
    :load(load) => before.stocks[load.bay].product.label()
    else => ""
  }
}

fn lines_of(plan: Plan) -> List<Line> {
  var lines = List<Line>(), ledger = Ledger(plan.ledger.yard)
  for step in plan.steps {
    before = copy ledger
    ledger.apply(step) catch _ { panic("a plan's steps have all passed the ledger") }
    if step is :next_day { continue }
    lines.push(Line {
      day: ledger.day,
      planned: step,
      kind: kind_of(step, before, ledger),
      done: step,
    })
  }

  lines
}

// Returns the steps that the lines come to, or else the first day on which they couldn't be done.
fn model(yard: Yard, lines: [Line]) -> (List<Step>, Day?) {
  var plan = Plan(Frozen.of(yard))
  for day in Day.all[..yard.days_worked()] {
    if day != :monday {
      plan.add(:next_day) catch _ { panic("the day before kept its pin") }
    }

    for line in lines.filter(it => it.day == day) {
      step = line.done else {
        if line.planned is :fit(_) and yard.shift(day).pin != :free { return ([], day) }
        continue
      }

      before = copy plan.ledger
      plan.add(step) catch _ { return ([], day) }
      if kind_of(step, before, plan.ledger) != line.kind { return ([], day) }
    }

    if plan.ledger.skips_pin(day) { return ([], day) }
  }

  (plan.steps, none)
}

// Returns what to type for a job, and the step that this should give.
fn any_correction(planned: Step, edit rng: Rng) -> (Tons, Step?) {
  if rng.chance(0.4) { return (0, none) }
  match planned {
    :crush(run) => {
      lots = max(1, run.lots + rng.between(-2, 2))
      (Tons.units(100 * lots), :crush(Run { ..run, lots }))
    }
    :load(load) => {
      tons = Tons.units(max(1, load.tons.units + rng.between(-50, 10)))
      (tons, :load(Load { ..load, tons }))
    }
    else => (1, planned)
  }
}

test "corrections are saved just when the model allows them, and a refusal names the first day" {
  seed = each(0..300)
  var yard = copy marked_plan(seed).yard(), rng = random.stream(seed, 5)
  var lines = lines_of(so_far(yard))
  for _ in 0..12 {
    day = (rng.choice(lines) else return).day
    var form = DayForm.of(yard, day), tried = copy lines, field = 0
    for edit line in tried {
      if line.day != day { continue }
      if rng.chance(0.4) {
        (tons, done) = any_correction(line.planned, edit rng)
        (form.planned[field].tons, form.planned[field].is_struck_out) =
          (typed("{tons}"), done is none)
        line.done = done
      }

      field += 1
    }

    (steps, impossible) = model(yard, tried)
    yard = form.save() catch refused {
      expect impossible is some(first) and refused.reason.starts_with("{first.label}'s ")
      continue
    }

    expect impossible is none and yard.worked?.steps == steps
    lines = tried
  }
}

fn fill_in(edit form: DayForm, edit rng: Rng) {
  yard = copy form.yard()
  bay = Size(rng.below(yard.bays.size))
  match rng.below(4) {
    0 if not form.planned.is_empty() => {
      edit fields = form.planned[rng.below(form.planned.size)]
      (fields.tons, fields.is_struck_out) = (typed("{10 * rng.below(3)}"), true)
    }
    1 => for order in 0..yard.orders.size {
      held = (form.evening() else return)[bay]
      if yard.orders[order].accepts(held.product) and yard.orders[order].is_open(form.morning.day) {
        return form.added.push(LoadFields { id: 99, order: Size(order), bay, tons: typed("0.5") })
      }
    }
    else => form.counts[bay] = CountFields {
      tons: typed(
        "{Tons.units(if rng.chance(0.2) { 0 } else { rng.between(0, yard.bays[bay].capacity.units + 50) })}"
      ),
      grade: Grade.all[rng.below(4)],
      found_brick: rng.chance(0.3),
    }
  }
}

// Each form that's saved is checked to leave the other days' steps alone.
pub fn random_entries(seed: Int) -> Yard {
  var yard = copy marked_plan(seed).yard(), rng = random.stream(seed, 6)
  for _ in 0..20 {
    day = Day.all[rng.below(yard.days_worked())]
    var form = DayForm.of(yard, day)
    fill_in(edit form, edit rng)
    saved = form.save() catch _ { continue }
    expect lines_of(so_far(saved)).filter(it => it.day != day)
      == lines_of(so_far(yard)).filter(it => it.day != day)
    yard = saved
  }

  yard
}

test "whatever is entered, the week keeps the rules and every ton is accounted for" {
  seed = each(0..200)
  yard = random_entries(seed)
  plan = search.find_plan(yard, quick, previous: marked_plan(seed))
  (audited, timeline) = (audit(yard, plan.steps), Timeline.of(plan))
  products = accounts.of_products(timeline)
  expect products.sum(it => it.counted.units) == audited.counted
  expect products.sum(it => it.left) == plan.ledger.stocks.sum(it => it.tons)
  for it in products {
    expect it.opening + it.made + it.counted == it.crushed_again + it.collected + it.left
  }

  expect timeline.snapshot(timeline.last_tick()).stocks == plan.ledger.stocks
  for bay, closing in plan.ledger.stocks {
    expect closing.tons == 0 or timeline.spells(bay).last()?.product == closing.product
  }

  longer = amend(yard, with_more_days(yard, seed))
  later = Score.of(search.find_plan(longer, quick, previous: plan))
  expect Score { ..later, effort: 0 } <= Score { ..Score.of(plan), effort: 0 }
}

test "entries last through a file, and saving a form as it opens changes nothing" {
  yard = random_entries(each(0..200))
  expect json.try_decode<Document>(json.encode(Document { yard }))?.yard == yard
  for day in Day.all[..yard.days_worked()] { expect DayForm.of(yard, day).save() == yard }
}

test "a bay that's saved with brick ticked isn't left clean, whatever the form had before" {
  seed = each(0..100)
  var yard = copy marked_plan(seed).yard(), rng = random.stream(seed, 7)
  for _ in 0..20 {
    day = Day.all[rng.below(yard.days_worked())]
    var form = DayForm.of(yard, day)
    if rng.chance(0.3) { fill_in(edit form, edit rng) }
    for edit fields in form.counts {
      if rng.chance(0.2) { fields.found_brick = not fields.found_brick }
      if rng.chance(0.3) { fields.tons = typed(["", "0", "0.1"][rng.below(3)]) }
    }

    yard = form.save() catch _ { continue }
    evening = happened.play(yard, happened.worked_days(yard)[..Int(day) + 1])
    for bay, stock in evening.stocks {
      expect not (form.counts[bay].found_brick and stock.is_clean())
    }
  }
}

fn weights_in(yard: Yard) -> List<Int> {
  so_far(yard).steps.map(step => match step {
    :crush(run) => Int(run.lots)
    :load(load) => load.tons.units
    :count(count) => count.tons.units
    else => 0
  })
}

test "removing something never changes the worked tons, or leaves entries that can't be read" {
  yard = random_entries(each(0..200))
  for at in 0..3 {
    for list in 0..4 {
      var edited = copy yard
      match list {
        0 => edited.piles.retain(it => it.id != at + 1)
        1 => edited.bays.retain(it => it.id != at + 1)
        2 => edited.orders.retain(it => it.id != at + 1)
        else => edits.remove_setup(edit edited, at + 1)
      }

      amended = amend(yard, edited) catch _ { continue }
      expect happened.has_sound_entries(amended) and weights_in(amended) == weights_in(yard)
    }
  }
}
