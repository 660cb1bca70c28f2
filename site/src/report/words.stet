// Puts a plan's work into sentences.
import unicode
import ../rules/clearing { Leftover }
import ../rules/steps { Source }
import ../rules/stone { weight }
import ../rules/worked_day { Job }
import ../rules/yard { Stock, Yard }
import ./events { Counting, Work }

pub fn describe(work: Work, yard: Yard) -> Text {
  match work {
    :change(change) => {
      setup = yard.setups[change.setup]
      screens = if change.changes_screens {
        "Fit screens {setup.screens.label} and set"
      } else {
        "Set"
      }

      "{screens} the gap to {setup.gap} mm, for {setup.name}"
    }
    :crushing(run) if run.feed == :coarse =>
      "Crush {weight(run.tons)} of coarse again, from {source_name(run.source, yard)}"
    :crushing(run) =>
      "Crush {weight(run.tons)} of {run.feed.name} from {source_name(run.source, yard)}"
    :loading(load) =>
      "Load {stone(load.stock)} from {bay_name(load.bay, yard)} for {order_name(load.order, yard)}"
    :counting(count) if count.found.tons == 0 => "Counted {bay_name(count.bay, yard)} as empty"
    :counting(count) => "Counted {stone(count.found)} in {bay_name(count.bay, yard)}"
  }
}

pub fn stone(stock: Stock) -> Text {
  "{weight(stock.tons)} of {stock.product.label().lower_ascii()}"
}

// Stone that brick has got into is lost as one product and gained as another.
pub fn gain_or_loss(count: Counting) -> Text {
  (expected, found) = (count.expected, count.found)
  if expected.tons > 0 and expected.product != found.product {
    return "Brick got in: a loss of {stone(expected)}, and a gain of {stone(found)}"
  }

  if found.tons == expected.tons { return "No gain or loss" }
  difference = Stock { ..found, tons: (found.tons - expected.tons).abs() }
  "{if found.tons > expected.tons { "A gain" } else { "A loss" }} of {stone(difference)}"
}

// Says where a bay's last few tons will go, or why they stay.
pub fn fate(leftover: Leftover, yard: Yard) -> Text {
  outcome = match leftover.fate {
    :onto(pile) => "goes on {source_name(:pile(pile), yard)}"
    :for_order => "stays for an order that's carried over"
    :no_pile => "stays, since there's no pile to put it on"
    :no_brick_pile => "stays, since there's no brick pile, and mixed stone can't go on concrete"
    :no_room => "stays, since no pile that could take it has room"
  }

  "{bay_name(leftover.bay, yard)}: {stone(leftover.stock)} {outcome}."
}

// Names a worked day's jobs without their tons, as in "run from Wall". Any that would share a name
// are numbered.
pub fn job_names(jobs: [Job], yard: Yard) -> List<Text> {
  names = jobs.map(job => name_parts(job, yard))
  List.filled_by(names.size, at => {
    (kind, rest) = names[at]
    if names.count(name => name == names[at]) == 1 { return "{kind} {rest}" }
    "{kind} {names[..at].count(name => name == names[at]) + 1} {rest}"
  })
}

pub fn capitalized(phrase: Str) -> Text { phrase[..1].upper_ascii() + phrase[1..] }

fn name_parts(job: Job, yard: Yard) -> (Text, Text) {
  match job {
    :change(change) => ("change", "to {yard.setups[change.setup].name}")
    :run(run) => ("run", "from {source_name(run.planned.source, yard)}")
    :load(load) => (
      if job.is_added() { "added load" } else { "load" },
      "for {order_name(load.order, yard)} from {bay_name(load.bay, yard)}",
    )
  }
}

fn source_name(source: Source, yard: Yard) -> Text {
  match source {
    :pile(at) => name_among(yard.piles.map(pile => pile.name[..]), at)
    :bay(at) => bay_name(at, yard)
  }
}

pub fn bay_name(at: Size, yard: Yard) -> Text { name_among(yard.bays.map(bay => bay.name[..]), at) }

// One of a customer's orders may need clean stone while another doesn't.
pub fn order_name(at: Size, yard: Yard) -> Text {
  order = yard.orders[at]
  if not is_shared(yard.orders.map(it => it.customer[..]), at) { return order.customer }
  "{order.customer} (order {at + 1}, for {weight(order.tons)} of {order.wanted().lower_ascii()})"
}

// The crew has only the name to go by, and nothing stops two bays or piles from sharing one.
fn name_among(names: [Str], at: Size) -> Text {
  if is_shared(names, at) { "{names[at]} (no. {at + 1} in the list)" } else { names[at] }
}

fn is_shared(names: [Str], at: Size) -> Bool {
  key = key_of(names[at])
  names.count(name => key_of(name) == key) > 1
}

// A browser prints any run of spaces as one.
fn key_of(name: Str) -> Text { unicode.name_key(unicode.words(name).join(" ")) }

pub fn duration(minutes: Int) -> Text {
  match (minutes / 60, minutes % 60) {
    (0, _) => "{minutes} min"
    (hours, 0) => "{hours} h"
    (hours, rest) => "{hours} h {rest} min"
  }
}

expect [0, 59, 60, 135].map(duration) == ["0 min", "59 min", "1 h", "2 h 15 min"]
