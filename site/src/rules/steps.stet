// A plan is a list of steps, in the order that they happen. A step names a pile, a bay, a setup or
// an order by its position in the yard.
import json { Json }
import ./stone { Day, Grade, Product, Tons, Weight }
import ./yields { Lots }

// A bay is a source when its coarse stone is crushed again.
pub type Source = pile(Size) | bay(Size)

// The bay that each size's conveyor points at. A size that the run doesn't make needs none.
pub data Conveyors { fines: Size?, small: Size?, medium: Size?, coarse: Size? }

pub fn Conveyors.bay_for(self, grade: Grade) -> Size? {
  match grade {
    :fines => @fines
    :small => @small
    :medium => @medium
    :coarse => @coarse
  }
}

pub data Run { source: Source, lots: Lots, conveyors: Conveyors }

// Stone that's taken from a bay and driven away for an order.
pub data Load { order: Size, bay: Size, tons: Tons }

// What a bay was found to hold on the evening of a worked day. `found_brick` says that brick had
// got into its clean stone. At zero tons the product means nothing.
pub data Count { bay: Size, tons: Weight, product: Product, found_brick: Bool = false }

pub type Step = fit(Size) | crush(Run) | load(Load) | next_day | count(Count)

// Returns the steps up to the evening of a day.
pub fn steps_through(day: Day, steps: [Step]) -> [Step] {
  claim steps.starts_with(result)
  claim nights_in(result) == min(Int(day), nights_in(steps))
  claim result.size == steps.size
    or (steps[result.size] is :next_day and nights_in(result) == Int(day))

  var nights = 0
  for at, step in steps {
    if step is not :next_day { continue }
    if nights == Int(day) { return steps[..at] }
    nights += 1
  }

  steps
}

pub fn nights_in(steps: [Step]) -> Int { steps.count(step => step is :next_day) }

pub Source is Json
pub Conveyors is Json
pub Run is Json
pub Load is Json
pub Count is Json
pub Step is Json

// Why a step can't be taken.
pub type Refusal =
  | no_such_thing
  | week_is_over
  | day_has_begun
  | against_pin
  | no_setup
  | not_measured
  | out_of_time
  | not_there
  | other_product
  | overflow
  | order_not_open
  | wrong_product
  | more_than_ordered
  | not_worked
