// What's typed into a worked day's form, and the yard that saving it gives.
import editing { Draft }
import ./happened { Impossible, do_job }
import ./report/refusals
import ./report/words
import ./rules/ledger { Ledger }
import ./rules/steps { Count }
import ./rules/stone { Day, Grade, Product, Weight, weight }
import ./rules/worked_day { Job, WorkedChange, WorkedDay, WorkedLoad, WorkedRun }
import ./rules/yard { Stock, Yard, no_stock }
import ./rules/yields { Lots, lots_in, tons_in }
import ./weight_field

// A change of setup has only `is_struck_out`, and the other jobs only `tons`. Each weight is a
// Draft, as it is in the other forms, so that it's read in the browser's language.
pub data JobFields {
  job: Job,
  tons: Draft<Weight> = weight_field.blank(),
  is_struck_out: Bool = false,
}

// `saved` is the entry that the form was opened with. That keeps its product, which a new one takes
// from its bay.
pub data LoadFields {
  key id: Int,
  order: Size? = none,
  bay: Size? = none,
  tons: Draft<Weight> = weight_field.blank(),
  saved: WorkedLoad? = none,
}

// `saved` is the count that the form was opened with, unless that was of 0 t. It keeps its product
// too, so a correction that would leave other stone in the bay is refused, and doesn't quietly make
// it a count of that stone. `grade` is the saved count's size, or the one named for an empty bay.
pub data CountFields {
  tons: Draft<Weight> = weight_field.blank(),
  grade: Grade? = none,
  found_brick: Bool = false,
  saved: Count? = none,
}

// `counts` has an item for each bay, whose tons are blank if it wasn't counted.
pub data DayForm {
  morning: Ledger,
  planned: List<JobFields>,
  added: List<LoadFields>,
  counts: List<CountFields>,
}

// Why the form can't be saved, as the start of a sentence.
pub data Refused { reason: Text }

pub fn DayForm.of(yard: Yard, day: Day) -> DayForm {
  saved = copy happened.worked_days(yard)[Int(day)]
  var form = DayForm {
    morning: happened.morning_of(yard, day),
    planned: [],
    added: [],
    counts: List.filled(yard.bays.size, CountFields {}),
  }

  for id, job in saved.jobs {
    match job {
      :change(change) => form.planned.push(JobFields { job, is_struck_out: not change.is_done })
      :run(run) => {
        tons = run.lots.map(tons_in) else 0
        form.planned.push(JobFields { job, tons: weight_field.showing(tons) })
      }
      :load(load) if job.is_added() => form.added.push(LoadFields {
        id,
        order: load.order,
        bay: load.bay,
        tons: weight_field.showing(load.tons),
        saved: load,
      })
      :load(load) => form.planned.push(JobFields { job, tons: weight_field.showing(load.tons) })
    }
  }

  for count in saved.counts {
    form.counts[count.bay] = if count.tons == 0 {
      CountFields { tons: weight_field.showing(0) }
    } else {
      CountFields {
        tons: weight_field.showing(count.tons),
        grade: count.product.grade,
        found_brick: count.found_brick,
        saved: count,
      }
    }
  }

  form
}

pub fn DayForm.yard(self) -> read Yard { @morning.yard.value }

pub fn DayForm.add_load(edit self) {
  @added.push(LoadFields { id: (@added.last()?.id else 0) + 1 })
}

// Returns what the bays would hold after the jobs as they're typed, or none if those can't be done.
pub fn DayForm.evening(self) -> List<Stock>? {
  var ledger = copy @morning
  _ = @do_jobs(edit ledger) catch _ { return none }
  ledger.stocks
}

pub fn DayForm.save(self) -> Yard {
  var ledger = copy @morning
  {
    var told = @do_jobs(edit ledger)
    for bay, held in ledger.stocks { told.counts.push(@read_count(bay, held) else continue) }
    happened.enter(@yard(), told)
  } catch Impossible(it) {
    fail Refused { reason: refusals.explain(it, @yard()) }
  }
}

// Each job is tried as soon as it's read, so that the first thing wrong is the one that's named.
fn DayForm.do_jobs(self, edit ledger: Ledger) -> WorkedDay {
  var told = WorkedDay { day: @morning.day, jobs: @planned.map(it => it.job) }
  for at, fields in @planned {
    told.jobs[at] = read_job(fields) else {
      unit = if fields.job is :run(_) { "in lots of 10 t" } else { "to 0.1 t" }
      @refuse(words.job_names(told.jobs, @yard())[at], "needs its tons, from 0 and {unit}")
    }

    do_job(edit ledger, told, at)
  }

  for at, fields in @added {
    (some(order), some(bay), some(tons)) = (fields.order, fields.bay, fields.tons.value()) else {
      @refuse("added load {at + 1}", "needs an order, a bay and its tons, to 0.1 t")
    }

    if tons == 0 { continue }
    product = if fields.saved is some(saved) and (saved.order, saved.bay) == (order, bay) {
      saved.product
    } else {
      ledger.stocks[bay].product
    }

    told.jobs.push(:load(WorkedLoad { order, bay, product, planned: 0, tons }))
    do_job(edit ledger, told, told.jobs.size - 1)
  }

  told
}

fn read_job(fields: JobFields) -> Job? {
  match fields.job {
    :change(change) => :change(WorkedChange { ..change, is_done: not fields.is_struck_out })
    :run(run) => {
      tons = try fields.tons.value()
      if tons.units % 100 != 0 { return none }
      :run(WorkedRun { ..run, lots: Lots.of(lots_in(tons)) })
    }
    :load(load) => :load(WorkedLoad { ..load, tons: try fields.tons.value() })
  }
}

// `held` is what's in the bay before it's counted. Returns none if it wasn't.
fn DayForm.read_count(self, bay: Size, held: Stock) -> Count? {
  // Clean stone that's ticked as having brick in it is counted as gone, or as having brick in it.
  claim if succeeds and @counts[bay].found_brick and held.is_clean() {
    result is some(count) and count.bay == bay and (count.tons == 0 or count.found_brick)
  }

  (fields, name) = (@counts[bay], refusals.count_name(bay, @yard()))

  // Brick that's ticked without a weight mustn't be passed over.
  if fields.tons.text().is_blank() and not (fields.found_brick and held.is_clean()) { return none }
  tons = fields.tons.value() else {
    @refuse(name, "needs its tons, from 0 to {weight(@yard().bays[bay].capacity)} and to 0.1 t")
  }

  if tons == 0 { return Count { bay, tons, product: no_stock.product } }
  product = fields.product(held) else @refuse(name, "needs the size of the stone")
  Count { bay, tons, product, found_brick: fields.found_brick }
}

// Returns what the count is of, or none if the bay was empty and no size has been named.
pub fn CountFields.product(self, held: Stock) -> Product? {
  if @saved is some(saved) { @product_of_saved(saved, held) } else { @product_of_new(held) }
}

// A new count is of what's in the bay, so it needs a size only if there's nothing.
fn CountFields.product_of_new(self, held: Stock) -> Product? {
  grade = if held.tons == 0 { try @grade } else { held.product.grade }
  held.counted_as(grade, @found_brick)
}

// A saved count keeps its quality, until "Brick got in" is ticked or unticked.
fn CountFields.product_of_saved(self, saved: Count, held: Stock) -> Product? {
  grade = try @grade
  if @found_brick == saved.found_brick { return Product { grade, quality: saved.product.quality } }
  Product { grade, quality: held.counted_as(grade, @found_brick).quality }
}

fn DayForm.refuse(self, name: Str, problem: Str) -> never {
  fail Refused { reason: "{@morning.day.label}'s {name} {problem}" }
}
