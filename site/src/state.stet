// The yard and its plan, which are saved in the browser. The plan follows every change by itself.
import storage
import worker
import extra/undo
import widgets/toasts
import ./amend { amend }
import ./document { Document, Week }
import ./example { example_yard }
import ./marking
import ./planner/planner
import ./planner/search { Effort, long_effort, usual_effort }
import ./report/standing { Standing }
import ./report/timeline { Timeline }
import ./rules/plan { Plan }
import ./rules/stone { Day }
import ./rules/yard { Yard }

live store =
  storage.slot("crusher", Document { yard: example_yard() }, on.outside_change: hear_other_tab())

var history = undo.History<Document>.new(100)

// The yard as this tab last left it.
var own_yard: Yard? = none

// How the plan stood before the latest change, to show what that change has cost.
pub var before: Standing? = none

pub live yard = @store.value.yard
pub live is_example = @yard == example_yard()
pub live can_undo = @history.can_undo()
pub live can_redo = @history.can_redo()

pub live planned = @store.value.planned
live replayed = if @planned is some(week) { week.replay() } else { none }

// The plan on show, which is for the yard as it was until the planner has caught up.
pub live plan = @replayed else Plan(Frozen.of(@yard))
pub live timeline = Timeline.of(@plan)
pub live has_plan = @replayed is not none
pub live is_out_of_date = not @has_plan or @plan.yard() != @yard

task report_unreadable {
  if not @store.is_unreadable { return }
  toasts.show(
    "The saved yard couldn't be read, so this is the example.",
    kind: :error,
    duration: 0s,
  )
}

task keep_planned {
  run while @is_out_of_date
  restart on @yard

  week = await plan_in_worker(usual_effort)
  @store.change(document => if document.yard == week.yard { document.planned = copy week })
}

fn plan_in_worker(effort: Effort) -> Week {
  (current, previous) = (@yard, @planned)
  await worker.run(() => planner.plan_week(current, previous, effort))
    else panic("the planner couldn't be loaded")
}

// Searches for longer than usual, and along other paths. If anything changes meanwhile, what it
// finds is dropped.
pub action replan() {
  skip if running

  start = @planned
  week = await plan_in_worker(Effort { ..long_effort, seed: Random.below(1_000_000) })
  if @is_out_of_date or @planned != start { return }
  was = Standing.of(@plan)
  if week == @planned { return toasts.show("No better plan turned up.") }
  adopt(week)
  toasts.show(Standing.of(@plan).news_since(was), kind: :success)
}

// Takes a yard along with the plan that has been made for it, unless another tab has just moved the
// mark.
pub fn adopt(week: Week) {
  change_document(document => if document.yard.worked == week.yard.worked {
    document = Document { yard: week.yard, planned: week }
  })
}

// Marks the days up to `through` as worked, just as the plan on show has them. If that frees any
// days, the plan is left out of date, so that they're planned again.
pub fn mark_worked(through: Day?) {
  if @is_out_of_date { return }
  (shown, week) = (copy @store.value, marking.mark(@plan, through))
  planned_now = if week.yard.days_worked() < @yard.days_worked() { @planned } else { some(week) }
  change_document(document => if document == shown {
    document = Document { yard: week.yard, planned: planned_now }
  })

  dropped = shown.yard.entered().filter(it => not @yard.is_worked(it.day)).map(it => it.day.label)
  if dropped.is_empty() { return }
  toasts.show(
    "The entries for {dropped.join(", ")} were dropped. Undo brings them back.",
    kind: :warning,
  )
}

// Takes the yard that a worked day's form gives. The form names things by their places in the yard
// that it `opened` with, so this returns false if that has since been changed.
pub fn enter(opened: Yard, entered: Yard) -> Bool {
  change_document(document => if document.yard == opened { document.yard = entered })
  @yard == entered
}

// Replaces everything, so there's no earlier plan to compare with.
pub fn start_over(replacement: Document) {
  change_document(document => document = copy replacement)
  @before = none
}

// Returns false if the change would have altered a worked day, and says which.
pub fn change(make_change: pure fn(edit Yard)) -> ignorable Bool {
  change_document(document => {
    var edited = copy document.yard
    make_change(edit edited)
    document.yard = amend(document.yard, edited)
  }) catch refused {
    toasts.show(
      "That would change {refused.day.label}, which has been worked, so nothing was changed.",
      kind: :warning,
    )
    return false
  }

  true
}

// Makes a change as one step that can be undone.
fn change_document<E>(make_change: pure fn(edit Document) fails E) fails E {
  previous = copy @store.value
  standing = if @is_out_of_date { @before } else { Standing.of(@plan) }
  @store.change(document => make_change(edit document))
  if @store.value == previous { return }
  @history.record(previous)
  (@before, @own_yard) = (standing, @yard)
}

pub fn undo_change() {
  var document = copy @store.value
  if @history.undo(edit document) { go_back_to(document) }
}

pub fn redo_change() {
  var document = copy @store.value
  if @history.redo(edit document) { go_back_to(document) }
}

fn go_back_to(document: Document) {
  @store.set(document)
  (@before, @own_yard) = (none, document.yard)
}

// Undo mustn't erase another tab's work. But that tab may only have finished planning first.
fn hear_other_tab() {
  if @own_yard == @yard { return }
  @history.clear()
  @before = none
}
