import ./entries { ash_worked, worked }
import ./rules/brick_monday { ash_yard }
import ./rules/samples { counted, crush, load }
import ./weight_field { typed }

fn saved(yard: Yard, day: Day, fill_in: fn(edit DayForm)) -> Yard {
  var form = DayForm.of(yard, day)
  fill_in(edit form)
  form.save()
}

fn reason(yard: Yard, day: Day, fill_in: fn(edit DayForm)) -> Text {
  _ = saved(yard, day, fill_in) catch refused { return refused.reason }
  "saved"
}

test "a run is in lots of 10 t, and a load is to 0.1 t" {
  expect reason(
    ash_worked(),
    :monday,
    it => it.planned[0].tons = typed(each("85", "", "-10", "ten", "120.5")),
  ) == "Monday's run from Wall needs its tons, from 0 and in lots of 10 t"
  expect reason(ash_worked(), :monday, it => it.planned[1].tons = typed(each("30.55", "", "-1")))
    == "Monday's load for Ash from Bay 2 needs its tons, from 0 and to 0.1 t"
  expect saved(ash_worked(), :monday, it => it.planned[1].tons = typed("30.5")).worked?.steps[1]
    == load(0, 1, 30.5)
}

test "the first job that's wrong is named, and two that are alike are told apart" {
  run = crush(:pile(1), 6, 1, 3)
  yard = worked(ash_yard(), [run, run, load(0, 1, 60)], :monday)
  expect reason(
    yard,
    :monday,
    it => (it.planned[0].tons, it.planned[2].tons) = (typed("70"), typed("x")),
  ) == "Monday's run 2 from Wall would take more than was there"
}

test "an added load needs all its fields, and at 0 t it's taken back" {
  missed = saved(ash_worked(), :monday, it => it.planned[1].tons = typed("0"))
  expect reason(missed, :monday, it => it.add_load())
    == "Monday's added load 1 needs an order, a bay and its tons, to 0.1 t"
  added = saved(missed, :monday, it => it.added.push(LoadFields {
    id: 1,
    order: 0,
    bay: 1,
    tons: typed("25"),
  }))

  expect added.worked?.steps[1] == load(0, 1, 25)
  expect saved(added, :monday, it => it.added[0].tons = typed("0")) == missed
}

test "a count takes its size from the bay, and needs one only if that's empty" {
  yard = saved(ash_worked(), :tuesday, it => it.counts[3] = CountFields {
    tons: typed("45"),
    grade: :small,
  })

  expect yard.entered()[0].counts == [counted(3, 45, :mixed, :coarse)]
  expect reason(yard, :tuesday, it => it.counts[0].tons = typed("5"))
    == "Tuesday's count of Bay 1 needs the size of the stone"
  expect reason(yard, :tuesday, it => it.counts[0].tons = typed("0")) == "saved"
  expect saved(yard, :tuesday, it => it.counts[3].tons = typed(" ")) == ash_worked()
}

test "a saved count keeps its product when its own day's jobs are corrected, until it's taken back" {
  yard = saved(ash_worked(), :monday, it => it.counts[1] = CountFields {
    tons: typed("12"),
    grade: :small,
  })

  expect reason(
    yard,
    :monday,
    it => (it.planned[1].tons, it.counts[1].tons) = (typed("50"), typed(each("12", "13"))),
  ) == "Monday's count of Bay 2 would be of another product"
  afresh = saved(
    yard,
    :monday,
    it => (it.planned[1].tons, it.counts[1]) = (typed("50"), CountFields { tons: typed("12") }),
  )
  expect afresh.entered()[0].counts == [counted(1, 12, :mixed, :medium)]
}

test "brick needs a weight, and can be taken back" {
  yard = worked(ash_yard(), [crush(:pile(0), 10, 0, 1)], :monday)
  expect reason(yard, :monday, it => it.counts[0].found_brick = true)
    == "Monday's count of Bay 1 needs its tons, from 0 to 200 t and to 0.1 t"
  found =
    saved(yard, :monday, it => it.counts[0] = CountFields { tons: typed("50"), found_brick: true })
  expect found.entered()[0].counts == [counted(0, 50, :mixed, :medium, found_brick: true)]
  expect saved(found, :monday, it => it.counts[0].found_brick = false).entered()[0].counts
    == [counted(0, 50, :clean, :medium)]
  expect reason(found, :monday, it => it.counts[0].tons = typed(""))
    == "Monday's count of Bay 1 needs its tons, from 0 to 200 t and to 0.1 t"
  expect saved(
    found,
    :monday,
    it => (it.counts[0].tons, it.counts[0].found_brick) = (typed(""), false),
  ) == yard
}
