// The manager clears bays as he starts next week.
import test_tabs { BrowserTab, css, open_tab }
import ../document { Document }
import ../pages { add_order, figures, go, open_with, outcomes, rows, wait_for_plan }
import ../rules/clearing { leftover_yard }
import ../rules/samples { order_on }
import ../rules/yard { Order, Pile, Yard }

with test_tabs

const field = "Clear bays with less than"

fn open_yard(yard: Yard = leftover_yard()) -> BrowserTab { open_with(Document { yard }) }

fn open_dialog(tab: BrowserTab) {
  tab.click("More")
  tab.click("Start next week…")
}

fn listed(tab: BrowserTab) -> List<Text> { tab.texts(css("dialog li")) }

fn confirm(tab: BrowserTab) {
  tab.click("Start next week")
  expect tab.count(css("dialog")) == 0
  wait_for_plan(tab)
}

// Starts next week, and returns what the dialog listed.
fn clear_under(tab: BrowserTab, tons: Str) -> List<Text> {
  open_dialog(tab)
  tab.type(field, tons)
  lines = listed(tab)
  confirm(tab)
  lines
}

fn piles(tab: BrowserTab) -> List<Text> {
  go(tab, "Piles and bays")
  rows(tab, "Piles").map(row => "{row[0]} {row[2]}")
}

fn bays(tab: BrowserTab) -> List<Text> {
  go(tab, "Piles and bays")
  rows(tab, "Bays").map(row => row[2])
}

fn expect_nothing_cleared(tab: BrowserTab) {
  expect piles(tab) == ["Slab 200 t", "Wall 120 t"] and bays(tab) == ["12.5 t", "7.5 t", "20 t"]
}

test "bays under the figure go on the largest pile, and are crushed with it" {
  tab = open_yard()
  expect clear_under(tab, "20")
    == ["Bay 1: 12.5 t of clean coarse goes on Slab.", "Bay 2: 7.5 t of clean fines goes on Slab."]
  expect piles(tab) == ["Slab 220 t", "Wall 120 t"] and bays(tab) == ["0 t", "0 t", "20 t"]
  add_order(tab, order_on(:monday, 31, "Ash", 110, :clean, :medium))
  expect figures(tab) == ["1 of 1", "0", "220 t", "108 t"]
}

test "the list follows what's typed, and one Undo brings back the old week" {
  tab = open_yard()
  open_dialog(tab)
  for (typed, count) in [("7.5", 0), ("7.6", 1), ("20", 2), ("abc", 0), ("20.1", 3)] {
    tab.type(field, typed)
    expect listed(tab).size == count
  }

  confirm(tab)
  expect piles(tab) == ["Slab 240 t", "Wall 120 t"] and bays(tab) == ["0 t", "0 t", "0 t"]
  tab.click("Undo")
  expect_nothing_cleared(tab)
  expect tab.is_disabled("Undo")
}

test "the field opens at 0, which clears nothing" {
  tab = open_yard()
  open_dialog(tab)
  expect tab.value(field) == "0" and listed(tab).is_empty()
  confirm(tab)
  expect_nothing_cleared(tab)
  add_order(tab, order_on(:monday, 31, "Ash", 110, :clean, :medium))
  expect outcomes(tab) == ["110 t short"]
}

test "a figure that isn't a weight is refused as a pile's would be, and starts no week" {
  tab = open_yard()
  go(tab, "Piles and bays")
  for typed in ["-1", "12.55", "abc", "", "1000000.1"] {
    tab.click("Edit Slab")
    tab.type("Tons", typed)
    tab.click("Save")
    message = tab.texts(css("dialog .field-error"))
    tab.click("Cancel")
    open_dialog(tab)
    tab.type(field, "20")
    tab.type(field, typed)
    tab.click("Start next week")
    expect message.size == 1 and tab.texts(css("dialog .field-error")) == message
    expect listed(tab).is_empty()
    tab.click("Cancel")
  }

  expect tab.is_disabled("Undo")
}

test "cancelling changes nothing, and the field is back at 0 each time" {
  tab = open_yard()
  open_dialog(tab)
  tab.type(field, "20")
  tab.click("Cancel")
  expect_nothing_cleared(tab)
  open_dialog(tab)
  expect tab.value(field) == "0" and listed(tab).is_empty()
  tab.type(field, "10")
  confirm(tab)
  open_dialog(tab)
  expect tab.value(field) == "0"
}

test "a tie goes to the pile that was entered first" {
  (wall, slab_after, wall_after) =
    each((Weight(200), "Slab 220 t", "Wall 200 t"), (Weight(200.1), "Slab 200 t", "Wall 220.1 t"))
  var yard = leftover_yard()
  yard.piles[1].tons = wall
  tab = open_yard(yard)
  expect clear_under(tab, "20").size == 2
  expect piles(tab) == [slab_after, wall_after]
}

fn yard_with_room(wanted: Order) -> Yard {
  var yard = Yard { ..leftover_yard(), orders: [wanted] }
  (yard.bays[0].opening.tons, yard.bays[1].opening.tons) = (0, 0)
  yard
}

test "the piles are compared as the plan leaves them" {
  tab = open_yard(yard_with_room(order_on(:monday, 31, "Ash", 50, :clean, :medium)))
  expect clear_under(tab, "25") == ["Bay 3: 20 t of clean small goes on Wall."]
  expect piles(tab) == ["Slab 100 t", "Wall 140 t"] and bays(tab) == ["0 t", "40 t", "0 t"]
}

test "mixed stone goes on what's left of a brick pile" {
  var yard = yard_with_room(order_on(:monday, 31, "Ash", 50, :mixed, :medium))
  _ = yard.piles.remove(0)
  tab = open_yard(yard)
  expect clear_under(tab, "50")
    == ["Bay 2: 40 t of mixed coarse goes on Wall.", "Bay 3: 20 t of clean small goes on Wall."]
  expect piles(tab) == ["Wall 80 t"] and bays(tab) == ["0 t", "0 t", "0 t"]
}

test "stone stays in its bay once the last pile is used up" {
  var yard = yard_with_room(order_on(:monday, 31, "Ash", 60, :mixed, :medium))
  _ = yard.piles.remove(0)
  tab = open_yard(yard)
  expect clear_under(tab, "50") == [
    "Bay 2: 48 t of mixed coarse stays, since there's no pile to put it on.",
    "Bay 3: 20 t of clean small stays, since there's no pile to put it on.",
  ]
  expect bays(tab) == ["0 t", "48 t", "20 t"] and tab.is_visible("There are no piles yet.")
}

test "a bay stays for an order that's carried over" {
  tab = open_yard(Yard {
    ..leftover_yard(),
    orders: [order_on(:monday, 31, "Birch", 30, :mixed, :fines)],
  })

  tab.type("Worked through", "Saturday")
  tab.click("What happened on Monday")
  tab.type("Load for Birch from Bay 2", "0")
  tab.click("Save")
  wait_for_plan(tab)
  expect clear_under(tab, "20") == [
    "Bay 1: 12.5 t of clean coarse goes on Slab.",
    "Bay 2: 7.5 t of clean fines stays for an order that's carried over.",
  ]
  expect piles(tab) == ["Slab 212.5 t", "Wall 120 t"] and bays(tab) == ["0 t", "7.5 t", "20 t"]
  go(tab, "Orders")
  expect rows(tab, "Orders")[0][..3] == ["Birch", "Any fines", "30 t"]
}

test "bays are cleared by what was counted in them" {
  tab = open_yard()
  tab.type("Worked through", "Saturday")
  go(tab, "Run sheet")
  tab.click("What happened on Saturday")
  tab.type("Tons counted in Bay 1", "25")
  tab.type("Tons counted in Bay 3", "19")
  tab.click("Save")
  wait_for_plan(tab)
  expect clear_under(tab, "20")
    == ["Bay 2: 7.5 t of clean fines goes on Slab.", "Bay 3: 19 t of clean small goes on Slab."]
  expect piles(tab) == ["Slab 226.5 t", "Wall 120 t"] and bays(tab) == ["25 t", "0 t", "0 t"]
}

test "the example's two small leftovers go on Mill walls" {
  tab = open_tab("/")
  wait_for_plan(tab)
  expect clear_under(tab, "20") == [
    "Bay 2: 1.4 t of clean small goes on Mill walls.",
    "Bay 4: 12.2 t of clean coarse goes on Mill walls.",
  ]
  expect piles(tab) == ["Mill walls 803.6 t", "Bridge deck 370 t"]
  expect bays(tab) == ["0 t", "0 t", "57.9 t", "0 t", "0 t", "120.2 t", "0 t"]
}

test "stone that brick was found in isn't put on concrete, and the dialog says why" {
  var yard = leftover_yard()
  yard.piles.truncate(1)
  tab = open_yard(yard)
  tab.type("Worked through", "Saturday")
  go(tab, "Run sheet")
  tab.click("What happened on Saturday")
  tab.click("Brick got into Bay 1")
  tab.type("Tons counted in Bay 1", "12")
  tab.click("Save")
  wait_for_plan(tab)
  expect clear_under(tab, "20") == [
    "Bay 1: 12 t of mixed coarse stays, since there's no brick pile, and mixed stone can't go on concrete.",
    "Bay 2: 7.5 t of clean fines goes on Slab.",
  ]
  expect piles(tab) == ["Slab 207.5 t"] and bays(tab) == ["12 t", "0 t", "20 t"]
}

test "stone that would put the only pile over the largest weight stays" {
  var yard = leftover_yard()
  yard.piles = [Pile { ..yard.piles[0], tons: 999_990 }]
  tab = open_yard(yard)
  expect clear_under(tab, "20") == [
    "Bay 1: 12.5 t of clean coarse stays, since no pile that could take it has room.",
    "Bay 2: 7.5 t of clean fines goes on Slab.",
  ]
  expect piles(tab) == ["Slab 999,997.5 t"] and bays(tab) == ["12.5 t", "0 t", "20 t"]
}

test "shared names are numbered as in this week's lists, even if a pile doesn't carry over" {
  var yard = leftover_yard()
  (yard.piles[0].name, yard.piles[0].tons, yard.bays[2].name) = ("wall", 0, "BAY 1")
  tab = open_yard(yard)
  expect clear_under(tab, "21") == [
    "Bay 1 (no. 1 in the list): 12.5 t of clean coarse goes on Wall (no. 2 in the list).",
    "Bay 2: 7.5 t of clean fines goes on Wall (no. 2 in the list).",
    "BAY 1 (no. 3 in the list): 20 t of clean small goes on Wall (no. 2 in the list).",
  ]
  expect piles(tab) == ["Wall 160 t"]
}

test "nothing is cleared if another tab changes the yard while the list is on show" {
  tab = open_yard()
  open_dialog(tab)
  tab.type(field, "20")
  other = open_tab("/")
  go(other, "Piles and bays")
  other.click("Remove Slab")
  wait_for_plan(other)
  wait_for_plan(tab)
  confirm(tab)
  expect tab.has_text(css(".toasts"), "The plan changed meanwhile")
  expect piles(tab) == ["Wall 120 t"] and bays(tab) == ["12.5 t", "7.5 t", "20 t"]
}
