// Adding, changing and removing the things in a yard.
import ./yard { Bay, Order, Pile, Setup, Yard }

// The id that a form gives to something that isn't in the yard yet.
pub const new_id = 0

fn unused_id(ids: [Int]) -> Int {
  claim result > new_id and not ids.has(result)

  // However high a file's ids are, this one is low enough to be saved.
  claim result <= ids.size + 1

  rising = ids.sorted()
  var lowest = new_id + 1
  for at, id in rising {
    invariant every earlier in 0..at { rising[earlier] != lowest }

    if id == lowest { lowest += 1 }
  }

  lowest
}

// Each `put` replaces the item that has the same id, or else adds it with an id of its own.
pub fn put_order(edit yard: Yard, order: Order) {
  match yard.orders.find_where(it => it.id == order.id) {
    some(at) => yard.orders[at] = order
    none => yard.orders.push(Order { ..order, id: unused_id(yard.orders.map(it => it.id)) })
  }
}

pub fn put_pile(edit yard: Yard, pile: Pile) {
  match yard.piles.find_where(it => it.id == pile.id) {
    some(at) => yard.piles[at] = pile
    none => add_pile(edit yard, pile)
  }
}

pub fn add_pile(edit yard: Yard, pile: Pile) {
  yard.piles.push(Pile { ..pile, id: unused_id(yard.piles.map(it => it.id)) })
}

pub fn put_bay(edit yard: Yard, bay: Bay) {
  match yard.bays.find_where(it => it.id == bay.id) {
    some(at) => yard.bays[at] = bay
    none => add_bay(edit yard, bay)
  }
}

pub fn add_bay(edit yard: Yard, bay: Bay) {
  yard.bays.push(Bay { ..bay, id: unused_id(yard.bays.map(it => it.id)) })
}

pub fn name_for_bay(yard: Yard) -> Text {
  var number = yard.bays.size + 1
  while yard.bays.any(bay => bay.name == "Bay {number}") { number += 1 }
  "Bay {number}"
}

pub fn put_setup(edit yard: Yard, setup: Setup) {
  match yard.setup_position(setup.id) {
    some(at) => yard.setups[at] = setup
    none => yard.setups.push(Setup { ..setup, id: unused_id(yard.setups.map(it => it.id)) })
  }
}

// Days that were pinned to the setup are freed.
pub fn remove_setup(edit yard: Yard, id: Int) {
  yard.setups.retain(setup => setup.id != id)
  if yard.fitted == id { yard.fitted = none }
  for edit shift in yard.shifts {
    if shift.pin == :setup(id) { shift.pin = :free }
  }
}
