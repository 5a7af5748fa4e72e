// What's kept in the browser, and what follows from it.
import storage
import ./household { Change, Household }

live household_slot = storage.slot("household", Household())

pub live home = @household_slot.value

pub fn apply(change: Change) { @household_slot.change(it => it.apply(change)) }
