// What's kept in the browser, and what follows from it.
import storage
import ./checks { Check }
import ./codebook
import ./household { Change, Household, Resident }
import ./lexicon { Lexicon }
import ./mentions

live household_slot = storage.slot("household", Household())

pub live home = @household_slot.value
pub live names = Lexicon(codebook.standard)
pub live mentioned = mentions.in_household(@home, @names)

pub live open_checks = Map.of(@home.residents, resident => {
  (resident.id, checks.for_resident(resident, @home, @mentioned))
})

pub fn apply(change: Change) { @household_slot.change(it => it.apply(change)) }

pub fn checks_for(resident: Resident) -> List<Check> { @open_checks.get(resident.id) else [] }
