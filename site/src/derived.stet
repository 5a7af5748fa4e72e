// What's worked out from the things on the shelf. None of it is stored, so it follows every change.
import ./checks { Check }
import ./household { Resident }
import ./lexicon { Lexicon }
import ./mentions
import ./shelf

pub live lexicon = Lexicon(shelf.known)
pub live mentioned = mentions.in_household(shelf.home, @lexicon)

// This is only worked out for the sections that read it, so answering doesn't wait for it.
pub live all_homes = shelf.kept.coded(@lexicon)

live open_checks = Map.of(shelf.home.residents, resident => {
  (resident.id, checks.for_resident(resident, shelf.home, @mentioned))
})

pub live open_count = @open_checks.values().sum(open => open.size)

pub fn checks_for(resident: Resident) -> List<Check> { @open_checks.get(resident.id) else [] }
