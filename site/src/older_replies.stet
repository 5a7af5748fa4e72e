// Makes up for what the replies in older trials didn't save. Nothing here is needed for a reply
// that's given today.
import ./codebook { standard }
import ./codes
import ./coding { Reply }
import ./lexicon { Lexicon }
import ./readings
import ./spelling { Spelling }

// An older choice doesn't say what else was on offer. That only matters once its language has gone
// and the name has one meaning left, which it would then fall to, as "Hindustani" would to Hindi.
// If the standard classification gives the name that meaning, it's taken to have been on offer.
//
// The name is read here as if it stood alone. A meaning that it gains from its list always brings a
// follow-up, so the name can't fall to that one, and nothing needs to be guessed about it.
pub fn with_likely_offer(lexicon: Lexicon, name: Str, chosen: Str) -> Reply {
  claim result is :means(id, _) and id == chosen

  if lexicon.known.find(chosen) is none
      and readings.read_name(lexicon, name).coding.offer() is [only]
      and is_standard_meaning(name, only) {
    return :means(chosen, [only])
  }

  :means(chosen, [])
}

// Whether the standard classification lists a name for this language, or for a group that holds it.
fn is_standard_meaning(name: Str, id: Str) -> Bool {
  language = standard.find(id) else return false
  written = Spelling(name)
  standard.entries.any(holder => {
    codes.contains(holder.code, language.code)
      and holder.all_names().any(listed => written.matches(Spelling(listed)))
  })
}
