// Makes up for the two things that replies in older trials didn't save: what was on offer, and
// where the name stood. A reply that's given today needs none of this.
import ./codebook { standard }
import ./codes
import ./household { Answer }
import ./lexicon { Lexicon }
import ./readings { Reading }
import ./spelling { Item, Spelling }
import ./splits

// An older choice doesn't say what else was on offer, so `reading` was made as if nothing was. That
// only matters once its language has gone and the name has one meaning left, which it would fall
// to, as "Hindustani" would to Hindi. If the standard classification gives the name that meaning,
// it's taken to have been passed over.
pub fn mended_reading(lexicon: Lexicon, take reading: Reading, chosen: Str) -> Reading {
  // The guess can only turn a name down, and never while its chosen language is listed.
  claim result == reading
    or (result.name == reading.name
      and result.coding.outcome == :rejected
      and result.coding.code is none)
  claim if lexicon.known.find(chosen) is not none { result == reading }

  if lexicon.known.find(chosen) is not none { return reading }
  [only] = reading.coding.offer() else return reading

  // A name can't fall to a meaning that it has from its list alone, since that gets a follow-up. So
  // nothing needs to be guessed about it.
  is_from_list = reading.coding.outcome == :asking and not reading.is_near_spelling()
  if is_from_list or not is_standard_meaning(reading.name, only) { return reading }
  reading.turned_down()
}

// Whether the standard classification lists a name for this language, or for a group that holds it.
fn is_standard_meaning(name: Str, id: Str) -> Bool {
  language = standard.find(id) else return false
  written = Spelling(name)
  standard.entries.any(holder => {
    codes.contains(holder.code, language.code)
      and holder.all_names().any(listed => written.matches(Spelling(listed)))
  })
}

// An older reply doesn't say where its name stood, and an edit may since have split that name or
// joined it to another. If the answer isn't split into it today, it's looked for by its exact
// words.
pub fn mended_split(lexicon: Lexicon, answer: Answer) -> List<Text> {
  claim not result.is_empty()
  claim every name: Text {
    if answer.keeps(name) { result.has(name) }
  }

  // An answer can have older replies beside a later one, which saved its split.
  split = answer.split else lexicon.names_in(answer.words)
  replied = answer.replied()
  lost = replied.filter(name => not split.has(name))
  found = splits.around_replies(
    answer.words,
    split,
    replied,
    items => names_between(lexicon, items, lost),
  )
  prove every name: Text {
    if answer.keeps(name) { replied.has(name) and found.has(name) }
  }

  // If no reply is about whole items of this answer, as after an edit by hand to what's stored,
  // none holds it apart as a list. It's then read as if it had no replies.
  if found.any(name => replied.has(name)) { found } else { lexicon.names_in(answer.words) }
}

// Reads a part of a list by today's classification, apart from any of the `lost` names in it. Of
// two that start together, this takes the later one.
fn names_between(lexicon: Lexicon, items: [Item], lost: [Text]) -> List<Text> {
  var found = List<Text>(), from = 0, at = 0
  while at < items.size {
    if lost.last_where(name => begin_with(items[at..], name)) is some(name) {
      found += lexicon.names_among(items[from..at]) + [name]
      at += splits.item_count(name)
      from = at
    } else {
      at += 1
    }
  }

  found + lexicon.names_among(items[from..])
}

fn begin_with(items: [Item], name: Str) -> Bool {
  size = splits.item_count(name)
  1 <= size <= items.size and spelling.rejoin(items[..size]) == name
}
