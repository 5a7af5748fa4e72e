// Splits an answer into its names. Where it's split depends on the classification, but a reply is
// about one name, so a name that has a reply stays as it was when that was given.
import ./household { Answer }
import ./lexicon { Lexicon }
import ./spelling { Item }

pub fn names_of(lexicon: Lexicon, answer: Answer) -> List<Text> {
  claim not result.is_empty()

  // No classification can split a name that has a reply, or join it to another.
  claim every name: Text {
    if answer.keeps(name) { result.has(name) }
  }

  // Without a reply, an answer is read as if it had just been written.
  claim if answer.replied().is_empty() { result == lexicon.names_in(answer.words) }
  claim if answer.replied() == [answer.words] { result == [answer.words] }

  replied = answer.replied()
  if replied.is_empty() { return lexicon.names_in(answer.words) }
  if replied == [answer.words] { return [answer.words] }

  // A reply that was saved before splits were may be about a name that an edit has since undone.
  split = answer.split else lexicon.names_in(answer.words)
  undone = replied.filter(name => not split.has(name))

  items = spelling.list_items(answer.words)
  var found = List<Text>(), from = 0, at = 0
  for done, name in split {
    invariant every kept in split[..done] { not replied.has(kept) or found.has(kept) }

    end = at + items[at..].first_items(item_count(name)).size
    if replied.has(name) {
      found += names_between(lexicon, items[from..at], undone) + [name]
      from = end
    }

    at = end
  }

  found += names_between(lexicon, items[from..], undone)
  prove every name: Text {
    if answer.keeps(name) { replied.has(name) and found.has(name) }
  }

  if found.any(name => replied.has(name)) { found } else { lexicon.names_in(answer.words) }
}

// Reads a part of a list by today's classification, apart from any of the `undone` names in it. Of
// two that start together, this takes the later one.
fn names_between(lexicon: Lexicon, items: [Item], undone: [Text]) -> List<Text> {
  var found = List<Text>(), from = 0, at = 0
  while at < items.size {
    if undone.last_where(name => begin_with(items[at..], name)) is some(name) {
      found += lexicon.names_among(items[from..at]) + [name]
      at += item_count(name)
      from = at
    } else {
      at += 1
    }
  }

  found + lexicon.names_among(items[from..])
}

fn begin_with(items: [Item], name: Str) -> Bool {
  size = item_count(name)
  1 <= size <= items.size and spelling.rejoin(items[..size]) == name
}

fn item_count(name: Str) -> Int { spelling.list_items(name).size }
