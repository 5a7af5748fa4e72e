// Splits an answer into its names. Where it's split depends on the classification, but a reply is
// about one name, so a name that has a reply stays as it was when that was given.
import ./household { Answer }
import ./lexicon { Lexicon }
import ./older_replies
import ./spelling { Item }

pub fn names_of(lexicon: Lexicon, answer: Answer) -> List<Text> {
  claim not result.is_empty()

  // No classification can split a name that has a reply, or join it to another.
  claim every name: Text {
    if answer.keeps(name) { result.has(name) }
  }

  // Without a reply, an answer is read as if it had just been written.
  claim if answer.replied().is_empty() { result == lexicon.names_in(answer.words) }
  claim if answer.replied() == [answer.words] { result == [answer.words] }

  replied = answer.replied()
  if replied.is_empty() { return lexicon.names_in(answer.words) }
  if replied == [answer.words] { return [answer.words] }

  if answer.split is some(split) and replied.all(name => split.has(name)) {
    return around_replies(answer.words, split, replied, items => lexicon.names_among(items))
  }

  older_replies.mended_split(lexicon, answer)
}

// Keeps each name of `split` that has a reply where it stands. `read_between` reads the parts of
// the list that are left.
pub fn around_replies(
  words: Str,
  split: [Text],
  replied: [Text],
  read_between: fn([Item]) -> List<Text>,
) -> List<Text> {
  claim every name in split { not replied.has(name) or result.has(name) }

  items = spelling.list_items(words)
  var found = List<Text>(), from = 0, at = 0
  for done, name in split {
    invariant every kept in split[..done] { not replied.has(kept) or found.has(kept) }

    end = at + items[at..].first_items(item_count(name)).size
    if replied.has(name) {
      found += read_between(items[from..at]) + [name]
      from = end
    }

    at = end
  }

  found + read_between(items[from..])
}

pub fn item_count(name: Str) -> Int { spelling.list_items(name).size }
