// Compares the ways that people write a name. A Spelling is only ever used for matching, and never
// takes the place of what was written.
import text_search
import unicode

// These say nothing about which language is meant.
const filler_words: List<Text> = ["the", "language", "languages", "dialect"]

// In a shorter name, one changed letter is often another language, as with Dari and Duri.
const shortest_with_slip = 5

pub type Joiner = comma | slash | conjunction

// Case, accents, spaces, punctuation and filler words are left out. `joiners` has the kinds that
// stand between its items, so that the list "Hindi, Urdu" isn't taken for the name "Hindi/Urdu".
pub type Spelling {
  pub readonly letters: Text = "",
  sorted_words: List<Text> = [],
  pub readonly joiners: List<Joiner> = [],
}

pub fn Spelling.new(name: Str) -> Spelling {
  items = list_items(name)
  plain = items.map(item => plain_words(item.words))
  if plain.all(words => words.is_empty()) { return Spelling {} }

  used = items[1..].flat_map(item => pieces(item.joint).filter_map(piece => joiner(piece)))

  // A list keeps its commas, so that "French, Creole" isn't taken for "French Creole".
  Spelling {
    letters: plain.map(words => words.join("")).join(","),
    sorted_words: plain.map(words => words.sorted().join(" ")).sorted(),
    joiners: Joiner.all.filter(kind => used.has(kind)),
  }
}

pub fn Spelling.item_count(self) -> Int { @sorted_words.size }

fn plain_words(name: Str) -> List<Text> {
  var spaced = ""
  for char in text_search.fold(unicode.nfkc(name)).chars {
    spaced.push_char(if unicode.is_word_char(char) { char } else { ' ' })
  }

  var words = List<Text>()
  for word in spaced.words() {
    if not filler_words.has(word) { words.push(word) }
  }

  words
}

// The order of the words doesn't matter, so "Chinese (Mandarin)" matches "Mandarin Chinese".
pub fn Spelling.matches(self, other: Spelling) -> Bool {
  claim if self == other { result == not @letters.is_empty() }

  not @letters.is_empty()
    and @joiners == other.joiners
    and (@letters == other.letters or @sorted_words == other.sorted_words)
}

// A slip is one letter that's added, dropped or changed, or two neighbors that are swapped. People
// seldom slip on the first letter, so Mongo isn't taken for Kongo.
pub fn Spelling.is_one_slip_from(self, other: Spelling) -> Bool {
  if @letters.bytes.first() != other.letters.bytes.first() { return false }

  (ours, theirs) = (@letters.chars.list(), other.letters.chars.list())
  start = ours.common_prefix(theirs).size
  if start == 0 or max(ours.size, theirs.size) < shortest_with_slip { return false }

  ending = ours[start..].common_suffix(theirs[start..]).size
  match (ours[start..ours.size - ending], theirs[start..theirs.size - ending]) {
    ([_], []) | ([], [_]) | ([_], [_]) => true
    ([a, b], [c, d]) => a == d and b == c
    else => false
  }
}

// Whether a name spells this together with a later item of its list, whole or just its last words.
pub fn Spelling.is_spelled_by(self, name: Str, item: Str) -> Bool {
  var ending = ""
  for piece in reverse pieces(item) {
    ending = piece + ending
    if not piece.chars.all(char => unicode.is_word_char(char)) { continue }

    together = Spelling("{name} {ending}")
    if together.matches(self) { return true }
    if together.letters.size > @letters.size { break }
  }

  false
}

// A name can only help to spell something that has each of its words. This is far quicker to tell.
pub fn Spelling.is_part_of(self, whole: Spelling) -> Bool {
  for item in @sorted_words {
    for word in item.words() {
      if not whole.letters.contains(word) { return false }
    }
  }

  true
}

// `joint` is all that stands between an item and the one before. Both fields are as written.
pub data Item { joint: Text = "", words: Text = "" }

fn Item.is_blank(self) -> Bool { unicode.trim(@words).is_empty() }

// Splits a list such as "Tamil, Malay and English".
pub fn list_items(text: Str) -> List<Item> {
  var items = List<Item>(), item = Item {}
  for piece in pieces(text) {
    // "Or" only joins after a slash, as in "and/or".
    is_joining_or =
      piece.equals_no_case_ascii("or") and item.joint.ends_with("/") and item.is_blank()
    if joiner(piece) is none and not is_joining_or {
      item.words.add(piece)
    } else if item.is_blank() {
      item = Item { joint: item.joint + item.words + piece }
    } else {
      items.push(replace(edit item, Item { joint: piece }))
    }
  }

  if not item.is_blank() { items.push(item) }
  items
}

// Returns the piece of a list that has these neighboring items, as it was written.
pub fn rejoin(items: [Item]) -> Text {
  require not items.is_empty()

  unicode.trim(items[0].words + items[1..].map(item => item.joint + item.words).join(""))
}

// Cuts a text into its words, and the single characters between them.
fn pieces(text: Str) -> List<Text> {
  var all = List<Text>(), word = ""
  for char in text.chars {
    if unicode.is_word_char(char) {
      word.push_char(char)
    } else {
      all += [replace(edit word, ""), "{char}"]
    }
  }

  all.push(word)
  all.filter(piece => not piece.is_empty())
}

fn joiner(piece: Str) -> Joiner? {
  match unicode.nfkc(piece).lower_ascii() {
    "," | ";" | "،" | "؛" | "、" => :comma
    "/" => :slash
    "and" | "&" | "+" => :conjunction
    else => none
  }
}
