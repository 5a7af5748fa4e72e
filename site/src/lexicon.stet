// Finds the entries of a classification that a written name belongs to.
import ./classification { Classification, Entry }
import ./codes
import ./spelling { Item, Spelling }

// How a name was recognized.
pub table Basis | label: Str {
  standard      | "standard name"
  other         | "other name"
  local         | "local name"
  dialect       | "dialect"
  combined      | "two names together"
  near          | "near spelling"
}

pub data Match { entries: List<Entry>, basis: Basis }

// One name of the entry at a position in the classification.
type Listing { spelling: Spelling, basis: Basis, position: Int }

// Every name of a classification, made ready for matching.
pub type Lexicon {
  pub readonly known: Classification,
  listings: List<Listing>,
  labels: List<Spelling>,
}
  claim is_index_of(@known.entries, @listings)
  claim @labels == @known.entries.map(entry => Spelling(entry.label))

// These listings have every name of these entries, and nothing else.
spec fn is_index_of(entries: [Entry], listings: [Listing]) -> Bool {
  has_all = every position, entry in entries {
    every name in listed_names(entry) {
      any listing in listings {
        listing.position == position and listing.spelling == Spelling(name)
      }
    }
  }

  has_all and every listing in listings {
    listing.basis is not (:near | :combined)
      and 0 <= listing.position < entries.size
      and any name in listed_names(entries[listing.position]) { listing.spelling == Spelling(name) }
  }
}

spec fn listed_names(entry: Entry) -> [Text] {
  [entry.label] + entry.other_names + entry.local_names + entry.dialects
}

// Whether an entry has a written name as its label, another name, a local name or a dialect.
pub spec fn lists(entry: Entry, written: Str) -> Bool {
  opaque
  any name in listed_names(entry) { Spelling(written).matches(Spelling(name)) }
}

pub spec fn nearly_lists(entry: Entry, written: Str) -> Bool {
  any name in listed_names(entry) { Spelling(written).is_one_slip_from(Spelling(name)) }
}

pub fn Lexicon.new(take known: Classification) -> Lexicon {
  claim result.known == known

  var listings = List<Listing>()
  for position, entry in known.entries {
    listings += listings_of([entry.label], :standard, position)
    listings += listings_of(entry.other_names, :other, position)
    listings += listings_of(entry.local_names, :local, position)
    listings += listings_of(entry.dialects, :dialect, position)
  }

  labels = known.entries.map(entry => Spelling(entry.label))
  Lexicon { known, listings, labels }
}

fn listings_of(names: [Text], basis: Basis, position: Int) -> List<Listing> {
  names.map(name => Listing { spelling: Spelling(name), basis, position })
}

// Returns the names in an answer. If nothing in it is recognized, only a comma makes it a list,
// since "Turks and Caicos Creole" may be one name.
pub fn Lexicon.names_in(self, words: Str) -> List<Text> {
  claim not result.is_empty()
  claim result == [words]
    or result == @runs(spelling.list_items(words)).map(run => spelling.rejoin(run))
  claim if any entry in @known.entries { lists(entry, words) } { result == [words] }

  items = spelling.list_items(words)
  if items.size <= 1 or @exact(words) is not none { return [words] }

  names = @names_among(items)
  is_list = Spelling(words).joiners.has(:comma) or names.any(name => @look_up(name) is not none)
  if is_list { names } else { [words] }
}

pub fn Lexicon.names_among(self, items: [Item]) -> List<Text> {
  @runs(items).map(run => spelling.rejoin(run))
}

// Keeps together the items that make up one listed name, such as "Hindi/Urdu".
fn Lexicon.runs(self, items: [Item]) -> List<List<Item>> {
  claim result.flat_map(run => run) == items
  claim every run in result {
    run.size == 1
      or (run.size > 1 and any entry in @known.entries { lists(entry, spelling.rejoin(run)) })
  }

  longest = @listings.map(listing => listing.spelling.item_count()).max() else 1
  var runs = List<List<Item>>(), from = 0
  while from < items.size {
    var size = longest.clamp(1, items.size - from)
    while size > 1 and @exact(spelling.rejoin(items[from..from + size])) is none { size -= 1 }

    runs.push(items[from..from + size])
    from += size
  }

  runs
}

// A name that's listed is never also taken for a slip, so Tongan isn't a misspelled Tonga.
pub fn Lexicon.look_up(self, name: Str) -> Match? {
  spec is_listed = any entry in @known.entries { lists(entry, name) }
  claim if result is some(found) {
    every entry in found.entries { @known.entries.has(entry) }
  }

  // A listed name finds every entry that lists it, and no other.
  claim if is_listed {
    result is some(found)
      and every entry in @known.entries { found.entries.has(entry) == lists(entry, name) }
  }

  // Whatever else is found is marked as a guess.
  claim if result is some(found) { (found.basis is :near | :combined) == not is_listed }

  // A slip finds every entry that it's near, and no other.
  claim every entry in @known.entries {
    match result {
      some(found) => if found.basis is :near {
        found.entries.has(entry) == nearly_lists(entry, name)
      }
      none => not nearly_lists(entry, name)
    }
  }

  if @exact(name) is some(found) { return found }
  if @combined(Spelling(name).letters) is some(found) { return found }
  @near(name)
}

// What a Spelling leaves out, such as spaces and punctuation, never changes what's found.
pub proof fn only_spelling_matters(lexicon: Lexicon, one: Str, other: Str) {
  claim if identical(Spelling(one), Spelling(other)) {
    every entry in lexicon.known.entries {
      (lexicon.look_up(one) is some(hit) and hit.entries.has(entry))
        == (lexicon.look_up(other) is some(hit) and hit.entries.has(entry))
    }
  }
}

pub fn Lexicon.exact(self, name: Str) -> Match? {
  claim every entry in @known.entries {
    (result is some(found) and found.entries.has(entry)) == lists(entry, name)
  }

  claim if result is some(found) {
    not found.entries.is_empty() and every entry in found.entries { @known.entries.has(entry) }
  }

  written = Spelling(name)
  @matching(listing => written.matches(listing.spelling))
}

// Whether a name and a later item of its list spell an entry's label.
pub spec fn spell_label(name: Str, item: Str, entry: Entry) -> Bool {
  label = Spelling(entry.label)
  Spelling(name).is_part_of(label) and label.is_spelled_by(name, item)
}

// Returns the entries whose labels a name could be a part of.
pub fn Lexicon.labels_with(self, name: Str) -> List<Entry> {
  claim every entry in result { @known.entries.has(entry) }
  claim every entry in @known.entries {
    result.has(entry) == Spelling(name).is_part_of(Spelling(entry.label))
  }

  written = Spelling(name)
  var found = List<Entry>()
  for position, entry in @known.entries {
    invariant every kept in found { written.is_part_of(Spelling(kept.label)) }

    if written.is_part_of(@labels[position]) { found.push(entry) }
  }

  found
}

fn Lexicon.near(self, name: Str) -> Match? {
  claim every entry in @known.entries {
    (result is some(hit) and hit.entries.has(entry)) == nearly_lists(entry, name)
  }

  written = Spelling(name)
  found = try @matching(listing => written.is_one_slip_from(listing.spelling))
  Match { ..found, basis: :near }
}

// Two names together, as in "Chinese (Hokkien)" or "Afghan Farsi", mean what they have in common.
fn Lexicon.combined(self, letters: Str) -> Match? {
  claim every entry in @known.entries {
    (result is some(hit) and hit.entries.has(entry))
      == any first in @listings { @pair_means(letters, first, entry) }
  }

  var found = List<Entry>()
  for at, first in @listings {
    invariant every entry in @known.entries {
      found.has(entry) == any done in @listings[..at] { @pair_means(letters, done, entry) }
    }

    rest = letters.strip_prefix(first.spelling.letters) else continue
    found += @in_common(first.spelling.letters, rest)
  }

  entries = @known.entries.filter(entry => found.has(entry))
  if entries.is_empty() { none } else { Match { entries, basis: :combined } }
}

// Whether the letters are `first` and then another name, and the two have this entry in common.
spec fn Lexicon.pair_means(self, letters: Str, first: Listing, entry: Entry) -> Bool {
  opaque
  one = first.spelling.letters
  letters.strip_prefix(one) is some(other)
    and (@narrows(entry, one, other) or @narrows(entry, other, one))
}

fn Lexicon.in_common(self, one: Str, other: Str) -> List<Entry> {
  claim every entry in @known.entries {
    result.has(entry) == (@narrows(entry, one, other) or @narrows(entry, other, one))
  }

  (left, right) = (@spelled(one), @spelled(other))
  @known.entries.filter(entry => {
    (left.has(entry) and is_within(entry, right)) or (right.has(entry) and is_within(entry, left))
  })
}

spec fn Lexicon.narrows(self, entry: Entry, own: Str, wider: Str) -> Bool {
  is_spelled(entry, own) and any holder in @known.entries {
    is_spelled(holder, wider) and codes.contains(holder.code, entry.code)
  }
}

fn is_within(entry: Entry, holders: [Entry]) -> Bool {
  holders.any(holder => codes.contains(holder.code, entry.code))
}

fn Lexicon.spelled(self, letters: Str) -> List<Entry> {
  claim every entry in @known.entries { result.has(entry) == is_spelled(entry, letters) }
  claim every entry in result { @known.entries.has(entry) }

  if letters.is_empty() { return [] }
  @matching(listing => listing.spelling.letters == letters)?.entries else []
}

spec fn is_spelled(entry: Entry, letters: Str) -> Bool {
  opaque
  not letters.is_empty() and any name in listed_names(entry) { Spelling(name).letters == letters }
}

fn Lexicon.matching(self, fits: fn(Listing) -> Bool) -> Match? {
  claim every position, entry in @known.entries {
    (result is some(hit) and hit.entries.has(entry))
      == any listing in @listings { listing.position == position and fits(listing) }
  }

  claim if result is some(hit) {
    hit.basis is not (:near | :combined)
      and not hit.entries.is_empty()
      and every entry in hit.entries { @known.entries.has(entry) }
  }

  found = @listings.filter(listing => fits(listing))
  basis = (try found.first()).basis
  positions = found.group_by(listing => listing.position).keys()
  Match { entries: positions.map(position => @known.entries[position]), basis }
}
