// Finds the entries of a classification that a written name belongs to.
import unicode
import ./classification { Classification, Entry }
import ./codes
import ./spelling { Spelling }

// How a name was recognized.
pub table Basis | label: Str {
  standard      | "standard name"
  other         | "other name"
  local         | "local name"
  dialect       | "dialect"
  combined      | "two names together"
  near          | "near spelling"
}

pub data Match { entries: List<Entry>, basis: Basis }

// One name of the entry at a position in the classification.
type Listing { spelling: Spelling, basis: Basis, position: Int }

// Every name of a classification, made ready for matching.
pub type Lexicon { pub readonly known: Classification, listings: List<Listing> }

pub fn Lexicon.new(take known: Classification) -> Lexicon {
  var listings = List<Listing>()
  for position, entry in known.entries {
    listings += listed([entry.label], :standard, position)
    listings += listed(entry.other_names, :other, position)
    listings += listed(entry.local_names, :local, position)
    listings += listed(entry.dialects, :dialect, position)
  }

  Lexicon { known, listings }
}

fn listed(names: [Text], basis: Basis, position: Int) -> List<Listing> {
  names.map(name => Listing { spelling: Spelling(name), basis, position })
}

// Returns the names in an answer. It has several if it's a list in which one is recognized.
pub fn Lexicon.names_in(self, words: Str) -> List<Text> {
  claim not result.is_empty()

  items = spelling.list_items(words)
  is_list =
    items.size > 1 and @exact(words) is none and items.any(item => @look_up(item) is not none)
  if is_list { items } else { [words] }
}

// A name that's listed is never also taken for a slip, so Tongan isn't a misspelled Tonga.
pub fn Lexicon.look_up(self, name: Str) -> Match? {
  if @exact(name) is some(found) { return found }
  if @combined(name) is some(found) { return found }
  @near(name)
}

fn Lexicon.exact(self, name: Str) -> Match? {
  written = Spelling(name)
  @matching(listing => written.matches(listing.spelling))
}

fn Lexicon.near(self, name: Str) -> Match? {
  written = Spelling(name)
  found = try @matching(listing => written.is_one_slip_from(listing.spelling))
  Match { ..found, basis: :near }
}

// Two names together, as in "Chinese (Hokkien)" or "Afghan Farsi", mean what they have in common.
fn Lexicon.combined(self, name: Str) -> Match? {
  [first, second] = unicode.words(name) else return none
  (left, right) = ((try @exact(first)).entries, (try @exact(second)).entries)
  entries = @known.entries.filter(entry => {
    (left.has(entry) and is_within(entry, right)) or (right.has(entry) and is_within(entry, left))
  })

  if entries.is_empty() { none } else { Match { entries, basis: :combined } }
}

fn is_within(entry: Entry, holders: [Entry]) -> Bool {
  holders.any(holder => codes.contains(holder.code, entry.code))
}

fn Lexicon.matching(self, fits: fn(Listing) -> Bool) -> Match? {
  found = @listings.filter(listing => fits(listing))
  basis = (try found.first()).basis
  positions = found.group_by(listing => listing.position).keys()
  Match { entries: positions.map(position => @known.entries[position]), basis }
}
