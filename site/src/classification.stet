// The languages and groups that answers are coded to, and the ways to edit them.
import json { Json }
import unicode
import ./codes { Code }
import ./spelling { Spelling }

pub table NameKind | title: Str {
  other            | "Other names and spellings"
  local            | "Local names"
  dialect          | "Dialects and varieties"
}

// A language or a group. Its code changes if it's moved, so answers refer to it by its id.
pub data Entry {
  key id: Text,
  code: Code,
  label: Text,
  is_group: Bool = false,
  other_names: List<Text> = [],
  local_names: List<Text> = [],
  dialects: List<Text> = [],
}

pub fn Entry.names(self, kind: NameKind) -> edit List<Text> {
  match kind {
    :other => @other_names
    :local => @local_names
    :dialect => @dialects
  }
}

pub fn Entry.all_names(self) -> List<Text> { [@label] + @other_names + @local_names + @dialects }

// Why an edit is refused.
pub table Refusal | message: Str {
  blank_name      | "A name needs at least one letter."
  label_taken     | "Another entry already has that name."
  no_group        | "There's no such group to put it in."
  clash           | "Another entry already has that code or id."
}

pub type Classification { pub readonly entries: List<Entry> = [] }
  // The empty code is for all languages. An entry that had it would be filed under itself.
  // allow(slow-guard): a classification is edited by hand, and has a few hundred entries.
  claim every entry in @entries { not entry.code.is_empty() }
  // allow(slow-guard): as above.
  claim every i, a in @entries {
    every j, b in @entries { i == j or are_distinct(a, b) }
  }

pub Classification is Json

// Nothing is filed under a language, so a language's code stands for that language alone.
fn are_distinct(a: Entry, b: Entry) -> Bool {
  a.id != b.id and a.code != b.code and (a.is_group or not codes.contains(a.code, b.code))
}

pub fn Classification.new() -> Classification { Classification {} }

pub fn Classification.find(self, id: Str) -> Entry? {
  claim every entry in @entries { (result == entry) == (entry.id == id) }
  claim if result is some(found) { @entries.has(found) }

  @entries.first_where(entry => entry.id == id)
}

pub fn Classification.at(self, code: [Int]) -> Entry? {
  @entries.first_where(entry => entry.code == code)
}

pub fn Classification.label_at(self, code: [Int]) -> Text {
  claim every entry in @entries {
    if entry.code == code { result == entry.label }
  }

  @at(code)?.label else "All languages"
}

pub fn Classification.in_order(self) -> List<Entry> { @entries.sorted_by(entry => entry.code) }

pub fn Classification.insert(edit self, take entry: Entry) {
  require not entry.code.is_empty()
  claim if fails { identical(self, old self) } else { @entries == old @entries + [entry] }

  @check_label(entry.id, entry.label)
  @check_group(codes.parent(entry.code))
  if not @entries.all(other => are_distinct(entry, other) and are_distinct(other, entry)) {
    fail Refusal.clash
  }

  @entries.push(entry)
}

// Adds an entry at the end of a group.
pub fn Classification.add(edit self, id: Str, label: Str, group: [Int], is_group: Bool = false) {
  claim if fails { identical(self, old self) }
  claim if succeeds {
    @entries.last() is some(added)
      and @entries == old @entries + [added]
      and added == Entry { id, code: added.code, label: unicode.trim(label), is_group }
      and codes.parent(added.code) == group
  }

  @insert(Entry { id, code: @next_code(group), label: unicode.trim(label), is_group })
}

pub fn Classification.rename(edit self, id: Str, label: Str) {
  spec is_taken = any other in old @entries {
    other.id != id and unicode.equals_no_case(other.label, unicode.trim(label))
  }

  claim fails == (is_taken or Spelling(label).letters.is_empty())
  claim if fails { identical(self, old self) }

  // Nothing changes but that entry's label.
  claim @entries.size == old @entries.size
  claim if succeeds {
    every i, before in old @entries {
      @entries[i]
        == if before.id == id { Entry { ..before, label: unicode.trim(label) } } else { before }
    }
  }

  @check_label(id, label)
  at = @entries.find_where(entry => entry.id == id) else return
  @entries[at].label = unicode.trim(label)
}

pub fn Classification.set_names(edit self, id: Str, kind: NameKind, names: [Text]) {
  // Adding a name with no letters is refused. An older classification's can stay, or be removed.
  claim fails == any entry in old @entries {
    entry.id == id and any name in names {
      Spelling(name).letters.is_empty() and is_added(name, entry.names(kind), names)
    }
  }

  claim if fails { identical(self, old self) }

  // Nothing changes but that entry's names of that kind.
  claim @entries.size == old @entries.size
  claim every i, before in old @entries {
    @entries[i]
      == if before.id == id { with_names(before, kind, @entries[i].names(kind)) } else { before }
  }

  claim every entry in @entries {
    if succeeds and entry.id == id {
      every name: Text { entry.names(kind).has(name) == names.has(name) }
    }
  }

  // Any name that an entry gains is one that an answer can match.
  claim every i, before in old @entries {
    every name in @entries[i].names(kind) {
      before.names(kind).has(name) or Spelling(name).matches(Spelling(name))
    }
  }

  at = @entries.find_where(entry => entry.id == id) else return
  for name in names {
    if is_added(name, @entries[at].names(kind), names) { check_name(name) }
  }

  @entries[at].names(kind) = Set.of(names).keys()
}

// Giving a name that's already there once more is adding it too.
fn is_added(name: Str, before: [Text], after: [Text]) -> Bool {
  after.count(it => it == name) > before.count(it => it == name)
}

spec fn with_names(entry: Entry, kind: NameKind, names: List<Text>) -> Entry {
  match kind {
    :other => Entry { ..entry, other_names: names }
    :local => Entry { ..entry, local_names: names }
    :dialect => Entry { ..entry, dialects: names }
  }
}

// Gives a language the next code in another group. A group can't be moved.
pub fn Classification.move(edit self, id: Str, group: [Int]) {
  claim if fails { identical(self, old self) }
  claim @entries.filter(other => other.id != id) == (old @entries).filter(other => other.id != id)

  // The language keeps all but its code.
  claim match (old self).find(id) {
    some(before) if succeeds and not before.is_group => any after in @entries {
      after == Entry { ..before, code: after.code } and codes.parent(after.code) == group
    }
    else => identical(self, old self)
  }

  entry = @find(id) else return
  if entry.is_group or codes.parent(entry.code) == group { return }

  var moved = self
  moved.remove(id)
  moved.insert(Entry { ..entry, code: @next_code(group) })
  self = moved
}

// Removes an entry, along with all that's in it.
pub fn Classification.remove(edit self, id: Str) {
  claim @entries == match (old self).find(id) {
    some(group) if group.is_group =>
      (old @entries).filter(other => not codes.contains(group.code, other.code))
    else => (old @entries).filter(other => other.id != id)
  }

  removed = @find(id) else return
  @entries.retain(entry => not codes.contains(removed.code, entry.code))
}

fn Classification.next_code(self, group: [Int]) -> Code {
  numbers = @entries.filter_map(entry => (try entry.code.strip_prefix(group)).first())
  group + [(numbers.max() else 0) + 1]
}

// No answer could match a name with no letters.
fn check_name(name: Str) {
  if Spelling(name).letters.is_empty() { fail Refusal.blank_name }
}

// A follow-up offers languages by their labels, so no two can have the same one.
fn Classification.check_label(self, id: Str, label: Str) {
  check_name(label)
  trimmed = unicode.trim(label)
  if @entries.any(other => other.id != id and unicode.equals_no_case(other.label, trimmed)) {
    fail Refusal.label_taken
  }
}

fn Classification.check_group(self, code: [Int]) {
  if not code.is_empty() and @at(code)?.is_group != true { fail Refusal.no_group }
}
