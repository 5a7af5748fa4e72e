// The households of a trial, and their numbers.
//
// Each is stored under a key of its own, "household/NUMBER/ID", so that no tab's save can overwrite
// another household. The number is in the key, where damage to the text can't reach it, and a
// removed household leaves its key behind, so that its number isn't used again.
import json
import ./checks
import ./household { Household }
import ./lexicon { Lexicon }
import ./mentions { Mention }
import ./record { Record }

pub const key_prefix = "household/"
const removed_text = "removed"

// A damaged household's text is kept as it is, since someone may be able to mend it.
pub type Contents = kept(Household) | damaged(Text) | removed

pub fn Contents.read(text: Str) -> Contents {
  if text == removed_text { return :removed }
  home = json.decode_saved<Household>(text) catch _ { return :damaged(text) }

  // "{}" reads as a household too, but as one that has never had a resident.
  if home.next_id > 1 { :kept(home) } else { :damaged(text) }
}

pub data Stored { key: Text, text: Text }

// What's known of one household. `stored` is what the browser had for it when this tab last looked.
pub data Folder {
  key id: Text,
  number: Int,
  contents: Contents,
  stored: Stored? = none,
  is_saved: Bool = false,
}

pub fn Folder.home(self) -> Household? {
  if @contents is :kept(home) { home } else { none }
}

// Returns what has yet to be saved.
pub fn Folder.unsaved(self) -> Stored? {
  if @is_saved { return none }

  written = match @contents {
    :kept(home) => json.encode(home)
    :removed => removed_text
    :damaged(text) => text
  }

  Stored { key: @stored?.key else "{key_prefix}{@number}/{@id}", text: written }
}

pub type Trial { pub readonly folders: List<Folder> = [] }
  // No two households have the same number, even if one has been removed.
  claim every later, folder in @folders {
    folder.number >= 1 and every earlier in 0..later { @folders[earlier].number < folder.number }
  }

pub fn Trial.new() -> Trial { Trial {} }

pub fn Trial.find(self, id: Str) -> Folder? { @folders.first_where(folder => folder.id == id) }

// A household, with what's made of each name in it.
pub data CodedHome { number: Int, home: Household, mentioned: List<Mention>, record: Record }

pub fn CodedHome.open_count(self) -> Int {
  @home.residents.sum(resident => checks.for_resident(resident, @home, @mentioned).size)
}

pub fn Trial.coded(self, lexicon: Lexicon) -> List<CodedHome> {
  // Each household that can be read is there once, and no other.
  claim every folder in @folders {
    if folder.contents is :kept(_) { result.any(it => it.number == folder.number) }
  }

  claim every later in 0..result.size {
    every earlier in 0..later { result[earlier].number < result[later].number }
  }

  // Its record rests on nothing but its own answers and the classification.
  claim every it in result {
    any folder in @folders {
      folder.number == it.number and folder.contents == :kept(it.home)
    }
  }

  claim every it in result {
    it.mentioned == mentions.in_household(it.home, lexicon)
      and it.record == Record(it.home, it.mentioned)
  }

  @folders.filter_map(folder => {
    home = try folder.home()
    mentioned = mentions.in_household(home, lexicon)
    CodedHome { number: folder.number, home, mentioned, record: Record(home, mentioned) }
  })
}

fn Trial.next_number(self) -> Int { (@folders.last()?.number else 0) + 1 }

pub fn Trial.add(edit self, id: Str, take contents: Contents) {
  claim @folders.last() is some(added)
    and identical(@folders, old @folders + [added])
    and (added.id, added.contents) == (id, contents)
    and added.number == ((old @folders).last()?.number else 0) + 1

  @folders.push(Folder { id, number: @next_number(), contents })
}

pub fn Trial.put(edit self, id: Str, take contents: Contents) {
  // Every household keeps its number, and no other changes at all.
  claim @folders.size == old @folders.size
  claim every at, before in old @folders {
    (@folders[at].id, @folders[at].number) == (before.id, before.number)
      and (before.id == id or identical(@folders[at], before))
  }

  claim if (old self).find(id) is not none { @find(id)?.contents == contents }

  at = @folders.find_where(folder => folder.id == id) else return
  @folders[at].contents = contents
  @folders[at].is_saved = false
}

pub fn Trial.mark_saved(edit self, id: Str, take stored: Stored) {
  claim @folders.size == old @folders.size
  claim every at, before in old @folders {
    identical(@folders[at].contents, before.contents) and @folders[at].number == before.number
  }

  at = @folders.find_where(folder => folder.id == id) else return
  @folders[at].stored = stored
  @folders[at].is_saved = true
}

// Takes in all that the browser has now. A change that couldn't be saved is kept, unless another
// tab has saved that household since.
pub fn Trial.catch_up(edit self, all: [Stored]) {
  var before = Map.of(@folders, folder => (folder.id, folder))
  var now = Trial()
  for (number, id, stored) in in_order(all) {
    folder = match before.swap_remove(id) {
      some(known) if known.stored is some(seen) and seen == stored => known
      else => Folder { id, number, contents: Contents.read(stored.text), stored, is_saved: true }
    }

    // Two tabs that start a household in the same instant write the same number in their keys.
    now.folders.push(Folder { ..folder, number: max(number, now.next_number()) })
  }

  for folder in @folders {
    if folder.stored is none and before.has(folder.id) { now.add(folder.id, folder.contents) }
  }

  self = now
}

fn in_order(all: [Stored]) -> List<(Int, Text, Stored)> {
  var found = List<(Int, Text, Stored)>()
  for stored in all {
    (digits, some(id)) = (stored.key.strip_prefix(key_prefix) else continue).cut('/') else continue
    number = u32.of(digits.parse_digits(10) else continue) else continue
    found.push((number, id, stored))
  }

  found.sorted_by(((number, id, _)) => (number, id))
}
