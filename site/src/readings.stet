// Reads one written name, alone or in its list, and gives it a code.
import ./classification { Entry }
import ./codebook
import ./codes { Code }
import ./coding { Coding, Reply }
import ./household { Note }
import ./lexicon { Basis, Lexicon }
import ./spelling { Spelling }

// What's made of one name. `label` is that of its code.
pub type Reading {
  pub readonly name: Text,
  spelling: Spelling,
  pub readonly basis: Basis?,
  pub readonly coding: Coding,
  pub readonly label: Text,
}
  claim @spelling == Spelling(@name)
  claim if @coding.is_language() { @coding.code is not none }

pub spec fn is_listed(names: Lexicon, name: Str) -> Bool {
  any entry in names.known.entries { lexicon.lists(entry, name) }
}

// A name could mean a language that lists it, and any language in a group that does.
pub spec fn could_mean(names: Lexicon, name: Str, entry: Entry) -> Bool {
  not entry.is_group and any holder in names.known.entries {
    lexicon.lists(holder, name) and codes.contains(holder.code, entry.code)
  }
}

pub spec fn is_ambiguous(names: Lexicon, name: Str) -> Bool {
  names.known.entries.count(entry => could_mean(names, name, entry)) > 1
}

pub spec fn only_means(names: Lexicon, name: Str, entry: Entry) -> Bool {
  not entry.is_group and lexicon.lists(entry, name) and not is_ambiguous(names, name)
}

// If a name is recorded as turned down, each language that it could mean was passed over. That
// can't be known of an older choice.
pub spec fn is_fair(coded: Coding, note: Note) -> Bool {
  is_older_choice = note.reply is some(:means(_)) and note.offered is none
  coded.outcome != :rejected
    or is_older_choice
    or every entry in coded.meanings { coding.passes_over(note.reply, note.offered else [], entry) }
}

// Reads a name that stands alone.
pub fn read_name(names: Lexicon, name: Str, note: Note = Note {}) -> Reading {
  claim result.name == name
  claim every entry in names.known.entries {
    if result.coding.code == entry.code { result.label == entry.label }
  }

  // A name with one meaning is identified as that language, with no follow-up.
  claim every entry in names.known.entries {
    if only_means(names, name, entry) and note.reply is none | some(:unsure) {
      result.coding.outcome == :identified and result.coding.code == entry.code
    }
  }

  claim if is_listed(names, name) and result.coding.outcome == :asking { is_ambiguous(names, name) }

  // A name with several has a follow-up that offers them all, and a code that contains them all.
  claim if is_ambiguous(names, name) and note.reply is none | some(:unsure) {
    result.coding.outcome == (if note.reply is none { :asking } else { :broad })
      and result.coding.meanings
        == names.known.entries.filter(entry => could_mean(names, name, entry))
      and result.coding.code is some(group)
      and every entry in names.known.entries {
        if could_mean(names, name, entry) { codes.contains(group, entry.code) }
      }
  }

  // Only the respondent's choice makes it a language.
  claim if is_ambiguous(names, name) and result.coding.outcome is :identified | :clarified {
    any entry in names.known.entries { note.reply == some(:means(entry.id)) and not entry.is_group }
  }

  claim every entry in names.known.entries {
    if note.reply == some(:means(entry.id)) and not entry.is_group {
      result.coding.outcome == :clarified and result.coding.code == entry.code
    }
  }

  claim is_fair(result.coding, note)

  // Unless the respondent chose it, a code rests on a name that's listed, or on two together.
  claim if result.coding.code is not none and not coding.is_choice(names.known, note.reply) {
    is_listed(names, name) or result.basis is some(:combined)
  }

  // Any name that's recognized is coded from all the entries that it was taken for.
  claim if names.look_up(name) is some(hit) {
    offered_then = offer_behind(names, name, hit.entries, note)
    result.basis == hit.basis
      and result.coding
        == if hit.basis is :near {
          coding.code_near(names.known, hit.entries, note.reply, offered_then)
        } else {
          coding.code_name(names.known, hit.entries, note.reply, offered_then)
        }
  } else {
    result.coding.outcome is :unlisted | :clarified
  }

  found = names.look_up(name)
  named = found?.entries else []
  offered = offer_behind(names, name, named, note)
  proof has_same_meanings(names, name, named)
  coded = if found?.basis is some(:near) {
    coding.code_near(names.known, named, note.reply, offered)
  } else {
    coding.code_name(names.known, named, note.reply, offered)
  }

  // An ambiguous name has several meanings to code from, so it isn't identified.
  prove if is_ambiguous(names, name) { coded.meanings.size > 1 and coded.outcome != :identified }

  labeled(names, name, found?.basis, coded)
}

// An older choice was saved without its offer, which only matters once its language has gone. A
// meaning that the standard classification gives the name is taken to have been on offer.
fn offer_behind(names: Lexicon, name: Str, named: [Entry], note: Note) -> List<Text> {
  if note.offered is some(offered) { return offered }

  some(:means(id)) = note.reply else return []
  if names.known.find(id) is not none { return [] }

  [only] = coding.code_name(names.known, named, none).offer() else return []
  if codebook.could_mean(name, only) { [only] } else { [] }
}

fn labeled(names: Lexicon, name: Str, basis: Basis?, take coded: Coding) -> Reading {
  proved require not coded.is_language() or coded.code is not none

  label = coded.code.map(code => names.known.label_at(code)) else "Not coded"
  Reading { name, spelling: Spelling(name), basis, coding: coded, label }
}

// Ties the meanings of a written name to those of the entries that were found for it.
proof fn has_same_meanings(names: Lexicon, name: Str, named: [Entry]) {
  spec all = names.known.entries
  claim if every it in all { could_mean(names, name, it) == coding.could_mean(named, it) } {
    all.filter(it => could_mean(names, name, it)) == all.filter(it => coding.could_mean(named, it))
  }
}

// Whether a listed name gains a meaning from the later items of its list, as "Irish" does in "Irish
// and British Sign Language".
pub spec fn gains(names: Lexicon, name: Str, later: [Text], entry: Entry) -> Bool {
  is_listed(names, name)
    and not entry.is_group
    and not could_mean(names, name, entry)
    and any item in later {
      lexicon.spell_label(name, item, entry) and not is_read_as(names, item, entry)
    }
}

pub spec fn is_ambiguous_in_list(names: Lexicon, name: Str, later: [Text]) -> Bool {
  any entry in names.known.entries { gains(names, name, later, entry) }
}

// The name is listed with one meaning that its list doesn't add to, or else it's two names
// together.
pub spec fn is_beyond_doubt(names: Lexicon, name: Str, later: [Text], basis: Basis?) -> Bool {
  if not is_listed(names, name) { return basis is some(:combined) }
  not is_ambiguous(names, name) and not is_ambiguous_in_list(names, name, later)
}

// Whether a name means just this language, when it stands alone and has no reply.
fn is_read_as(names: Lexicon, name: Str, entry: Entry) -> Bool {
  coded = read_name(names, name).coding
  coded.outcome == :identified and coded.code == entry.code
}

// `later` has the items that come after the name in its list.
pub fn read_in_list(names: Lexicon, name: Str, later: [Text], note: Note) -> Reading {
  spec has_gained = is_ambiguous_in_list(names, name, later)
  claim result.name == name
  claim every entry in names.known.entries {
    if result.coding.code == entry.code { result.label == entry.label }
  }

  // A name that gains nothing is read as if it stood alone.
  claim if not has_gained { result == read_name(names, name, note) }
  claim every entry in names.known.entries {
    if only_means(names, name, entry) and not has_gained and note.reply is none {
      result.coding.outcome == :identified and result.coding.code == entry.code
    }
  }

  claim if is_listed(names, name) and result.coding.outcome == :asking {
    has_gained or is_ambiguous(names, name)
  }

  // A name that gains a meaning has a follow-up that offers its old meanings and its new ones, and
  // a code that contains them all.
  claim if has_gained and note.reply is none | some(:unsure) {
    result.coding.outcome == (if note.reply is none { :asking } else { :broad })
      and result.coding.code is some(group)
      and every entry in names.known.entries {
        result.coding.meanings.has(entry)
            == (could_mean(names, name, entry) or gains(names, name, later, entry))
          and (not result.coding.meanings.has(entry) or codes.contains(group, entry.code))
      }
  }

  // Where there's any doubt, only the respondent's choice makes a name a language.
  claim if result.coding.is_language() {
    is_beyond_doubt(names, name, later, result.basis) or coding.is_choice(names.known, note.reply)
  }

  claim every entry in names.known.entries {
    if note.reply == some(:means(entry.id)) and not entry.is_group {
      result.coding.outcome == :clarified and result.coding.code == entry.code
    }
  }

  claim is_fair(result.coding, note)

  if not later.is_empty() and names.exact(name) is some(found) {
    gained = gained_meanings(names, name, found.entries, later)
    prove if gained.first() is some(entry) { gains(names, name, later, entry) }
    prove has_gained == not gained.is_empty()
    if not gained.is_empty() {
      prove every entry in names.known.entries {
        coding.could_mean(found.entries + gained, entry)
          == (could_mean(names, name, entry) or gained.has(entry))
      }

      coded = coding.code_name(
        names.known,
        found.entries + gained,
        note.reply,
        note.offered else [],
        has_gained: true,
      )
      return labeled(names, name, found.basis, coded)
    }
  }

  read_name(names, name, note)
}

// `named` has the entries that list the name.
fn gained_meanings(names: Lexicon, name: Str, named: [Entry], later: [Text]) -> List<Entry> {
  proved require is_listed(names, name)
  proved require every entry in names.known.entries {
    could_mean(names, name, entry) == coding.could_mean(named, entry)
  }

  claim every entry in names.known.entries { result.has(entry) == gains(names, name, later, entry) }
  claim every entry in result { names.known.entries.has(entry) }

  names.labels_with(name).filter(entry => {
    if entry.is_group or named.any(holder => codes.contains(holder.code, entry.code)) {
      return false
    }

    label = Spelling(entry.label)
    later.any(item => label.is_spelled_by(name, item) and not is_read_as(names, item, entry))
  })
}

// Returns the note to save, for a reply to this name's follow-up.
pub fn Reading.note_for(self, reply: Reply) -> Note {
  claim result.reply == reply
  claim if reply is :means(_) { result.offered == @coding.meanings.map(entry => entry.id) }

  Note { reply, offered: if reply is :means(_) { @coding.offer() } else { none } }
}

pub fn Reading.is_near_spelling(self) -> Bool { @basis is some(:near) }

pub fn Reading.code_text(self) -> Text {
  claim if @coding.code is some(code) { result == codes.text(code) } else { result == "" }

  @coding.code.map(code => codes.text(code)) else ""
}

// Whether a name has been tied to the one language that has this code.
pub spec fn Reading.is_coded_as(self, language: Code) -> Bool {
  @coding.outcome is :identified | :clarified and @coding.code == language
}

// Neither has a code, and if the classification listed one, it would find the other.
pub spec fn are_uncoded_twins(a: Reading, b: Reading) -> Bool {
  a.coding.code is none and b.coding.code is none and Spelling(a.name).matches(Spelling(b.name))
}

// Whether two names are counted as one.
pub fn Reading.is_same_as(self, other: Reading) -> Bool {
  claim if identical(self, other) or are_uncoded_twins(self, other) { result }
  claim every code: Code {
    if @is_coded_as(code) or other.is_coded_as(code) {
      result == (@is_coded_as(code) and other.is_coded_as(code))
    }
  }

  if @coding.code != other.coding.code { return false }
  if @coding.code is none {
    return @name == other.name or @spelling.matches(other.spelling)
  }

  if @coding.is_language() != other.coding.is_language() { return false }
  @coding.is_language() or @coding.meanings == other.coding.meanings
}
