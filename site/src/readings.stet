// Reads one written name, alone or in its list, and gives it a code.
import ./classification { Entry }
import ./codes { Code }
import ./coding { Coding, Reply }
import ./lexicon { Basis, Lexicon, lists, spell_label }
import ./spelling { Spelling }

const uncoded_label = "Not coded"

// What's made of one name. `label` is that of its code.
pub type Reading {
  pub readonly name: Text,
  spelling: Spelling,
  pub readonly basis: Basis?,
  pub readonly coding: Coding,
  pub readonly label: Text,
}
  claim @spelling == Spelling(@name)
  claim if @coding.is_language() { @coding.code is not none }

pub spec fn is_listed(lexicon: Lexicon, name: Str) -> Bool {
  any entry in lexicon.known.entries { lists(entry, name) }
}

// A name could mean a language that lists it, and any language in a group that does.
pub spec fn could_mean(lexicon: Lexicon, name: Str, entry: Entry) -> Bool {
  not entry.is_group and any holder in lexicon.known.entries {
    lists(holder, name) and codes.contains(holder.code, entry.code)
  }
}

pub spec fn is_ambiguous(lexicon: Lexicon, name: Str) -> Bool {
  lexicon.known.entries.count(entry => could_mean(lexicon, name, entry)) > 1
}

pub spec fn only_means(lexicon: Lexicon, name: Str, entry: Entry) -> Bool {
  not entry.is_group and lists(entry, name) and not is_ambiguous(lexicon, name)
}

// If a name is recorded as turned down, each language that it could mean was passed over.
pub spec fn is_fair(coded: Coding, reply: Reply?) -> Bool {
  coded.outcome != :rejected or every entry in coded.meanings { coding.passes_over(reply, entry) }
}

// Reads a name that stands alone.
pub fn read_name(lexicon: Lexicon, name: Str, reply: Reply? = none) -> Reading {
  claim result.name == name
  claim every entry in lexicon.known.entries {
    if result.coding.code == entry.code { result.label == entry.label }
  }

  // A name with one meaning is identified as that language, with no follow-up.
  claim every entry in lexicon.known.entries {
    if only_means(lexicon, name, entry) and reply is none | some(:unsure) {
      result.coding.outcome == :identified and result.coding.code == entry.code
    }
  }

  claim if is_listed(lexicon, name) and result.coding.outcome == :asking {
    is_ambiguous(lexicon, name)
  }

  // A name with several has a follow-up that offers them all, and a code that contains them all.
  claim if is_ambiguous(lexicon, name) and reply is none | some(:unsure) {
    result.coding.outcome == (if reply is none { :asking } else { :broad })
      and result.coding.meanings
        == lexicon.known.entries.filter(entry => could_mean(lexicon, name, entry))
      and result.coding.code is some(group)
      and every entry in lexicon.known.entries {
        if could_mean(lexicon, name, entry) { codes.contains(group, entry.code) }
      }
  }

  // Only the respondent's choice makes it a language.
  claim if is_ambiguous(lexicon, name) and result.coding.outcome is :identified | :clarified {
    coding.is_choice(lexicon.known, reply)
  }

  claim every entry in lexicon.known.entries {
    if coding.chooses(reply, entry) {
      result.coding.outcome == :clarified and result.coding.code == entry.code
    }
  }

  claim is_fair(result.coding, reply)

  // Unless the respondent chose it, a code rests on a name that's listed, or on two together.
  claim if result.coding.code is not none and not coding.is_choice(lexicon.known, reply) {
    is_listed(lexicon, name) or result.basis is some(:combined)
  }

  // Any name that's recognized is coded from all the entries that it was taken for.
  claim if lexicon.look_up(name) is some(hit) {
    result.basis == hit.basis
      and result.coding
        == if hit.basis is :near {
          coding.code_near(lexicon.known, hit.entries, reply)
        } else {
          coding.code_name(lexicon.known, hit.entries, reply)
        }
  } else {
    result.coding.outcome is :unlisted | :clarified
  }

  found = lexicon.look_up(name)
  named = found?.entries else []
  proof has_same_meanings(lexicon, name, named)
  coded = if found?.basis is some(:near) {
    coding.code_near(lexicon.known, named, reply)
  } else {
    coding.code_name(lexicon.known, named, reply)
  }

  // An ambiguous name has several meanings to code from, so it isn't identified.
  prove if is_ambiguous(lexicon, name) { coded.meanings.size > 1 and coded.outcome != :identified }

  labeled(lexicon, name, found?.basis, coded)
}

fn labeled(lexicon: Lexicon, name: Str, basis: Basis?, take coded: Coding) -> Reading {
  proved require not coded.is_language() or coded.code is not none

  label = coded.code.map(code => lexicon.known.label_at(code)) else uncoded_label
  Reading { name, spelling: Spelling(name), basis, coding: coded, label }
}

// Ties the meanings of a written name to those of the entries that were found for it.
proof fn has_same_meanings(lexicon: Lexicon, name: Str, named: [Entry]) {
  spec all = lexicon.known.entries
  claim if every it in all { could_mean(lexicon, name, it) == coding.covers(named, it) } {
    all.filter(it => could_mean(lexicon, name, it)) == all.filter(it => coding.covers(named, it))
  }
}

// Whether a listed name gains a meaning from the later items of its list, as "Irish" does in "Irish
// and British Sign Language".
pub spec fn gains(lexicon: Lexicon, name: Str, later: [Text], entry: Entry) -> Bool {
  is_listed(lexicon, name)
    and not entry.is_group
    and not could_mean(lexicon, name, entry)
    and any item in later {
      spell_label(name, item, entry) and not is_read_as(lexicon, item, entry)
    }
}

pub spec fn is_ambiguous_in_list(lexicon: Lexicon, name: Str, later: [Text]) -> Bool {
  any entry in lexicon.known.entries { gains(lexicon, name, later, entry) }
}

// The name is listed with one meaning that its list doesn't add to, or else it's two names
// together.
pub spec fn is_beyond_doubt(lexicon: Lexicon, name: Str, later: [Text], basis: Basis?) -> Bool {
  if not is_listed(lexicon, name) { return basis is some(:combined) }
  not is_ambiguous(lexicon, name) and not is_ambiguous_in_list(lexicon, name, later)
}

// Whether a name means just this language, when it stands alone and has no reply.
fn is_read_as(lexicon: Lexicon, name: Str, entry: Entry) -> Bool {
  coded = read_name(lexicon, name).coding
  coded.outcome == :identified and coded.code == entry.code
}

// `later` has the items that come after the name in its list.
pub fn read_in_list(lexicon: Lexicon, name: Str, later: [Text], reply: Reply?) -> Reading {
  spec has_gained = is_ambiguous_in_list(lexicon, name, later)
  claim result.name == name
  claim every entry in lexicon.known.entries {
    if result.coding.code == entry.code { result.label == entry.label }
  }

  // A name that gains nothing is read as if it stood alone.
  claim if not has_gained { result == read_name(lexicon, name, reply) }
  claim every entry in lexicon.known.entries {
    if only_means(lexicon, name, entry) and not has_gained and reply is none {
      result.coding.outcome == :identified and result.coding.code == entry.code
    }
  }

  claim if is_listed(lexicon, name) and result.coding.outcome == :asking {
    has_gained or is_ambiguous(lexicon, name)
  }

  // A name that gains a meaning has a follow-up that offers its old meanings and its new ones, and
  // a code that contains them all.
  claim if has_gained and reply is none | some(:unsure) {
    result.coding.outcome == (if reply is none { :asking } else { :broad })
      and result.coding.code is some(group)
      and every entry in lexicon.known.entries {
        result.coding.meanings.has(entry)
            == (could_mean(lexicon, name, entry) or gains(lexicon, name, later, entry))
          and (not result.coding.meanings.has(entry) or codes.contains(group, entry.code))
      }
  }

  // Where there's any doubt, only the respondent's choice makes a name a language.
  claim if result.coding.is_language() {
    is_beyond_doubt(lexicon, name, later, result.basis) or coding.is_choice(lexicon.known, reply)
  }

  claim every entry in lexicon.known.entries {
    if coding.chooses(reply, entry) {
      result.coding.outcome == :clarified and result.coding.code == entry.code
    }
  }

  claim is_fair(result.coding, reply)

  if not later.is_empty() and lexicon.exact(name) is some(found) {
    gained = gained_meanings(lexicon, name, found.entries, later)
    prove if gained.first() is some(entry) { gains(lexicon, name, later, entry) }
    prove has_gained == not gained.is_empty()
    if not gained.is_empty() {
      prove every entry in lexicon.known.entries {
        coding.covers(found.entries + gained, entry)
          == (could_mean(lexicon, name, entry) or gained.has(entry))
      }

      coded = coding.code_name(lexicon.known, found.entries + gained, reply, has_gained: true)
      return labeled(lexicon, name, found.basis, coded)
    }
  }

  read_name(lexicon, name, reply)
}

// `named` has the entries that list the name.
fn gained_meanings(lexicon: Lexicon, name: Str, named: [Entry], later: [Text]) -> List<Entry> {
  proved require is_listed(lexicon, name)
  proved require every entry in lexicon.known.entries {
    could_mean(lexicon, name, entry) == coding.covers(named, entry)
  }

  claim every entry in lexicon.known.entries {
    result.has(entry) == gains(lexicon, name, later, entry)
  }

  claim every entry in result { lexicon.known.entries.has(entry) }

  lexicon.labels_with(name).filter(entry => {
    if entry.is_group or named.any(holder => codes.contains(holder.code, entry.code)) {
      return false
    }

    label = Spelling(entry.label)
    later.any(item => label.is_spelled_by(name, item) and not is_read_as(lexicon, item, entry))
  })
}

pub fn Reading.turned_down(self) -> Reading {
  Reading {
    ..self,
    coding: Coding { ..@coding, outcome: :rejected, code: none },
    label: uncoded_label,
  }
}

pub fn Reading.is_near_spelling(self) -> Bool { @basis is some(:near) }

pub fn Reading.code_text(self) -> Text {
  claim if @coding.code is some(code) { result == codes.text(code) } else { result == "" }

  @coding.code.map(code => codes.text(code)) else ""
}

// Whether a name has been tied to the one language that has this code.
pub spec fn Reading.is_coded_as(self, language: Code) -> Bool {
  @coding.outcome is :identified | :clarified and @coding.code == language
}

// Neither has a code, and if the classification listed one, it would find the other.
pub spec fn are_uncoded_twins(a: Reading, b: Reading) -> Bool {
  a.coding.code is none and b.coding.code is none and Spelling(a.name).matches(Spelling(b.name))
}

// Whether two names are counted as one.
pub fn Reading.is_same_as(self, other: Reading) -> Bool {
  claim if identical(self, other) or are_uncoded_twins(self, other) { result }
  claim every code: Code {
    if @is_coded_as(code) or other.is_coded_as(code) {
      result == (@is_coded_as(code) and other.is_coded_as(code))
    }
  }

  if @coding.code != other.coding.code { return false }
  if @coding.code is none {
    return @name == other.name or @spelling.matches(other.spelling)
  }

  if @coding.is_language() != other.coding.is_language() { return false }
  @coding.is_language() or @coding.meanings == other.coding.meanings
}
