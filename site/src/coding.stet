// Decides a name's code, and whether to ask about it. This starts from the entries that have the
// name, so its rules hold however spellings are matched.
import ./classification { Classification, Entry }
import ./codes { Code }

// What the respondent said about a name, with the languages that were on offer. Languages are given
// by their ids.
pub type Reply = means(chosen: Text, offered: List<Text>) | unsure | none_of(offered: List<Text>)

pub type Outcome =
  | identified  // The name means one language.
  | clarified   // The respondent chose the language.
  | asking      // The name could mean several, and the follow-up is open.
  | broad       // Only its group is known, and there's nothing more to ask.
  | unsure      // It's a near spelling, and the respondent couldn't say what was meant.
  | rejected    // The respondent meant none of the languages that the name is listed for.
  | unlisted    // The classification doesn't have the name.

// `meanings` has the languages that the name could mean, whatever the reply was.
pub data Coding { outcome: Outcome, code: Code?, meanings: List<Entry> }

pub fn Coding.is_language(self) -> Bool { @outcome is :identified | :clarified }

// Returns the ids of the languages that a follow-up offers.
pub fn Coding.offer(self) -> List<Text> { @meanings.map(entry => entry.id) }

pub fn Coding.choice(self, id: Str) -> Reply {
  claim result is :means(chosen, offered)
    and chosen == id
    and offered == @meanings.map(entry => entry.id)

  :means(id, @offer())
}

pub fn Coding.rejection(self) -> Reply { :none_of(@offer()) }

// Whether a language is one of these entries, or is in one that's a group.
pub spec fn covers(named: [Entry], entry: Entry) -> Bool {
  not entry.is_group and named.any(holder => codes.contains(holder.code, entry.code))
}

spec fn is_named(named: [Entry], entry: Entry) -> Bool { not entry.is_group and named.has(entry) }

// Whether the respondent was shown a language, and answered with another or with none of them.
pub spec fn passes_over(reply: Reply?, entry: Entry) -> Bool {
  match reply {
    none | some(:unsure) => false
    some(:none_of(offered)) => offered.has(entry.id)
    some(:means(id, offered)) => id != entry.id and offered.has(entry.id)
  }
}

pub spec fn chooses(reply: Reply?, entry: Entry) -> Bool {
  not entry.is_group and reply is some(:means(id, _)) and id == entry.id
}

pub spec fn is_choice(known: Classification, reply: Reply?) -> Bool {
  any entry in known.entries { chooses(reply, entry) }
}

// `named` has the entries that the name is listed for, and any that it has gained from its list. A
// gain makes it ambiguous even if that's its only meaning, as it is for an empty group's name.
pub fn code_name(
  known: Classification,
  named: [Entry],
  reply: Reply?,
  has_gained: Bool = false,
) -> Coding {
  require not has_gained or not named.is_empty()
  spec has_several = known.entries.count(entry => covers(named, entry)) > 1
  spec is_ambiguous = has_several or has_gained
  spec is_clarified = is_choice(known, reply)
  spec is_plain = not is_ambiguous and not is_clarified

  claim result.meanings == known.entries.filter(entry => covers(named, entry))

  // A language's name that could mean no other is identified, unless the respondent says otherwise.
  claim every entry in known.entries {
    if is_named(named, entry) and is_plain and not passes_over(reply, entry) {
      result.outcome == :identified and result.code == entry.code
    }
  }

  // No other name is. A group's name isn't, even if just one of its languages is listed.
  claim if result.outcome == :identified {
    is_plain and any entry in known.entries {
      is_named(named, entry) and not passes_over(reply, entry) and result.code == entry.code
    }
  }

  // Until a name is clarified, its code contains every language that it could mean.
  claim if not is_clarified and result.code is some(code) {
    every entry in known.entries {
      if covers(named, entry) { codes.contains(code, entry.code) }
    }
  }

  // So nobody is put down as the speaker of a language on the strength of an ambiguous name.
  claim if is_ambiguous and not is_clarified { not result.is_language() }
  claim if has_several and not is_clarified {
    every entry in known.entries { entry.is_group or result.code != entry.code }
  }

  // Nor is any detail thrown away. Any other listed name gets the narrowest code that holds its
  // entries.
  claim if not named.is_empty()
      and reply is none | some(:unsure)
      and result.outcome != :identified {
    result.code == codes.smallest_group(named.map(entry => entry.code))
  }

  claim if named.is_empty() and not is_clarified {
    result.outcome == :unlisted and result.code is none
  }

  // Only an ambiguous name has a follow-up, and it has one until there's a reply.
  claim if result.outcome == :asking { is_ambiguous }
  claim if is_ambiguous and reply is none { result.outcome == :asking }
  claim if is_ambiguous and reply is some(:unsure) { result.outcome == :broad }

  // A name whose meanings have all been turned down has no code, and isn't asked about again.
  claim if reply is some(:none_of(ids))
      and every entry in known.entries { not covers(named, entry) or ids.has(entry.id) } {
    result.code is none and result.outcome is :rejected | :unlisted
  }

  // Nobody turns down a language that they chose, or that they weren't offered.
  claim if result.outcome == :rejected {
    every entry in result.meanings { passes_over(reply, entry) }
  }

  // The respondent's choice stands for as long as the classification has that language.
  claim every entry in known.entries {
    if chooses(reply, entry) { result.outcome == :clarified and result.code == entry.code }
  }

  meanings = known.entries.filter(entry => {
    not entry.is_group and named.any(holder => entry.code.starts_with(holder.code))
  })

  if reply is some(:means(id, _)) and known.find(id) is some(chosen) and not chosen.is_group {
    return Coding { outcome: :clarified, code: chosen.code, meanings }
  }

  if named.is_empty() { return Coding { outcome: :unlisted, code: none, meanings } }
  if rules_out(reply, meanings) { return Coding { outcome: :rejected, code: none, meanings } }

  if meanings is [only] and named.has(only) and not has_gained {
    return Coding { outcome: :identified, code: only.code, meanings }
  }

  // This has to be `is`. In a browser, Stet 56 finds every reply to be `== some(:unsure)`.
  is_open = (meanings.size > 1 or has_gained) and reply is not some(:unsure)
  group = codes.smallest_group(named.map(entry => entry.code))
  Coding { outcome: if is_open { :asking } else { :broad }, code: group, meanings }
}

// A near spelling may be a language that isn't listed, so it's asked about even if it's near just
// one, and no group is known to hold it. `near` has the entries that it's one slip from.
pub fn code_near(known: Classification, near: [Entry], reply: Reply?) -> Coding {
  spec possible = known.entries.filter(entry => covers(near, entry))
  claim result.meanings == possible

  // It has the code of the language that the respondent chose, and otherwise none.
  claim every entry in known.entries {
    if chooses(reply, entry) { result.outcome == :clarified and result.code == entry.code }
  }

  claim if not is_choice(known, reply) { result.code is none and not result.is_language() }

  // If there's a language to offer, it has a follow-up until there's a reply.
  claim if possible.is_empty() { result.outcome != :asking }
  claim if not possible.is_empty() and reply is none | some(:unsure) {
    result.outcome == if reply is none { :asking } else { :unsure }
  }

  claim if reply is some(:none_of(ids)) and possible.all(entry => ids.has(entry.id)) {
    result.outcome is :rejected | :unlisted
  }

  claim if result.outcome == :rejected {
    every entry in result.meanings { passes_over(reply, entry) }
  }

  if_listed = code_name(known, near, reply)
  if if_listed.outcome is :clarified | :rejected { return if_listed }

  meanings = if_listed.meanings
  if meanings.is_empty() { return Coding { outcome: :unlisted, code: none, meanings } }
  Coding { outcome: if reply is some(:unsure) { :unsure } else { :asking }, code: none, meanings }
}

// While a chosen language is gone, a name is turned down if its one meaning was passed over.
// Otherwise it's coded as if there were no reply.
pub proof fn a_choice_lapses(
  known: Classification,
  named: [Entry],
  id: Text,
  offered: List<Text>,
  has_gained: Bool,
) {
  require not is_choice(known, :means(id, offered)) and (not has_gained or not named.is_empty())

  spec afresh = code_name(known, named, none, has_gained: has_gained)
  spec lapsed = code_name(known, named, :means(id, offered), has_gained: has_gained)
  spec is_passed_over = afresh.meanings is [only] and offered.has(only.id)
  claim if is_passed_over {
    lapsed.outcome == :rejected and lapsed.code is none
  } else {
    lapsed == afresh
  }

  spec near_afresh = code_near(known, named, none)
  spec near_lapsed = code_near(known, named, :means(id, offered))
  claim if is_passed_over { near_lapsed.outcome == :rejected } else { near_lapsed == near_afresh }
}

fn rules_out(reply: Reply?, meanings: [Entry]) -> Bool {
  match reply {
    some(:none_of(offered)) => meanings.all(entry => offered.has(entry.id))
    // The chosen language has since been removed. The name mustn't fall to one that was passed
    // over.
    some(:means(_, offered)) => meanings is [only] and offered.has(only.id)
    else => false
  }
}
