// Words the remarks that stand beside a code, on the screen and in the record.
import ./coding { Coding }
import ./lexicon { Basis }
import ./mentions { Mention }
import ./tally

// Says how a mention came by its code, for a person to read.
pub fn on_mention(all: [Mention], position: Int) -> List<Text> {
  require 0 <= position < all.size

  // A guess always says so, until the respondent has chosen a language or turned it down.
  spec own = all[position].reading
  claim if own.coding.outcome is :asking | :unsure and own.basis is some(:near) {
    result.has("near spelling")
  }

  claim if own.coding.code is not none and own.coding.outcome != :clarified {
    if own.basis is some(:combined) { result.has("two names together") }
  }

  mention = all[position]
  var said = List<Text>()
  if mention.reading.basis is some(basis) and is_worth_saying(basis, mention.reading.coding) {
    said.push(basis.label)
  }

  match mention.reading.coding.outcome {
    :identified => {}
    :clarified => said.push("clarified")
    :asking => said.push("not yet clarified")
    :broad => said.push("group only")
    :unsure => said.push("not sure")
    :rejected => said.push("not what we suggested")
    :unlisted => said.push("not on our list")
  }

  if tally.repeated(all, position) is some(first) {
    said.push("counted once, with “{first.reading.name}”")
  }

  if mention.note.is_confirmed { said.push("confirmed") }
  said
}

fn is_worth_saying(basis: Basis, coded: Coding) -> Bool {
  match basis {
    :standard => false
    :other | :local | :dialect => coded.outcome == :identified
    :near => coded.outcome is :asking | :unsure
    :combined => coded.code is not none and coded.outcome != :clarified
  }
}
