// How a respondent's words and their codes look, wherever they're shown.
import /site/src/derived
import /site/src/mentions { Mention }
import /site/src/readings { Reading }

pub view Words(text: Str) { <bdi class="words" translate="no">{text}</bdi> }

pub view Coded(reading: Reading) {
  <span class="coded">
    if reading.coding.code is not none {
      <code class.group={not reading.coding.is_language()}>{reading.code_text()}</code> " "
    }
    {reading.label}
  </span>
}

// The reply that a name is recorded with. One that an edit has overtaken has no part in its code.
pub fn reply(mention: Mention) -> Text? {
  match mention.reading.coding.outcome {
    :clarified => mention.reading.label
    :rejected => "none of these"
    :broad | :unsure if mention.note.reply is some(:unsure) => "not sure"
    :broad | :unsure | :identified | :asking | :unlisted => none
  }
}

// Says what would be made of some words, while they're being typed.
pub fn preview(words: Str) -> Text {
  readings = mentions.read_words(derived.lexicon, words)
  if readings.all(reading => reading.coding.outcome == :unlisted) {
    return "Not on our list so far. You can add it all the same."
  }

  "Reads as {readings.map(reading => describe(reading)).join(", ")}"
}

fn describe(reading: Reading) -> Text {
  match reading.coding.outcome {
    :asking if reading.is_near_spelling() => "a spelling that we'll ask about"
    :asking => "one of {reading.coding.meanings.size} languages"
    :unlisted => "a name that we don't know"
    else => reading.label
  }
}
