// Introduces the questionnaire, with a field for trying a name before anyone is listed.
import /site/src/codes
import /site/src/derived
import /site/src/mentions
import /site/src/readings { Reading }
import /site/src/shelf
import ./wording { Coded }

const samples: List<Text> = ["Gaelic", "Ελληνικά", "Québécois", "Portugese", "عربي", "Tonga"]

pub view Welcome() {
  <section class="welcome">
    <div class="pitch">
      <h2>"Your languages, by the names that you call them"</h2>
      <p>
        "Tell us what each person first learned, speaks at home and uses at work. "
        "We keep your words exactly, and ask which language you mean only when a name could be several."
      </p>
    </div>
    <TryOut/>
  </section>
}

view TryOut() {
  var words = samples[0]

  <div class="try-out">
    <label>
      "Try a language"
      <input dir="auto" autocomplete="off" spellcheck="false" value={edit @words}/>
    </label>
    <div class="samples">
      for sample in samples {
        <button class="small" on.click={@words = sample}>{sample}</button>
      }
    </div>
    <div class="verdicts">
      if not @words.is_blank() {
        for at, reading in mentions.read_words(derived.lexicon, @words) key at {
          <p class="verdict"><Coded reading={reading}/><small>{explain(reading)}</small></p>
        }
      }
    </div>
  </div>
}

fn explain(reading: Reading) -> Text {
  if reading.coding.outcome == :asking { return follow_up(reading) }

  code = reading.coding.code
    else return "It isn't on our list, so it would be kept for a person to code."
  "Matched by {reading.basis?.label else "name"}, in {shelf.known.label_at(codes.parent(code))}."
}

fn follow_up(reading: Reading) -> Text {
  labels = reading.coding.meanings.map(entry => entry.label)
  if labels.size > 5 { return "We'd ask which of {labels.size} languages you mean." }

  choices = if labels is [only] {
    only
  } else {
    "{labels[..labels.size - 1].join(", ")} or {labels[labels.size - 1]}"
  }

  if reading.is_near_spelling() {
    "We'd ask: did you mean {choices}?"
  } else {
    "We'd ask: {choices}?"
  }
}
