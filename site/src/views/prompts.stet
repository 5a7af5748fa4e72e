// The questions that an answer can lead to.
import /site/src/checks { Check }
import /site/src/classification { Entry }
import /site/src/coding { Reply }
import /site/src/edits
import /site/src/mentions { Mention }
import /site/src/notes { Note }
import /site/src/shelf
import ./wording

pub view Prompt(check: Check) {
  match check {
    :follow_up(mention) => <FollowUp mention={mention}/>
    :unshared(mention) => <UnsharedQuery mention={mention}/>
    :unanswered(_) => {}
  }
}

view FollowUp(mention: Mention) {
  fn answer(reply: Reply) { edits.set_note(mention, Note.of(reply)) }

  reading = mention.reading

  <div class="prompt follow-up" role="group" aria-label="Follow-up on {reading.name}">
    <p class="asked">
      "“" <bdi>{reading.name}</bdi> "” "
      if reading.is_near_spelling() {
        "isn't on our list. Did you mean…?"
      } else {
        "can mean more than one language. Which is it?"
      }
    </p>
    <div class="meanings">
      for entry in reading.coding.meanings {
        <button class="plain meaning" on.click={answer(reading.coding.choice(entry.id))}>
          <strong>{entry.label}</strong>
          <small>{familiar_names(entry, reading.coding.meanings)}</small>
        </button>
      }
    </div>
    <div class="row">
      <button class="small" on.click={answer(:unsure)}>"I'm not sure"</button>
      <button class="small" on.click={answer(reading.coding.rejection())}>"None of these"</button>
      if reading.coding.code is none {
        <small>"For now it has no code."</small>
      } else {
        <small>"For now it's coded as {reading.code_text()} {reading.label}."</small>
      }
    </div>
  </div>
}

// Someone may know their language only by a local name or a dialect's. One that's shared with
// another choice wouldn't help them.
fn familiar_names(entry: Entry, choices: [Entry]) -> Text {
  own = entry.local_names.filter(name => choices.count(other => other.local_names.has(name)) == 1)
  (own.first_items(1) + entry.dialects).first_items(3).join(", ")
}

view UnsharedQuery(mention: Mention) {
  speaker = shelf.home.resident(mention.answer.resident) else return
  others = shelf.home.residents.filter(other => other.id != speaker.id and other.is_asked(:home))

  <div class="prompt unshared" role="group" aria-label="Query on {mention.reading.name}">
    <p class="asked">
      "Nobody else here speaks “" <bdi>{mention.reading.name}</bdi> "” at home. Is that right?"
    </p>
    <small>
      "It may well be, if {speaker.name} speaks it with a baby, with visitors or on the phone."
    </small>
    <div class="row">
      <button
        class="small"
        on.click={edits.set_note(mention, Note { ..mention.note, is_confirmed: true })}
      >
        "Yes, only {speaker.name}"
      </button>
      for other in others {
        <button class="small" on.click={edits.write_again(mention, other.id, :home)}>
          "{other.name} does too"
        </button>
      }
    </div>
    if wording.reply(mention) is some(reply) {
      <small class="copied">"Anyone who does too gets the same reply: {reply}."</small>
    }
  </div>
}

// Lets the respondent take back a reply, or turn down a guess at what they meant.
pub view SecondThoughts(mention: Mention) {
  (name, coding) = (mention.reading.name, mention.reading.coding)

  if coding.outcome == :asking { return }

  if mention.note != Note {} {
    <button
      class="link small"
      aria-label="Change reply on {name}"
      on.click={edits.set_note(mention, Note {})}
    >
      "Change reply"
    </button>
  } else if mention.reading.basis is some(:combined) {
    <button class="link small" on.click={edits.set_note(mention, Note.of(coding.rejection()))}>
      "Not {mention.reading.label}"
    </button>
  }
}
