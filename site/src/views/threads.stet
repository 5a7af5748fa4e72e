// Draws the household's portrait.
import avatar { Avatar }
import /site/src/derived
import /site/src/household { Question, Resident }
import /site/src/mentions { Mention }
import /site/src/portrait { Language, Portrait, Thread }
import /site/src/shelf
import /site/src/tally
import ./wording { Coded, Words }

// The person or the language whose threads stand out.
type Spot = person(Int) | language(Int)

fn is_faded(thread: Thread, spot: Spot?) -> Bool {
  spot is some(it) and it != :person(thread.person) and it != :language(thread.language)
}

fn totals(all: [Mention]) -> Text {
  (languages, others) = (tally.languages(all).size, tally.count_unidentified(all))
  var parts = List<Text>()
  if languages > 0 { parts.push(languages.with_noun("language", "languages")) }
  if others > 0 {
    parts.push("{others.with_noun("name", "names")} not identified")
  }

  if parts.is_empty() { "No answers" } else { parts.join(", ") }
}

fn totals_for(resident: Resident) -> Text {
  if resident.is_infant() { return "Infant, not asked" }
  totals(mentions.of_resident(derived.mentioned, resident.id))
}

pub view Threads() {
  var spot: Spot? = none
  live drawn = Portrait(shelf.home.residents, derived.mentioned)

  <section class="sheet">
    <header class="row">
      <hgroup>
        <h2 id="step-title" tabindex="-1">"The languages of this home"</h2>
        <p class="total">{totals(derived.mentioned)}</p>
      </hgroup>
      <ul class="legend end">
        for question in Question.all { <li class="on-{question.name}">{question.title}</li> }
      </ul>
    </header>
    <div class="portrait">
      <ul class="people">
        for at, resident in shelf.home.residents {
          <Node own={:person(at)} spot={edit @spot}>
            <Avatar name={resident.name} class="wide-only"/>
            <span class="lines">
              <strong>{resident.name}</strong><small>{totals_for(resident)}</small>
            </span>
          </Node>
        }
      </ul>
      <div class="loom"><Drawing drawn={@drawn} spot={@spot}/></div>
      <ul class="languages">
        for at, language in @drawn.languages key at {
          <Node own={:language(at)} spot={edit @spot}><LanguageLines language={language}/></Node>
        }
      </ul>
    </div>
  </section>
}

view Node(own: Spot, edit spot: Spot?, children: view()) {
  <li
    tabindex="0"
    on.pointerenter={@spot = own}
    on.pointerleave={@spot = none}
    on.focus={@spot = own}
    on.blur={@spot = none}
  >
    children()
  </li>
}

view LanguageLines(language: Language) {
  <span class="lines">
    <Coded reading={language.reading}/>
    <span class="names">
      for name in language.names { <Words text={name}/> }
    </span>
  </span>
}

view Drawing(drawn: Portrait, spot: Spot?) {
  <svg
    viewBox="0 0 100 {drawn.height()}"
    preserveAspectRatio="none"
    role="img"
    aria-label="Threads from each person to their languages. The table below has the same facts."
  >
    for at, thread in drawn.threads key at {
      <path
        class="on-{thread.question.name}"
        class.unsettled={not drawn.languages[thread.language].reading.coding.is_language()}
        class.faded={is_faded(thread, spot)}
        d={drawn.path(thread)}
      />
    }
  </svg>
}
