// One resident's questions.
import icons { Icon }
import /site/src/copies
import /site/src/derived
import /site/src/edits
import /site/src/household { Question, Resident }
import /site/src/navigation
import /site/src/shelf
import ./answer { AnswerRow }
import ./step_footer { StepFooter }
import ./wording

fn ask(question: Question, name: Str) -> Text {
  match question {
    :first => "Which language did {name} first learn?"
    :home => "Which languages does {name} speak at home?"
    :work => "Which languages does {name} use at work?"
  }
}

table hint(question: Question) -> Str {
  :first => "If they grew up with more than one, give them all."
  :home  => "Dialects and sign languages count too."
  :work  => "Think of any job, paid or not, in the past year."
}

pub view Person(resident: Resident) {
  <section class="sheet">
    <hgroup>
      <h2 id="step-title" tabindex="-1">{resident.name}</h2>
      <p>"Write each language as you'd name it yourself, in any spelling or script."</p>
    </hgroup>
    for question in Question.all {
      if resident.is_asked(question) {
        <QuestionBlock resident={resident} question={question}/>
      } else {
        <p class="skipped muted">
          "“{question.title}” is skipped for anyone under {question.from_age}."
        </p>
      }
    }
    <StepFooter/>
  </section>
}

view QuestionBlock(resident: Resident, question: Question) {
  live answers = shelf.home.answers.filter(
    answer => answer.resident == resident.id and answer.question == question
  )
  live is_empty = @answers.is_empty() and navigation.draft(resident.id, question).is_blank()

  <section class="question on-{question.name}" tabindex="-1">
    <span class="numeral" aria-hidden="true">{Int(question) + 1}</span>
    <hgroup><h3>{ask(question, resident.name)}</h3><p>{hint(question)}</p></hgroup>
    // A screen reader announces each answer, and any follow-up, as it's added.
    <ul class="answers" aria-live="polite">
      for answer in @answers { <AnswerRow answer={answer}/> }
    </ul>
    <WriteIn resident={resident.id} question={question}/>
    <Reuse resident={resident.id} question={question}/>
    if question == :work and @is_empty {
      <label>
        <input
          type="checkbox"
          checked={resident.has_no_work}
          on.change={edits.apply(:set_no_work(resident.id, checked))}
        />
        "{resident.name} hasn't worked in the past year"
      </label>
    }
  </section>
}

// The browser is told not to correct anything, since the wording is the respondent's own.
view WriteIn(resident: Int, question: Question) {
  live draft = navigation.draft(resident, question)
  live id: HtmlName = "write-{question.name}"

  <form
    class="write-in"
    on.submit={
      navigation.add_draft(resident, question)
      Window.focus(@id)
    }
  >
    <input
      id={@id}
      aria-label={question.title}
      placeholder="Write a language"
      dir="auto"
      autocomplete="off"
      autocapitalize="off"
      autocorrect="off"
      spellcheck="false"
      value={@draft}
      on.input={navigation.set_draft(resident, question, value)}
    />
    <button aria-label="Add to {question.title}"><Icon name={icons.plus}/>"Add"</button>
    if not @draft.is_blank() { <small class="preview">{wording.preview(@draft)}</small> }
  </form>
}

// Saves typing a name twice. These are the household's own words, and never the classification's.
view Reuse(resident: Int, question: Question) {
  offered = copies.reusable(derived.mentioned, resident, question)

  if offered.is_empty() { return }

  <div class="reuse">
    <small>"Named already:"</small>
    for mention in offered key "{mention.answer.id} {mention.reading.name}" {
      <button class="small" on.click={edits.write_again(mention, resident, question)}>
        <bdi>{mention.reading.name}</bdi>
        if wording.reply(mention) is some(reply) { " ({reply})" }
      </button>
    }
  </div>
}
