// Something that was written in, beside what's been made of it.
import icons { Icon }
import /site/src/checks
import /site/src/derived
import /site/src/edits
import /site/src/household { Answer }
import /site/src/remarks
import /site/src/shelf
import ./prompts { Prompt, SecondThoughts }
import ./wording { Coded, Words }

pub view AnswerRow(answer: Answer) {
  fn erase() {
    edits.apply(:erase(answer.id))
    Window.focus("write-{answer.question.name}")
  }

  <li class="answer" tabindex="-1">
    <div class="written"><Words text={answer.words}/></div>
    <div class="readings">
      for position, mention in derived.mentioned if mention.answer.id == answer.id key position {
        <div class="reading">
          <Coded reading={mention.reading}/>
          <small>{remarks.on_mention(derived.mentioned, position).join(" · ")}</small>
          <SecondThoughts mention={mention}/>
        </div>
      }
    </div>
    <button
      class="ghost icon small"
      aria-label="Remove {answer.words} from {answer.question.title}"
      on.click={erase()}
    >
      <Icon name={icons.x}/>
    </button>
    for position, mention in derived.mentioned if mention.answer.id == answer.id key position {
      if checks.for_mention(shelf.home, derived.mentioned, position) is some(check) {
        <Prompt check={check}/>
      }
    }
  </li>
}
