// Something that was written in, beside what's been made of it.
import icons { Icon }
import /site/src/household { Answer }
import /site/src/mentions
import /site/src/saved
import ./wording { Coded, Words }

pub view AnswerRow(answer: Answer) {
  fn erase() {
    saved.apply(:erase(answer.id))
    Window.focus("write-{answer.question.name}")
  }

  <li class="answer">
    <div class="written"><Words text={answer.words}/></div>
    <div class="readings">
      for position, mention in saved.mentioned if mention.answer.id == answer.id key position {
        <div class="reading">
          <Coded reading={mention.reading}/>
          <small>{mentions.remarks(saved.mentioned, position).join(" · ")}</small>
        </div>
      }
    </div>
    <button
      class="ghost icon small"
      aria-label="Remove {answer.words} from {answer.question.title}"
      on.click={erase()}
    >
      <Icon name={icons.x}/>
    </button>
  </li>
}
