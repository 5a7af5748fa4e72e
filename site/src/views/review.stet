// The last step, which gathers all that's still open. A query on one person's home language often
// arises only after later people have answered, so this is where it's first seen.
import icons { Icon }
import /site/src/household { Resident }
import /site/src/navigation
import /site/src/saved
import ./prompts { Prompt }
import ./step_footer { StepFooter }

pub view Review() {
  <section class="sheet" tabindex="-1">
    <hgroup>
      <h2 id="step-title" tabindex="-1">"Final check"</h2>
      <p role="status">
        if saved.open_count == 0 {
          "There's nothing left to answer."
        } else {
          "{saved.open_count.with_noun("question", "questions")} left to answer."
        }
      </p>
    </hgroup>
    for resident in saved.home.residents { <OpenChecks resident={resident}/> }
    if saved.open_count == 0 {
      <div class="thanks">
        <Icon name={icons.circle_check}/>
        <h3>"Thank you"</h3>
        <p>"Gracias · Asante · Дякую · Diolch · Salamat · Ευχαριστώ · Miigwech"</p>
      </div>
    }
    <StepFooter/>
  </section>
}

view OpenChecks(resident: Resident) {
  open = saved.checks_for(resident)

  if open.is_empty() { return }

  <section class="open-checks">
    <header class="row">
      <h3>{resident.name}</h3>
      <button class="link end" on.click={navigation.go_to(:person(resident.id))}>
        "Go to {resident.name}'s answers"
      </button>
    </header>
    for position, check in open key position {
      <div class="check on-{check.question().name}">
        <p>
          <span class="topic">{check.question().title}</span>
          if check is :unanswered(_) { " has no answer yet." }
        </p>
        <Prompt check={check}/>
      </div>
    }
  </section>
}
