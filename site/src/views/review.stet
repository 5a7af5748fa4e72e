// The last step, which gathers all that's still open. A query on one person's home language often
// arises only after later people have answered, so this is where it's first seen.
import icons { Icon }
import /site/src/derived
import /site/src/household { Resident }
import /site/src/navigation
import /site/src/shelf
import ./prompts { Prompt }
import ./residents
import ./step_footer { StepFooter }

// Someone who's left in the form is a question too, though nothing of them is saved.
pub live left_to_answer = derived.open_count + if residents.has_newcomer { 1 } else { 0 }

pub view Review() {
  <section class="sheet" tabindex="-1">
    <hgroup>
      <h2 id="step-title" tabindex="-1">"Final check"</h2>
      <p role="status">
        if @left_to_answer == 0 {
          "There's nothing left to answer."
        } else {
          "{@left_to_answer.with_noun("question", "questions")} left to answer."
        }
      </p>
    </hgroup>
    if residents.has_newcomer { <Newcomer/> }
    for resident in shelf.home.residents { <OpenChecks resident={resident}/> }
    if @left_to_answer == 0 {
      <div class="thanks">
        <Icon name={icons.circle_check}/>
        <h3>"Thank you"</h3>
        <p>"Gracias · Asante · Дякую · Diolch · Salamat · Ευχαριστώ · Miigwech"</p>
      </div>
    }
    <StepFooter/>
  </section>
}

view Newcomer() {
  <section class="open-checks">
    <header class="row">
      <h3>"Who lives here"</h3>
      <button class="link end" on.click={navigation.go_to(:residents)}>
        "Go to who lives here"
      </button>
    </header>
    <p>"Someone's details are still in the form. Add them, or clear it."</p>
  </section>
}

view OpenChecks(resident: Resident) {
  open = derived.checks_for(resident)

  if open.is_empty() { return }

  <section class="open-checks">
    <header class="row">
      <h3>{resident.name}</h3>
      <button class="link end" on.click={navigation.go_to(:person(resident.id))}>
        "Go to {resident.name}'s answers"
      </button>
    </header>
    // The rows are drawn afresh when one goes. Otherwise the next prompt would inherit the button
    // that was just pressed, and a double click would answer it too.
    for position, check in open key "{position} of {open.size}" {
      <div class="check on-{check.question().name}">
        <p>
          <span class="topic">{check.question().title}</span>
          if check is :unanswered(_) { " has no answer yet." }
        </p>
        <Prompt check={check}/>
      </div>
    }
  </section>
}
