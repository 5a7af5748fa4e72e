// The questionnaire's steps, and the one that's open.
import avatar { Avatar }
import icons { Icon }
import /site/src/derived
import /site/src/household { Resident }
import /site/src/navigation { Step }
import /site/src/shelf
import ./notices { OpenHousehold }
import ./person { Person }
import ./residents { Residents }
import ./review { Review }
import ./welcome { Welcome }

pub view Questionnaire() {
  if navigation.step == :residents { <Welcome/> }
  <div class="questionnaire">
    <aside class="stack"><OpenHousehold/><Steps/></aside>
    match navigation.step {
      :residents => <Residents/>
      :review => <Review/>
      :person(id) => if shelf.home.resident(id) is some(resident) {
        <Person key={id} resident={resident}/>
      }
    }
  </div>
}

view Steps() {
  <nav class="steps" aria-label="Steps">
    <StepButton step={:residents} detail={shelf.home.residents.size.with_noun("person", "people")}>
      <span class="mark"><Icon name={icons.house}/></span>
    </StepButton>
    for resident in shelf.home.residents {
      <StepButton
        step={:person(resident.id)}
        detail={progress(resident)}
        is_open={not derived.checks_for(resident).is_empty()}
      >
        <Avatar name={resident.name}/>
      </StepButton>
    }
    <StepButton step={:review} detail="Anything left open">
      <span class="mark"><Icon name={icons.list_checks}/></span>
    </StepButton>
  </nav>
}

fn progress(resident: Resident) -> Text {
  if resident.is_infant() { return "Infant, skipped" }
  open = derived.checks_for(resident).size
  if open == 0 { "Complete" } else { "{open} to answer" }
}

view StepButton(step: Step, detail: Str, is_open: Bool = false, children: view()) {
  <button
    class="plain step"
    class.open={is_open}
    aria-current={if navigation.step == step { "step" }}
    disabled={not navigation.steps.has(step)}
    on.click={navigation.go_to(step)}
  >
    children()
    <span class="step-words"><strong>{navigation.title(step)}</strong><small>{detail}</small></span>
  </button>
}
