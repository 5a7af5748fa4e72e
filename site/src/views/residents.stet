// The first step, which asks who lives here.
import avatar { Avatar }
import icons { Icon }
import widgets/dialog
import /site/src/edits
import /site/src/household { Question, Resident }
import /site/src/navigation
import /site/src/shelf
import ./forms { Problem, if_changed }
import ./household_buttons { ExampleButton, NewHouseholdButton }
import ./resident_form { DetailFields, Details }

// This is outside the view, so that a half-filled form is still there after a look elsewhere.
var newcomer = Details {}
pub live has_newcomer = not @newcomer.is_blank()

pub fn drop_newcomer() { @newcomer = Details {} }

// Returns false if the form has a mistake.
fn add_newcomer() -> Bool {
  (name, age) = @newcomer.check() else return false
  edits.apply(:add_resident(name, age))
  @newcomer = Details {}
  true
}

// Someone whose details are still in the form is added first.
fn go_on() {
  if (shelf.home.residents.is_empty() or @has_newcomer) and not add_newcomer() { return }
  @newcomer = Details {}
  if navigation.step_after(1) is some(next) { navigation.go_to(next) }
}

action remove(resident: Resident) {
  skip if running

  detail = "Their answers will be removed too."
  if await dialog.confirm(
    "Remove {resident.name}?",
    detail: detail,
    accept: "Remove",
    is_destructive: true,
  ) {
    edits.apply(:remove_resident(resident.id))
  }
}

pub view Residents() {
  <section class="sheet">
    <hgroup>
      <h2 id="step-title" tabindex="-1">"Who lives here?"</h2>
      <p>"List everyone who usually lives in this home, including yourself and any babies."</p>
    </hgroup>
    <ul class="residents" tabindex="-1">
      for resident in shelf.home.residents { <ResidentRow resident={resident}/> }
    </ul>
    <form class="newcomer" on.submit={if add_newcomer() { Window.focus("new-name") }}>
      <DetailFields details={edit @newcomer} name_id="new-name"/>
      <button><Icon name={icons.plus}/>"Add person"</button>
    </form>
    <Problem text={@newcomer.problem}/>
    <footer class="row">
      if shelf.open is not none { <NewHouseholdButton class="ghost"/> }
      if shelf.home.residents.is_empty() { <ExampleButton/> }
      <button class="primary end" on.click={go_on()}>
        "That's everyone"<Icon name={icons.arrow_right}/>
      </button>
    </footer>
  </section>
}

fn describe(resident: Resident) -> Text {
  age = if resident.age == 0 { "Under 1" } else { "Age {resident.age}" }
  asked = Question.all.count(question => resident.is_asked(question))
  if resident.is_infant() {
    "{age} · no questions for infants"
  } else {
    "{age} · {asked} questions"
  }
}

view ResidentRow(resident: Resident) {
  var is_editing = false

  <li>
    <Avatar name={resident.name}/>
    <div class="who"><strong>{resident.name}</strong><small>{describe(resident)}</small></div>
    <button class="ghost icon" aria-label="Edit {resident.name}" on.click={@is_editing = true}>
      <Icon name={icons.pencil}/>
    </button>
    <button class="ghost icon" aria-label="Remove {resident.name}" on.click={remove(resident)}>
      <Icon name={icons.x}/>
    </button>
    if @is_editing {
      <Correction resident={resident} on.close={@is_editing = false}/>
    }
  </li>
}

view Correction(resident: Resident, on.close) {
  var opened = resident
  var details = Details { name: resident.name, age: "{resident.age}" }

  fn save() {
    (name, age) = @details.check() else return
    edits.apply(
      :correct_resident(resident.id, if_changed(name, @opened.name), if_changed(age, @opened.age))
    )
    on.close()
  }

  <dialog.Dialog aria-label="Correct a name or an age" on.close={on.close()}>
    <form on.submit={save()}>
      <h2>"Correct a name or an age"</h2>
      <DetailFields details={edit @details} name_id="corrected-name"/>
      <Problem text={@details.problem}/>
      <footer>
        <button type="button" on.click={on.close()}>"Cancel"</button>
        <button class="primary">"Save"</button>
      </footer>
    </form>
  </dialog.Dialog>
}
