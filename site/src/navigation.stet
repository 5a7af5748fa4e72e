// Where the respondent is, and what they've typed there but not yet added.
import unicode
import ./edits
import ./household { Question, Resident }
import ./shelf

pub table Section | title: Str {
  questionnaire   | "Questionnaire"
  record          | "Coded record"
  trial           | "Trial"
  classification  | "Classification"
}

pub type Step = residents | person(Int) | review

pub var section = Section.questionnaire

// Every household has a resident with the id 1, so these also have the id of their household.
// Otherwise, if another tab removed it, they'd pass to the next one that's started here.
var wanted: (Text?, Step) = (none, :residents)
var drafts = Map<(Text?, Int, Question), Text>()

pub live has_drafts = @drafts.any((_, words) => not words.is_blank())
pub live steps = steps_for(shelf.home.residents)

// Another tab may remove the person whose step this is.
pub live step = if @wanted.0 == shelf.open_id and @steps.has(@wanted.1) {
  @wanted.1
} else {
  Step.residents
}

fn steps_for(residents: [Resident]) -> List<Step> {
  var all: List<Step> = [:residents]
  for resident in residents {
    if not resident.is_infant() { all.push(:person(resident.id)) }
  }

  if not residents.is_empty() { all.push(:review) }
  all
}

// Many people type an answer and move on without pressing Add, so moving on adds it.
pub fn show(next: Section) {
  add_drafts()
  @section = next
  Window.scroll_to("top")
}

pub fn go_to(next: Step) {
  show(:questionnaire)
  @wanted = (shelf.open_id, next)
  Window.focus("step-title")
}

// With none, this gives an empty questionnaire.
pub fn open_household(id: Text?) {
  add_drafts()
  shelf.set_open(id)
  go_to(:residents)
}

pub fn step_after(distance: Int) -> Step? { @steps.get((try @steps.find(@step)) + distance) }

pub fn title(of: Step) -> Text {
  match of {
    :residents => "Who lives here"
    :person(id) => shelf.home.resident(id)?.name else ""
    :review => "Final check"
  }
}

pub fn draft(resident: Int, question: Question) -> Text {
  @drafts.get((shelf.open_id, resident, question)) else ""
}

pub fn set_draft(resident: Int, question: Question, words: Str) {
  @drafts[(shelf.open_id, resident, question)] = words
}

pub fn add_draft(resident: Int, question: Question) {
  words = @drafts.swap_remove((shelf.open_id, resident, question)) else return
  if not unicode.trim(words).is_empty() { edits.apply(:write(resident, question, words)) }
}

fn add_drafts() {
  for (_, resident, question) in @drafts.keys() { add_draft(resident, question) }

  @drafts.clear()
}
