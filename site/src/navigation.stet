// Where the respondent is, and what they've typed there but not yet added.
import unicode
import ./household { Question, Resident }
import ./saved

pub table Section | title: Str {
  questionnaire   | "Questionnaire"
  record          | "Coded record"
  classification  | "Classification"
}

pub type Step = residents | person(Int) | review

pub var section = Section.questionnaire
var wanted = Step.residents
var drafts = Map<(Int, Question), Text>()

pub live has_drafts = @drafts.any((_, words) => not words.is_blank())
pub live steps = steps_for(saved.home.residents)

// Another tab may remove the person whose step this is.
pub live step = if @steps.has(@wanted) { @wanted } else { Step.residents }

fn steps_for(residents: [Resident]) -> List<Step> {
  var all: List<Step> = [:residents]
  for resident in residents {
    if not resident.is_infant() { all.push(:person(resident.id)) }
  }

  if not residents.is_empty() { all.push(:review) }
  all
}

// Many people type an answer and move on without pressing Add, so moving on adds it.
pub fn show(next: Section) {
  add_drafts()
  @section = next
  Window.scroll_to("top")
}

pub fn go_to(next: Step) {
  show(:questionnaire)
  @wanted = next
  Window.focus("step-title")
}

pub fn step_after(distance: Int) -> Step? { @steps.get((try @steps.find(@step)) + distance) }

pub fn title(of: Step) -> Text {
  match of {
    :residents => "Who lives here"
    :person(id) => saved.home.resident(id)?.name else ""
    :review => "Final check"
  }
}

pub fn draft(resident: Int, question: Question) -> Text {
  @drafts.get((resident, question)) else ""
}

pub fn set_draft(resident: Int, question: Question, words: Str) {
  @drafts[(resident, question)] = words
}

pub fn add_draft(resident: Int, question: Question) {
  words = @drafts.swap_remove((resident, question)) else return
  if not unicode.trim(words).is_empty() { saved.apply(:write(resident, question, words)) }
}

fn add_drafts() {
  for (resident, question) in @drafts.keys() { add_draft(resident, question) }
}
