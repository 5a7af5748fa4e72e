// Ana has the id 1, and Bo has the id 2.
import ./fixtures { Person, household_of }

fn couple() -> Household { household_of([Person {}, Person { name: "Bo", age: 41 }]) }

fn questions_at(age: Age) -> List<Question> {
  Question.all.filter(question => Resident { id: 1, name: "Ana", age }.is_asked(question))
}

expect questions_at(each(0, 1)).is_empty()
expect questions_at(each(2, 14)) == [:first, :home]
expect questions_at(each(15, 130)) == [:first, :home, :work]

test "any wording survives being saved and loaded" (words: Text) {
  var home = couple()
  home.apply(:write(1, :first, words))
  expect json.decode<Household>(json.encode(home)).answers[0].words == words
}

test "removing a resident removes their answers, and no more can be written" {
  var home = couple()
  home.apply(:write(1, :first, "Welsh"))
  home.apply(:write(2, :first, "Urdu"))
  home.apply(:remove_resident(1))
  home.apply(:write(1, :home, "Welsh"))
  expect home.answers.map(answer => answer.words) == ["Urdu"]
}

test "an id isn't used again after everyone has been removed" {
  var home = couple()
  for id in [1, 2] { home.apply(:remove_resident(id)) }

  home.apply(:add_resident("Cy", 9))
  expect home.residents.map(resident => resident.id) == [3]
}

test "not working answers the question on work, until a language is written there" {
  var home = couple()
  expect not home.has_answered(home.residents[0], :work)
  home.apply(:set_no_work(1, true))
  expect home.has_answered(home.residents[0], :work)
  expect not home.has_answered(home.residents[0], :home)
  home.apply(:write(1, :work, "Welsh"))
  expect not home.residents[0].has_no_work
  home.apply(:set_no_work(1, true))
  expect not home.residents[0].has_no_work
}

test "a saved household in which an id could be used twice isn't loaded" {
  var home = couple()
  home.apply(:write(1, :first, "Chinese"))
  home.apply(:write(2, :first, "Chinese"))
  saved = json.encode(home)
  expect json.try_decode<Household>(saved) == home
  (sound, damaged) = each(
    (`"id":2`, `"id":1`),
    (`"id":4`, `"id":3`),
    (`"next_id":5`, `"next_id":4`),
    (`"resident":2`, `"resident":5`),
  )
  expect json.try_decode<Household>(saved.replace(sound, damaged)) is none
}
