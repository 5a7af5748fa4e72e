// The households and trials that tests start from. Nothing here touches the page.
import ./household { Age, Household, Note, Question }
import ./trial { Trial }

fn add(edit home: Household, name: Str, age: Age, answers: [Text]) {
  id = home.next_id
  home.apply(:add_resident(name, age))
  for at, words in answers { home.apply(:write(id, Question.all[at], words)) }
}

pub fn three_households() -> List<Household> {
  var one = Household(), two = Household(), three = Household()
  add(edit one, "Ana", 40, ["Castellano", "Spanish, English", "English"])
  add(edit one, "Bo", 9, ["español", "Spanish"])
  add(edit one, "Cy", 1, [])

  add(edit two, "Mei", 70, ["Chinese", "Cantonese"])
  two.apply(:note(2, "Chinese", Note { reply: :unsure }))
  two.apply(:write(1, :home, "Toisan"))
  two.apply(:set_no_work(1, true))
  add(edit two, "Ana", 40, ["Mandarin", "Mandarin, Cantonese", "Pinghua"])

  add(edit three, "Jan", 50, ["Sorbian", "pinghua, Tonga"])
  [one, two, three]
}

// Its people have different numbers of languages.
pub fn mixed_households() -> List<Household> {
  var one = Household(), two = Household(), three = Household()
  add(edit one, "Ana", 40, ["Spanish", "Spanish, English", "English, French"])
  add(edit one, "Bo", 9, ["Spanish", "Spanish"])
  add(edit one, "Cy", 1, [])

  add(edit two, "Mei", 70, ["Chinese", "English"])
  two.apply(:note(2, "Chinese", Note { reply: :unsure }))
  two.apply(:set_no_work(1, true))
  add(edit two, "Tom", 30, ["Welsh", "English"])

  add(edit three, "Jan", 50, ["Pinghua", "Polish, German", "English"])
  [one, two, three]
}

// Their table, with any of its rows replaced.
pub fn mixed_table(
  one: Str = "4 3 1 1",
  two: Str = "0 2 1 1",
  more: Str = "0 0 0 2",
  not_known: Str = "1 0 1 1",
) -> List<Text> {
  ["One {one}", "Two {two}", "Three or more {more}", "Not known {not_known}"]
}

pub fn living_alone(answers: [Text]) -> Household {
  var home = Household()
  add(edit home, "Ana", 40, answers)
  home
}

pub fn trial_of(homes: [Household]) -> Trial {
  var made = Trial()
  for at, home in homes { made.add("id{at + 1}", :kept(home)) }

  made
}

// The counts of `three_households`.
pub const three_table: List<Text> = [
  "0 All languages 4 5 1 5 3",
  "0 All languages, not further specified 0 1 0 1 1",
  "1 Indo-European languages 2 2 1 2 1",
  "1.1 Germanic languages 0 1 1 1 1",
  "1.1.1 English 0 1 1 1 1",
  "1.2 Romance languages 2 2 0 2 1",
  "1.2.1 Spanish 2 2 0 2 1",
  "2 Sino-Tibetan languages 2 2 0 2 1",
  "2.1 Chinese languages 2 2 0 2 1",
  "2.1 Chinese languages, not further specified 1 0 0 1 1",
  "2.1.1 Mandarin 1 1 0 1 1",
  "2.1.2 Cantonese 0 2 0 2 1",
  "Not coded 1 1 1 2 2",
]
