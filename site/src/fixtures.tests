// The households, trials and names that tests start from. Nothing here touches the page.
import ./codebook { standard }
import ./household { Age, Household, Question }
import ./lexicon { Lexicon }
import ./notes { Note }
import ./trial { Trial }

pub const standard_lexicon = Lexicon(standard)

// Each question has a list of answers, and each answer may be a list of names.
pub data Person {
  name: Text = "Ana",
  age: Age = 40,
  first: List<Text> = [],
  home: List<Text> = [],
  work: List<Text> = [],
  has_no_work: Bool = false,
}

// Ids count up from 1, through each person and then their answers.
pub fn household_of(people: [Person]) -> Household {
  var made = Household()
  for person in people {
    id = made.next_id
    made.apply(:add_resident(person.name, person.age))
    for at, answers in [person.first, person.home, person.work] {
      for words in answers { made.apply(:write(id, Question.all[at], words)) }
    }

    made.apply(:set_no_work(id, person.has_no_work))
  }

  made
}

// Returns the text that an older page saved for Ana, who lived alone. Each of `answers` has the
// JSON of an answer's words and notes.
pub fn older_household_text(age: Age, question: Question, answers: [Text]) -> Text {
  written = List.filled_by(answers.size, at => {
    "\{\"resident\":1,\"question\":\"{question.name}\",\"id\":{at + 2},{answers[at]}}"
  })

  `{"residents":[{"id":1,"name":"Ana","age":`
    + "{age}}],\"next_id\":{answers.size + 2},\"answers\":[{written.join(",")}]}"
}

pub fn trial_of(homes: [Household]) -> Trial {
  var made = Trial()
  for at, home in homes { made.add("id{at + 1}", :kept(home)) }

  made
}

pub fn three_households() -> List<Household> {
  one = household_of([
    Person { first: ["Castellano"], home: ["Spanish, English"], work: ["English"] },
    Person { name: "Bo", age: 9, first: ["español"], home: ["Spanish"] },
    Person { name: "Cy", age: 1 },
  ])

  var two = household_of([
    Person {
      name: "Mei",
      age: 70,
      first: ["Chinese"],
      home: ["Cantonese", "Toisan"],
      has_no_work: true,
    },
    Person { first: ["Mandarin"], home: ["Mandarin, Cantonese"], work: ["Pinghua"] },
  ])
  two.apply(:note(2, "Chinese", Note { reply: :unsure }))

  jan = Person { name: "Jan", age: 50, first: ["Sorbian"], home: ["pinghua, Tonga"] }
  [one, two, household_of([jan])]
}

// The counts of `three_households`.
pub const three_table: List<Text> = [
  "0 All languages 4 5 1 5 3",
  "0 All languages, not further specified 0 1 0 1 1",
  "1 Indo-European languages 2 2 1 2 1",
  "1.1 Germanic languages 0 1 1 1 1",
  "1.1.1 English 0 1 1 1 1",
  "1.2 Romance languages 2 2 0 2 1",
  "1.2.1 Spanish 2 2 0 2 1",
  "2 Sino-Tibetan languages 2 2 0 2 1",
  "2.1 Chinese languages 2 2 0 2 1",
  "2.1 Chinese languages, not further specified 1 0 0 1 1",
  "2.1.1 Mandarin 1 1 0 1 1",
  "2.1.2 Cantonese 0 2 0 2 1",
  "Not coded 1 1 1 2 2",
]

// Their people have different numbers of languages.
pub fn mixed_households() -> List<Household> {
  one = household_of([
    Person { first: ["Spanish"], home: ["Spanish, English"], work: ["English, French"] },
    Person { name: "Bo", age: 9, first: ["Spanish"], home: ["Spanish"] },
    Person { name: "Cy", age: 1 },
  ])

  var two = household_of([
    Person { name: "Mei", age: 70, first: ["Chinese"], home: ["English"], has_no_work: true },
    Person { name: "Tom", age: 30, first: ["Welsh"], home: ["English"] },
  ])
  two.apply(:note(2, "Chinese", Note { reply: :unsure }))

  jan = Person {
    name: "Jan",
    age: 50,
    first: ["Pinghua"],
    home: ["Polish, German"],
    work: ["English"],
  }

  [one, two, household_of([jan])]
}

// Their table, with any of its rows replaced.
pub fn mixed_table(
  one: Str = "4 3 1 1",
  two: Str = "0 2 1 1",
  more: Str = "0 0 0 2",
  not_known: Str = "1 0 1 1",
) -> List<Text> {
  ["One {one}", "Two {two}", "Three or more {more}", "Not known {not_known}"]
}

// These include names that a later item can complete, and items that end in the words to do it.
pub const list_samples: List<Text> = [
  "Irish",
  "FRENCH",
  "German",
  "Indian",
  "Spanish",
  "Malay",
  "Gaelic",
  "Swiss",
  "English",
  "Irsh",
  "British Sign Language",
  "Irish Sign Language",
  "Irsh Sign Language",
  "Old Kentish sign",
  "Sign Languge",
  "sign language",
  "BSL",
  "Swiss German",
  "Haitian Creole",
  "Pennsylvania",
  "Judeo",
  "Alam",
  "Scottish",
]
