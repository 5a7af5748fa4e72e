// A made-up household that shows each thing the questionnaire does. Two questions are left open.
import ./household { Age, Household, Question }
import ./notes { Note }

pub fn fill_in(edit home: Household) {
  home.apply(:set_left_out(true))

  mei = add(edit home, "Mei", 41)
  choose(edit home, mei, :first, "Chinese", "Cantonese")
  write(edit home, mei, :home, ["Toisan", "cantonese", "English"])
  write(edit home, mei, :work, ["Chinese", "English"])

  andres = add(edit home, "Andrés", 43)
  write(edit home, andres, :first, ["runa simi", "castellano"])
  write(edit home, andres, :home, ["español, inglés", "runa simi"])
  choose(edit home, andres, :work, "Englsh", "English")

  lucia = add(edit home, "Lucía", 9)
  write(edit home, lucia, :first, ["Spanish and Cantonese"])
  write(edit home, lucia, :home, ["English", "Spanish", "Cantonese"])

  grandmother = add(edit home, "Po Po", 74)
  write(edit home, grandmother, :first, ["Pinghua"])
  write(edit home, grandmother, :home, ["Gwóngdūng wá"])
  home.apply(:set_no_work(grandmother, true))

  _ = add(edit home, "Theo", 0)
}

fn add(edit home: Household, name: Str, age: Age) -> Int {
  id = home.next_id
  home.apply(:add_resident(name, age))
  id
}

fn write(edit home: Household, resident: Int, question: Question, answers: [Text]) {
  for words in answers { home.apply(:write(resident, question, words)) }
}

// The example is the same whatever the classification, and nobody was shown its follow-ups, so
// there's no offer to save. Its choices are read as older ones are, by older_replies.stet.
fn choose(edit home: Household, resident: Int, question: Question, name: Str, id: Str) {
  home.write_with_note(resident, question, name, Note { reply: :means(id) })
}
