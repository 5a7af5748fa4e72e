// A household as a drawing: its people on one side, its languages on the other, and a thread for
// each question that ties a person to a language.
import ./household { Question, Resident }
import ./mentions { Mention }
import ./readings { Reading }

const row_height = 64
const thread_gap = 7

// `names` has each way that the household wrote it.
pub data Language { reading: Reading, names: List<Text> }

// A person and a language are given by their positions.
pub data Thread { person: Int, language: Int, question: Question }

pub data Portrait { people: Int, languages: List<Language>, threads: List<Thread> }

pub fn Portrait.new(residents: [Resident], all: [Mention]) -> Portrait {
  var made = Portrait { people: residents.size, languages: [], threads: [] }
  for person, resident in residents {
    for mention in all {
      if mention.answer.resident != resident.id { continue }
      language = made.place(mention.reading)
      thread = Thread { person, language, question: mention.answer.question }
      if not made.threads.has(thread) { made.threads.push(thread) }
    }
  }

  made
}

// Files a name under its language, and returns that language's position.
fn Portrait.place(edit self, reading: Reading) -> Int {
  at = @languages.find_where(it => it.reading.is_same_as(reading)) else @languages.size
  if at == @languages.size { @languages.push(Language { reading, names: [] }) }
  if not @languages[at].names.has(reading.name) { @languages[at].names.push(reading.name) }
  at
}

// The drawing is 100 wide and this high. Each side shares the height equally among its rows.
pub fn Portrait.height(self) -> Int { row_height * max(@people, @languages.size) }

pub fn Portrait.path(self, thread: Thread) -> Text {
  offset = (Int(thread.question) - 1) * thread_gap
  from = @middle_of(thread.person, @people) + offset
  to = @middle_of(thread.language, @languages.size) + offset
  "M 0 {from} C 50 {from} 50 {to} 100 {to}"
}

fn Portrait.middle_of(self, row: Int, rows: Int) -> Int { @height() * (2 * row + 1) / (2 * rows) }
