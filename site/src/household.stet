// What the respondent has told us. It holds no codes: those are worked out from the words.
import json { Json }
import ./notes { Note }

pub const max_age = 130

pub type Age = Int where 0 <= it <= max_age

// Each question is asked from the age in its row. Anyone too young for all of them is an infant.
pub table Question | title: Str       | from_age: Int {
  first            | "First learned"  | 2
  home             | "Spoken at home" | 2
  work             | "Used at work"   | 15
}

pub data Resident { key id: Int, name: Text, age: Age, has_no_work: Bool = false }

pub fn Resident.is_asked(self, question: Question) -> Bool {
  claim result == (@age >= if question == :work { 15 } else { 2 })

  @age >= question.from_age
}

pub fn Resident.is_infant(self) -> Bool {
  claim result == (@age < 2)

  not Question.all.any(question => @is_asked(question))
}

// One thing that was written in. It may list several names, so its notes are kept by name. If the
// page copied it out of a list, `followed_by` has that list's later items, which bear on its
// meaning. `split` has the names that it was read as when its last note was saved.
pub data Answer {
  key id: Int,
  resident: Int,
  question: Question,
  words: Text,
  notes: Map<Text, Note> = Map(),
  followed_by: List<Text> = [],
  split: List<Text>? = none,
}

// Returns the names that have a reply, in the order of their first notes.
pub fn Answer.replied(self) -> List<Text> {
  claim every name: Text { result.has(name) == @has_reply(name) }

  @notes.keys().filter(name => @has_reply(name))
}

pub fn Answer.has_reply(self, name: Str) -> Bool {
  @notes.get(name) is some(note) and note.reply is not none
}

// Whether a name has a reply, and its place in the answer was saved along with it.
pub spec fn Answer.keeps(self, name: Text) -> Bool {
  @has_reply(name) and @split is some(split) and split.has(name)
}

pub type Household {
  pub readonly residents: List<Resident> = [],
  pub readonly answers: List<Answer> = [],
  pub readonly next_id: Int = 1,
  pub readonly is_left_out: Bool = false,  // Of the trial's counts.
}
  // An answer finds its person by id, and a reply its answer, so no id is ever used twice.
  // allow(slow-guard): a household has a few people.
  claim every i, a in @residents {
    a.id < @next_id and every j, b in @residents { i == j or a.id != b.id }
  }
  // allow(slow-guard): each of them has a few answers.
  claim every i, a in @answers {
    a.id < @next_id and every j, b in @answers { i == j or a.id != b.id }
  }
  // allow(slow-guard): as above.
  claim every answer in @answers {
    any person in @residents { person.id == answer.resident }
  }

pub Household is Json { is_saved = true }

pub fn Household.new() -> Household { Household {} }

pub fn Household.resident(self, id: Int) -> Resident? {
  claim every person in @residents { (result == person) == (person.id == id) }
  claim if result is some(found) { @residents.has(found) }

  @residents.first_where(resident => resident.id == id)
}

pub fn Household.has_answered(self, resident: Resident, question: Question) -> Bool {
  // Only the question on work can be answered without writing something in.
  spec is_written = any answer in @answers {
    answer.resident == resident.id and answer.question == question
  }

  claim if question == :work and resident.has_no_work { result } else { result == is_written }

  (question == :work and resident.has_no_work)
    or @answers.any(answer => answer.resident == resident.id and answer.question == question)
}

pub type Change =
  | add_resident(name: Text, age: Age)
  | correct_resident(id: Int, name: Text?, age: Age?)  // A detail that is none stays as it is.
  | remove_resident(id: Int)
  | set_no_work(id: Int, has_no_work: Bool)
  | write(resident: Int, question: Question, words: Text)
  | erase(answer: Int)
  | note(answer: Int, name: Text, note: Note)
  | set_split(answer: Int, names: List<Text>)
  | set_left_out(Bool)

// Every change to a household comes through here. A change to something that has gone, as another
// tab may cause, does nothing.
pub fn Household.apply(edit self, change: Change) {
  // What's written is stored letter for letter.
  claim if change is :write(resident, question, words)
      and (old self).resident(resident) is not none {
    @answers == old @answers + [Answer { id: old @next_id, resident, question, words }]
  }

  // It then stays as it is, until the respondent takes it away.
  claim every before in old @answers {
    takes_away(change, before) or any after in @answers { is_same_wording(before, after) }
  }

  // What's taken away is gone.
  claim every before in old @answers {
    if takes_away(change, before) {
      every after in @answers { after.id != before.id }
    }
  }

  // Nothing else puts words in the respondent's mouth, and a reply reaches only the answer and the
  // name that it was given for.
  claim change is :write(_, _, _) or every after in @answers {
    any before in old @answers { is_same_wording(before, after) }
  }

  claim every before in old @answers {
    every after in @answers {
      if after.id == before.id {
        every name: Text { after.notes.get(name) == note_after(change, before, name) }
      }
    }
  }

  claim every before in old @answers {
    every after in @answers {
      if after.id == before.id { after.split == split_after(change, before) }
    }
  }

  // A resident is added with the name and age that were given, and nothing else adds one.
  claim match change {
    :add_resident(name, age) =>
      @residents == old @residents + [Resident { id: old @next_id, name, age }]
    else => every after in @residents {
      any before in old @residents { before.id == after.id }
    }
  }

  // A resident stays until they're removed, and only a correction changes their name or age.
  claim every before in old @residents {
    @resident(before.id).map(after => (after.name, after.age)) == match change {
      :remove_resident(id) if id == before.id => none
      :correct_resident(id, name, age) if id == before.id =>
        some((name else before.name, age else before.age))
      else => some((before.name, before.age))
    }
  }

  claim @is_left_out == if change is :set_left_out(wanted) { wanted } else { old @is_left_out }

  match change {
    :add_resident(name, age) => @residents.push(Resident { id: @take_id(), name, age })
    :correct_resident(id, name, age) => for edit resident in @residents {
      if resident.id == id {
        resident = Resident {
          ..resident,
          name: name else resident.name,
          age: age else resident.age,
        }
      }
    }
    :remove_resident(id) => {
      @residents.retain(resident => resident.id != id)
      @answers.retain(answer => answer.resident != id)
    }
    :set_no_work(id, has_no_work) => @set_no_work(id, has_no_work)
    :write(resident, question, words) => @write(resident, question, words, [])
    :erase(id) => @answers.retain(answer => answer.id != id)
    :note(id, name, note) => if @answers.find_where(answer => answer.id == id) is some(at) {
      @answers[at].notes[name] = note
    }
    :set_split(id, names) => if @answers.find_where(answer => answer.id == id) is some(at) {
      @answers[at].split = names
    }
    :set_left_out(is_left_out) => @is_left_out = is_left_out
  }
}

pub fn Household.write_with_note(
  edit self,
  resident: Int,
  question: Question,
  name: Str,
  note: Note,
  followed_by: [Text] = [],
) {
  // The note goes to the new answer alone, even if there's none because its resident has gone.
  claim if (old self).resident(resident) is none {
    @answers == old @answers
  } else {
    @answers.last() is some(added)
      and @answers == old @answers + [added]
      and (added.resident, added.question, added.words) == (resident, question, name)
      and added.followed_by == followed_by
      and added.notes.size == 1
      and added.notes.get(name) == note
      and (note.reply is none or added.keeps(name))
  }

  id = @next_id
  @write(resident, question, name, followed_by)
  @apply(:note(id, name, note))
  @apply(:set_split(id, [name]))
}

spec fn takes_away(change: Change, answer: Answer) -> Bool {
  change == :erase(answer.id) or change == :remove_resident(answer.resident)
}

spec fn note_after(change: Change, answer: Answer, name: Text) -> Note? {
  match change {
    :note(id, about, note) if id == answer.id and about == name => note
    else => answer.notes.get(name)
  }
}

spec fn split_after(change: Change, answer: Answer) -> List<Text>? {
  match change {
    :set_split(id, names) if id == answer.id => names
    else => answer.split
  }
}

spec fn is_same_wording(a: Answer, b: Answer) -> Bool {
  (a.id, a.resident, a.question) == (b.id, b.resident, b.question)
    and a.words == b.words
    and a.followed_by == b.followed_by
}

fn Household.write(edit self, resident: Int, question: Question, words: Str, followed_by: [Text]) {
  if @resident(resident) is none { return }
  @answers.push(Answer { id: @take_id(), resident, question, words, followed_by })
  if question == :work { @set_no_work(resident, false) }
}

// Someone who has a language at work can't also be put down as not working.
fn Household.set_no_work(edit self, id: Int, has_no_work: Bool) {
  at = @residents.find_where(resident => resident.id == id) else return
  works = @answers.any(answer => answer.resident == id and answer.question == :work)
  @residents[at].has_no_work = has_no_work and not works
}

fn Household.take_id(edit self) -> Int {
  @next_id += 1
  @next_id - 1
}
