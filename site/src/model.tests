// A plain model of counting and sharing, written from README.md. It calls none of the rules: what
// each sample means is written out by hand.
import ./household { Age, Household, Question }
import ./notes { Note, SavedReply }

// Samples that have the same `thing` count once, and `could_be` has a letter for each language.
pub table Sample  | words: Str  | code: Str | status: Str  | thing: Str        | could_be: Str {
  cantonese       | "Cantonese" | "2.1.2"   | "identified" | "Cantonese"       | "c"
  toisan          | "toisan"    | "2.1.2"   | "identified" | "Cantonese"       | "c"
  chose_cantonese | "Chinese"   | "2.1.2"   | "clarified"  | "Cantonese"       | "c"
  chose_hakka     | "Chinese"   | "2.1.4"   | "clarified"  | "Hakka"           | "h"
  chinese         | "Chinese"   | "2.1"     | "asking"     | "Chinese"         | "chmnw"
  unsure          | "中文"      | "2.1"     | "broad"      | "Chinese"         | "chmnw"
  not_chinese     | "Chinese"   | ""        | "rejected"   | "another Chinese" | ""
  // The replies to these two were given before the classification was edited.
  chose_removed   | "Chinese"   | "2.1"     | "asking"     | "Chinese"         | "chmnw"
  not_some        | "Chinese"   | "2.1"     | "asking"     | "Chinese"         | "chmnw"
  // These two have the same code, and no meaning in common.
  swiss           | "Swiss"     | "1"       | "broad"      | "Swiss"           | "gr"
  scottish        | "Scottish"  | "1"       | "broad"      | "Scottish"        | "st"
  // These two have codes with the same digits.
  english         | "Englsh"    | "1.1.1"   | "clarified"  | "English"         | "e"
  japanese        | "Nihongo"   | "11.1"    | "identified" | "Japanese"        | "j"
  wakhi           | "Wakhi"     | ""        | "unlisted"   | "Wakhi"           | ""
  loud_wakhi      | "WAKHI!"    | ""        | "unlisted"   | "Wakhi"           | ""
  // These are near spellings for which no language has been chosen.
  near_english    | "Englsh"    | ""        | "asking"     | "Englsh"          | "e"
  not_english     | "Englsh"    | ""        | "rejected"   | "Englsh"          | ""
  chin            | "Chin"      | ""        | "unsure"     | "Chin"            | "chmnw"
}

pub fn Sample.reply(self) -> SavedReply? {
  match self {
    :chose_cantonese => some(:means("Cantonese"))
    :chose_hakka => some(:means("Hakka"))
    :english => some(:means("English"))
    :not_english => some(:none_of(["English"]))
    :unsure | :swiss | :scottish | :chin => some(:unsure)
    :not_chinese => some(:none_of(["Mandarin", "Cantonese", "Min Nan", "Hakka", "Wu"]))
    :chose_removed => some(:means("Gan"))
    :not_some => some(:none_of(["Mandarin", "Wu"]))
    else => none
  }
}

fn Sample.is_language(self) -> Bool { @status is "identified" | "clarified" }

pub table Member | title: Str {
  ana            | "Ana"
  bo             | "Bo"
  cy             | "Cy"
}

pub table Stage | age: Age {
  infant        | 1
  child         | 2
  adult         | 15
}

pub data Said { who: Member, question: Question, sample: Sample, is_confirmed: Bool = false }

// Ana is an adult. So that answers often meet, `at_home` has more for the question on the home.
pub data Family { bo: Stage, cy: Stage, said: List<Said>, at_home: List<(Member, Sample)> }

fn Family.age(self, who: Member) -> Age {
  match who {
    :ana => 40
    :bo => @bo.age
    :cy => @cy.age
  }
}

fn Family.written(self) -> List<Said> {
  @said + @at_home.map(((who, sample)) => Said { who, question: :home, sample })
}

fn Family.asked_of(self, who: Member) -> List<Said> {
  @written().filter(it => it.who == who and @age(who) >= if it.question is :work { 15 } else { 2 })
}

fn Family.given(self, who: Member, question: Question) -> List<Said> {
  @asked_of(who).filter(it => it.question == question)
}

pub fn Family.household(self) -> Household {
  var home = Household()
  for who in Member.all { home.apply(:add_resident(who.title, @age(who))) }
  for it in @written() {
    id = home.next_id
    home.apply(:write(Int(it.who) + 1, it.question, it.sample.words))
    home.apply(:note(id, it.sample.words, Note {
      reply: it.sample.reply(),
      is_confirmed: it.is_confirmed,
    }))
  }

  home
}

// The record's lines, apart from the blank ones.
pub fn Family.lines(self) -> List<Text> {
  var lines = List<Text>()
  for who in Member.all {
    for question in Question.all {
      given = @given(who, question).map(it => it.sample)
      for at, it in given {
        is_repeat = given[..at].any(earlier => earlier.thing == it.thing)
        lines.push("{who.title} {question.name} {it.words} {it.code} {it.status} {is_repeat}")
      }
    }
  }

  lines
}

// The codes of someone's languages, and how many of their names aren't identified.
pub fn Family.total(self, who: Member) -> (List<Text>, Int) {
  own = @asked_of(who).map(it => it.sample)
  var codes = Set<Text>(), others = Set<Text>()
  for it in own {
    if it.is_language() { codes.add(it.code) } else { others.add(it.thing) }
  }

  (codes.keys(), others.size)
}

pub fn Family.follow_ups(self, who: Member) -> List<Text> {
  Question.all
    .flat_map(question => @given(who, question))
    .filter(it => it.sample.status == "asking")
    .map(it => "{it.sample.words}")
}

pub fn Family.queries(self, who: Member) -> List<Text> {
  others = Member.all.filter(other => other != who and @age(other) >= 2)
  if others.is_empty() or others.any(other => @given(other, :home).is_empty()) { return [] }

  heard = others.flat_map(other => @given(other, :home)).map(it => it.sample)
  confirmed = @asked_of(who).filter(it => it.is_confirmed)
  var settled = confirmed.map(it => it.sample.thing), queried = List<Text>()
  for own in @given(who, :home).map(it => it.sample) {
    is_shared = heard.any(
      it => it.thing == own.thing or it.could_be.bytes.any(letter => own.could_be.bytes.has(letter))
    )
    if own.status != "asking" and not is_shared and not settled.has(own.thing) {
      queried.push(own.words)
    }

    settled.push(own.thing)
  }

  queried
}

fn Family.is_asked(self, who: Member, question: Question) -> Bool {
  @age(who) >= if question is :work { 15 } else { 2 }
}

fn Family.lacks(self, who: Member, question: Question) -> Bool {
  @is_asked(who, question) and @given(who, question).is_empty()
}

pub fn Family.is_unfinished(self) -> Bool {
  Member.all.any(who => {
    Question.all.any(question => @lacks(who, question))
      or not (@follow_ups(who) + @queries(who)).is_empty()
  })
}

// How many people were asked each question, and how many of them haven't answered.
pub fn responses(families: [Family]) -> List<(Int, Int)> {
  Question.all.map(
    question => (
      families.sum(it => Member.all.count(who => it.is_asked(who, question))),
      families.sum(it => Member.all.count(who => it.lacks(who, question))),
    )
  )
}

// Each row that a sample can be counted in, with the samples' codes that belong there.
const rows_and_codes: List<(Text, List<Text>)> = [
  ("0 All languages", ["1", "1.1.1", "2.1", "2.1.2", "2.1.4", "11.1"]),
  ("1 Indo-European languages", ["1", "1.1.1"]),
  ("1 Indo-European languages, not further specified", ["1"]),
  ("1.1 Germanic languages", ["1.1.1"]),
  ("1.1.1 English", ["1.1.1"]),
  ("2 Sino-Tibetan languages", ["2.1", "2.1.2", "2.1.4"]),
  ("2.1 Chinese languages", ["2.1", "2.1.2", "2.1.4"]),
  ("2.1 Chinese languages, not further specified", ["2.1"]),
  ("2.1.2 Cantonese", ["2.1.2"]),
  ("2.1.4 Hakka", ["2.1.4"]),
  ("11 Languages of other families", ["11.1"]),
  ("11.1 Japanese", ["11.1"]),
  ("Not coded", [""]),
]

pub fn count_rows(families: [Family]) -> List<Text> {
  var rows = List<Text>()
  for (title, belonging) in rows_and_codes {
    var by_question = List.filled(3, Set<Text>()), people = Set<Text>(), homes = Set<Int>()
    for number, family in families {
      for it in Member.all.flat_map(who => family.asked_of(who)) {
        if not belonging.has(it.sample.code) { continue }
        by_question[Int(it.question)].add("{number} {it.who.title}")
        people.add("{number} {it.who.title}")
        homes.add(number)
      }
    }

    figures = by_question.map(it => "{it.size}").join(" ")
    if homes.size > 0 { rows.push("{title} {figures} {people.size} {homes.size}") }
  }

  rows
}

// Tries every way to read some names, each of which has a letter for each language that it could
// be.
pub fn band_label(names: [Text], is_complete: Bool) -> Text {
  var readings = Set.of([List<u8>()])
  for letters in names {
    readings = Set.of(readings.keys().flat_map(so_far => {
      letters.bytes.map(letter => Set.of(so_far + [letter]).keys().sorted())
    }))
  }

  sizes = readings.keys().map(it => it.size)
  if sizes.all(size => size >= 3) { return "Three or more" }
  if is_complete and sizes.all(size => size == 1) { return "One" }
  if is_complete and sizes.all(size => size == 2) { return "Two" }
  "Not known"
}

fn Family.band_label(self, who: Member, column: [Question]) -> Text {
  if not column.any(question => @is_asked(who, question)) { return "" }

  given = column.flat_map(question => @given(who, question)).map(it => it.sample)
  things = Map.of(given.filter(it => it.code != ""), it => ("{it.thing}", "{it.could_be}"))
  has_gap = column.any(question => @lacks(who, question)) or given.any(it => it.code == "")
  band_label(things.values(), not has_gap)
}

pub fn how_many_rows(families: [Family]) -> List<Text> {
  columns: List<List<Question>> = [[:first], [:home], [:work], [:first, :home, :work]]
  ["One", "Two", "Three or more", "Not known"].map(label => {
    figures = columns.map(column => {
      families.sum(it => Member.all.count(who => it.band_label(who, column) == label))
    })

    "{label} {figures.map(it => "{it}").join(" ")}"
  })
}
