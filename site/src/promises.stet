// What the whole record promises, from the words that were written to the codes beside them. These
// join up the claims of the other files, and are never run.
import ./codes
import ./household { Answer, Household, Note }
import ./lexicon { Lexicon }
import ./mentions
import ./record { Line, Record }

// People are numbered from 1.
spec fn was_asked_of(home: Household, answer: Answer, person: Int) -> Bool {
  home.residents.get(person - 1) is some(resident)
    and resident.id == answer.resident
    and resident.is_asked(answer.question)
}

spec fn is_about(line: Line, answer: Answer, name: Str) -> Bool {
  line.question == answer.question and line.words == answer.words and line.name == name
}

spec fn note_on(answer: Answer, name: Str) -> Note { answer.notes.get(name) else Note {} }

// This depends on nothing but the name, the reply to it in this answer, and the classification.
spec fn own_code(names: Lexicon, answer: Answer, name: Str) -> Text {
  code = mentions.read_name(names, name, note_on(answer, name)).coding.code else return ""
  codes.text(code)
}

pub proof fn nothing_is_left_out(
  home: Household,
  names: Lexicon,
  person: Int,
  at: Int,
  name: Text,
) {
  require 0 <= at < home.answers.size

  spec answer = home.answers[at]

  require was_asked_of(home, answer, person) and names.names_in(answer.words).has(name)

  require mentions.in_household(home, names) returns _

  spec all = mentions.in_household(home, names)

  require Record(home, all) returns _

  spec made = Record(home, all)

  // Each name that was asked for is there, under its person, with its own code beside its words.
  claim any line in made.lines {
    line.person == person
      and is_about(line, answer, name)
      and line.code == own_code(names, answer, name)
  }

  // If it has one meaning, then that language is in the person's total.
  claim every entry in names.known.entries {
    if mentions.only_means(names, name, entry) and note_on(answer, name).reply is none {
      made.totals[person - 1].languages.has(codes.text(entry.code))
    }
  }

  // So is a language that the respondent chose for it.
  claim every entry in names.known.entries {
    if note_on(answer, name).reply == some(:means(entry.id)) and not entry.is_group {
      made.totals[person - 1].languages.has(codes.text(entry.code))
    }
  }

  prove home.resident(answer.resident) == home.residents[person - 1]
  spec found = all.first_where(it => identical(it.answer, answer) and it.reading.name == name)
  if found is some(mention) {
    prove mention.reading == mentions.read_name(names, name, note_on(answer, name))
    prove any line in made.lines { line.person == person and record.shows(line, mention) }
    prove if mention.reading.coding.is_language() and mention.reading.coding.code is some(code) {
      made.totals[person - 1].languages.has(codes.text(code))
    }

    // A name with one meaning is coded as that language, which puts it in the total.
    prove every entry in names.known.entries {
      if mentions.only_means(names, name, entry) and note_on(answer, name).reply is none {
        mention.reading.is_coded_as(entry.code)
      }
    }
  }
}

pub proof fn nothing_is_made_up(home: Household, names: Lexicon) {
  require mentions.in_household(home, names) returns _

  spec all = mentions.in_household(home, names)

  require Record(home, all) returns _

  spec made = Record(home, all)

  // Nobody is given words, or a code, that came from someone else or from a skipped question.
  claim every line in made.lines {
    (line.words == "" and line.code == "") or any answer in home.answers {
      was_asked_of(home, answer, line.person)
        and is_about(line, answer, line.name)
        and names.names_in(answer.words).has(line.name)
        and line.code == own_code(names, answer, line.name)
    }
  }

  // Nobody is counted as having a language unless one of their own lines has it.
  claim every total in made.totals {
    every code in total.languages {
      any line in made.lines {
        line.person == total.person and line.is_language and line.code == code
      }
    }
  }
}
