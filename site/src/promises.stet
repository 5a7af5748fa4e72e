// What the whole record promises, from the words that were written to the codes beside them. These
// join up the claims of the other files, and are never run.
import ./codes
import ./coding
import ./household { Answer, Household }
import ./lexicon { Lexicon }
import ./mentions
import ./notes { Note }
import ./readings { Reading }
import ./record { Line, Record }
import ./splits { names_of }

// People are numbered from 1.
spec fn was_asked_of(home: Household, answer: Answer, person: Int) -> Bool {
  home.residents.get(person - 1) is some(resident)
    and resident.id == answer.resident
    and resident.is_asked(answer.question)
}

spec fn is_about(line: Line, answer: Answer, name: Str) -> Bool {
  line.question == answer.question and line.words == answer.words and line.name == name
}

spec fn note_on(answer: Answer, name: Str) -> Note { answer.notes.get(name) else Note {} }

// This depends on nothing but the name, its list, the reply to it there, and the classification.
spec fn own_reading(lexicon: Lexicon, answer: Answer, name: Str) -> Reading {
  later = mentions.later_items(lexicon, answer, name)
  mentions.read_with_note(lexicon, name, later, note_on(answer, name))
}

spec fn own_code(lexicon: Lexicon, answer: Answer, name: Str) -> Text {
  code = own_reading(lexicon, answer, name).coding.code else return ""
  codes.text(code)
}

spec fn has_gained(lexicon: Lexicon, answer: Answer, name: Str) -> Bool {
  readings.is_ambiguous_in_list(lexicon, name, mentions.later_items(lexicon, answer, name))
}

pub proof fn nothing_is_left_out(
  home: Household,
  lexicon: Lexicon,
  person: Int,
  at: Int,
  name: Text,
) {
  require 0 <= at < home.answers.size

  spec answer = home.answers[at]

  // A name that has a reply is covered whatever the classification has become.
  require was_asked_of(home, answer, person)
    and (answer.keeps(name) or names_of(lexicon, answer).has(name))

  require mentions.in_household(home, lexicon) returns _

  spec all = mentions.in_household(home, lexicon)

  require Record(home, all) returns _

  spec made = Record(home, all)

  // Each name that was asked for is there, under its person, with its own code beside its words.
  claim any line in made.lines {
    line.person == person
      and is_about(line, answer, name)
      and line.code == own_code(lexicon, answer, name)
  }

  // If it has one meaning, and gains none from its list, that language is in the person's total.
  claim every entry in lexicon.known.entries {
    if readings.only_means(lexicon, name, entry)
        and not has_gained(lexicon, answer, name)
        and note_on(answer, name).reply is none {
      made.totals[person - 1].languages.has(codes.text(entry.code))
    }
  }

  // So is a language that the respondent chose for it.
  claim every entry in lexicon.known.entries {
    if note_on(answer, name).reply == some(:means(entry.id)) and not entry.is_group {
      made.totals[person - 1].languages.has(codes.text(entry.code))
    }
  }

  prove home.resident(answer.resident) == home.residents[person - 1]
  spec found = all.first_where(it => identical(it.answer, answer) and it.reading.name == name)
  if found is some(mention) {
    prove mention.reading == own_reading(lexicon, answer, name)
    prove any line in made.lines { line.person == person and record.shows(line, mention) }
    prove if mention.reading.coding.is_language() and mention.reading.coding.code is some(code) {
      made.totals[person - 1].languages.has(codes.text(code))
    }

    // A name with one meaning is coded as that language, which puts it in the total.
    prove every entry in lexicon.known.entries {
      if readings.only_means(lexicon, name, entry)
          and not has_gained(lexicon, answer, name)
          and note_on(answer, name).reply is none {
        mention.reading.is_coded_as(entry.code)
      }
    }
  }
}

pub proof fn nothing_is_made_up(home: Household, lexicon: Lexicon) {
  require mentions.in_household(home, lexicon) returns _

  spec all = mentions.in_household(home, lexicon)

  require Record(home, all) returns _

  spec made = Record(home, all)

  // Nobody is given words, or a code, that came from someone else or from a skipped question.
  claim every line in made.lines {
    (line.words == "" and line.code == "") or any answer in home.answers {
      was_asked_of(home, answer, line.person)
        and is_about(line, answer, line.name)
        and names_of(lexicon, answer).has(line.name)
        and line.code == own_code(lexicon, answer, line.name)
    }
  }

  // Nobody is counted as having a language unless one of their own lines has it.
  claim every total in made.totals {
    every code in total.languages {
      any line in made.lines {
        line.person == total.person and line.is_language and line.code == code
      }
    }
  }
}

pub proof fn nobody_is_counted_on_a_guess(home: Household, lexicon: Lexicon) {
  require mentions.in_household(home, lexicon) returns _

  spec all = mentions.in_household(home, lexicon)

  // Totals are made of these mentions, whether their answers were typed or copied.
  claim every mention in all {
    (answer, name) = (mention.answer, mention.reading.name)
    later = mentions.later_items(lexicon, answer, name)
    if mention.reading.coding.is_language() {
      readings.is_beyond_doubt(lexicon, name, later, mention.reading.basis)
        or coding.is_choice(lexicon.known, note_on(answer, name).whole_reply())
    }
  }
}

pub proof fn nobody_is_turned_down_unfairly(home: Household, lexicon: Lexicon) {
  require mentions.in_household(home, lexicon) returns _

  spec all = mentions.in_household(home, lexicon)

  // Nobody is recorded as turning down a language that they chose, or that they weren't offered.
  // That can't be known of an older choice.
  claim every mention in all {
    note = note_on(mention.answer, mention.reading.name)
    note.is_older_choice() or readings.is_fair(mention.reading.coding, note.whole_reply())
  }
}

pub proof fn a_plain_answer_has_no_follow_up(home: Household, lexicon: Lexicon) {
  require mentions.in_household(home, lexicon) returns _

  spec all = mentions.in_household(home, lexicon)

  // This holds for a name with one meaning that's written alone, whatever reply is saved for it.
  // If it was once a list, a part of it that has a reply is still a name of its own.
  claim every mention in all {
    words = mention.answer.words
    is_plain = readings.is_listed(lexicon, words) and not readings.is_ambiguous(lexicon, words)
    replied = mention.answer.replied()
    is_alone = mention.answer.followed_by.is_empty() and (replied.is_empty() or replied == [words])
    if is_plain and is_alone { mention.reading.coding.outcome != :asking }
  }
}
