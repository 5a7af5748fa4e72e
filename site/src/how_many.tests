import ./codebook { standard }
import ./fixtures {
  Person, household_of, mixed_households, mixed_table, standard_lexicon, trial_of,
}
import ./household { Household }
import ./lexicon { Lexicon }
import ./model { Family }
import ./notes { Note, SavedReply }

fn table_of(homes: [Household], lexicon: Lexicon = standard_lexicon) -> List<Text> {
  rows(trial_of(homes).coded(lexicon))
    .map(it => "{it.band.label} {it.first} {it.home} {it.work} {it.any_question}")
}

// The row of someone who first learned these languages.
fn row_for(words: Str, lexicon: Lexicon = standard_lexicon) -> Text {
  all = rows(trial_of([household_of([Person { first: [words] }])]).coded(lexicon))
  all.filter(it => it.first > 0).map(it => it.band.label).join(" and ")
}

test "each person is in one row of each column that they belong in" {
  expect table_of(mixed_households()) == mixed_table()
}

test "an answer for work settles that column, and the one for any question" {
  var homes = mixed_households()
  homes[1].apply(:write(4, :work, "English"))
  expect table_of(homes) == mixed_table(one: "4 3 2 1", two: "0 2 1 2", not_known: "1 0 0 0")

  homes = mixed_households()
  homes[1].apply(:write(4, :work, "Greek, Hindi, Thai"))
  expect table_of(homes) == mixed_table(more: "0 0 1 3", not_known: "1 0 0 0")
}

test "with two languages left and a gap, the number isn't known" {
  var homes = mixed_households()
  homes[2].apply(:erase(4))
  expect table_of(homes) == mixed_table(one: "4 3 0 1", more: "0 0 0 1", not_known: "1 0 2 2")
}

test "a name is one language whatever the reply, unless it's turned down" {
  var homes = mixed_households()
  homes[1].apply(:note(2, "Chinese", each(Note {}, Note { reply: :means("Mandarin") })))
  expect table_of(homes) == mixed_table()

  reply = SavedReply.none_of(["Mandarin", "Cantonese", "Min Nan", "Hakka", "Wu"])
  homes[1].apply(:note(2, "Chinese", Note { reply }))
  expect table_of(homes) == mixed_table(one: "3 3 1 1", two: "0 2 1 0", not_known: "2 0 1 2")
}

test "people are counted for just the questions that their age is asked" {
  var homes = mixed_households()
  homes[0].apply(:correct_resident(1, "Ana", 14))
  expect table_of(homes) == mixed_table(two: "0 2 0 2", more: "0 0 0 1")
  homes[0].apply(:correct_resident(8, "Cy", 2))
  expect table_of(homes) == mixed_table(two: "0 2 0 2", more: "0 0 0 1", not_known: "2 1 1 2")
}

test "households that are left out aren't counted, and the four rows stay" {
  var homes = mixed_households()
  homes[1].apply(:set_left_out(true))
  expect table_of(homes) == mixed_table(one: "2 1 1 1", two: "0 2 1 0", not_known: "1 0 0 0")
  for edit home in homes { home.apply(:set_left_out(true)) }

  expect table_of(homes[..each(0, 3)]) == Band.all.map(band => "{band.label} 0 0 0 0")
}

test "a name counts once it's added to the classification" {
  var known = standard
  known.add("new", "Pinghua", [2, 1])
  expect table_of(mixed_households(), Lexicon(known))
    == mixed_table(one: "5 3 1 1", not_known: "0 0 1 1")
}

test "a name that isn't narrowed down counts, but never as a second name for one language" {
  (words, expected) = each(
    ("Spanish, Castellano", "One"),
    ("Chinese, 中文", "One"),
    ("English, Chinese", "Two"),
    ("Chinese, Cantonese", "Not known"),
    ("Chinese, Cantonese, English", "Not known"),
    ("Chinese, Cantonese, Mandarin", "Not known"),
    ("Chinese, Cantonese, English, Welsh", "Three or more"),
    // It's their meanings that tell names apart, and not their codes.
    ("Tonga, English", "Two"),
    ("Swiss, Scottish", "Two"),
    ("Gaelic, Scottish", "Not known"),
    ("Hindi, Urdu, Hindustani", "Two"),
    ("Gaelic, Scottish, Scots, English", "Three or more"),
    // A near spelling has no code, and nor has a name that isn't listed.
    ("Portugese", "Not known"),
    ("English, Welsh, Wakhi", "Not known"),
    ("English, Welsh, Chinese, Wakhi", "Three or more"),
  )
  expect row_for(words) == expected
}

test "names in different questions are compared in the same way" {
  (at_home, expected) = each(("Chinese", 0), ("English", 1), ("Cantonese", 3))
  home = household_of([Person { first: ["Chinese"], home: [at_home], has_no_work: true }])
  made = rows(trial_of([home]).coded(standard_lexicon))
  expect (made[0].first, made[0].home, made[expected].any_question) == (1, 1, 1)
  expect made.all(it => it.work == 0)
}

test "a group with one language, or none, could mean a language that isn't listed" {
  var known = standard
  known.remove("Sorani")
  known.add("mayan", "Mayan languages", [8], is_group: true)
  known.add("papuan", "Papuan languages", [], is_group: true)
  lexicon = Lexicon(known)
  for (words, expected) in [
    ("Kurdish", "One"),
    ("Kurdish, Kurmanji", "Not known"),
    ("Kurdish, Tonga", "Two"),
    ("Mayan", "One"),
    ("Mayan, Papuan", "Two"),
    ("Mayan, Cree", "Two"),
    ("Mayan, Native American", "Not known"),
    ("Mayan, Papuan, Kurdish", "Three or more"),
  ] {
    expect (words, row_for(words, lexicon)) == (words, expected)
  }
}

// Names whose meanings overlap in many ways, with a letter for each meaning.
const tangled: List<(Text, Text)> = [
  ("Irish", "i"),
  ("Manx", "m"),
  ("Gàidhlig", "g"),
  ("Scots", "s"),
  ("Romansh", "r"),
  ("Scottish", "sg"),
  ("Gaelic", "igm"),
  ("Celtic", "igmw"),
  ("Swiss", "dr"),
]

test "every set of overlapping names is placed as trying all their meanings would place it" {
  chosen = each(1..512)
  names = List
    .filled_by(tangled.size, at => at)
    .filter(at => (chosen >> at) & 1 == 1)
    .map(at => tangled[at])
  expect row_for(names.map(it => it.0).join(", ")) == model.band_label(names.map(it => it.1), true)
}

test "any trial is counted as the model says" (families: List<(Family, Bool)>) {
  var homes = families.map(((family, _)) => family.household())
  for at, (_, is_left_out) in families { homes[at].apply(:set_left_out(is_left_out)) }

  kept = families.filter(((_, is_left_out)) => not is_left_out).map(((family, _)) => family)
  expect table_of(homes) == model.how_many_rows(kept)
}
