import ./codebook { standard }
import ./coding { Reply }
import ./household { Age, Note }
import ./lexicon { Lexicon }

const names = Lexicon(standard)

// Each person has an age, and what they speak at home unless that's "". The first has the id 1, and
// their answer has the id 2.
fn speaking(people: [(Age, Text)]) -> Household {
  var home = Household()
  for (age, words) in people {
    id = home.next_id
    home.apply(:add_resident("Someone", age))
    if words != "" { home.apply(:write(id, :home, words)) }
  }

  home
}

fn first_persons_checks(home: Household) -> List<Check> {
  for_resident(home.residents[0], home, mentions.in_household(home, names))
}

fn queried(home: Household) -> List<Text> {
  first_persons_checks(home).filter_map(check => {
    if check is :unshared(mention) { some(mention.reading.name) } else { none }
  })
}

test "a home language is queried if nobody else has it, under any name" {
  expect queried(speaking([(40, "Dutch, Welsh"), (9, "Vlaams")])) == ["Welsh"]
  expect queried(speaking([(40, "Dutch, Flemish"), (9, "Welsh")])) == ["Dutch"]
  expect queried(speaking([(40, "Sgaw Karen"), (9, "Karen (Sgaw)")])).is_empty()
}

test "a near spelling that nobody shares is queried once its follow-up is closed" {
  var home = speaking([(40, "Dutch, Wakhi, Shina"), (9, "wakhi")])
  expect queried(home) == ["Dutch"]
  home.apply(:note(2, "Shina", Note { reply: each(Reply.unsure, Reply.none_of(["Shona"])) }))
  expect queried(home) == ["Dutch", "Shina"]
}

test "a name in a list is shared even if nothing in that list is known" {
  expect queried(speaking([(40, "Wakhi"), (9, "Burushaski, Wakhi")])).is_empty()
}

test "a language that someone else only learned first isn't shared" {
  var home = speaking([(40, "Dutch"), (9, "Welsh")])
  home.apply(:write(3, :first, "Dutch"))
  home.apply(:write(1, :work, "Greek"))
  expect queried(home) == ["Dutch"]
}

test "the query waits for everyone's answer, but not for an infant's" {
  expect queried(speaking([(40, "Dutch"), (9, "Welsh"), (2, "")])).is_empty()
  expect queried(speaking([(40, "Dutch"), (9, "Welsh"), (1, "")])) == ["Dutch"]
  expect queried(speaking([(40, "Dutch"), (9, "Welsh"), (1, "Dutch")])) == ["Dutch"]
}

test "someone with nobody to talk to isn't queried" {
  expect queried(speaking([(40, "Dutch")])).is_empty()
  expect queried(speaking([(40, "Dutch"), (0, "")])).is_empty()
}

test "an ambiguous name may be shared, until it's clarified" {
  expect queried(speaking([(40, "Cantonese"), (9, "Chinese")])).is_empty()
  expect queried(speaking([(40, "Cantonese"), (9, "Tonga")])) == ["Cantonese"]

  var home = speaking([(40, "Chinese"), (9, "Cantonese")])
  home.apply(:note(2, "Chinese", Note { reply: :means("Hakka") }))
  expect queried(home) == ["Chinese"]
}

test "a confirmed language isn't queried again" {
  var home = speaking([(40, "Dutch, Flemish, Greek"), (9, "Welsh")])
  home.apply(:note(2, each("Dutch", "Flemish"), Note { is_confirmed: true }))
  expect queried(home) == ["Greek"]
}

test "checks come in the order of the questions, with a follow-up before a query" {
  expect first_persons_checks(speaking([(15, "Gaelic"), (9, "Welsh")]))
    is [:unanswered(:first), :follow_up(_), :unanswered(:work)]
  expect first_persons_checks(speaking([(14, "Welsh")])) == [:unanswered(:first)]
}

test "a near spelling could be any language that's offered, until they're turned down" {
  var home = speaking([(40, "Serbian"), (40, "Sorbian")])
  (reply, expected): (Reply?, List<Text>) = each(
    (none, []),
    (some(:unsure), []),
    (some(:means("Serbian")), []),
    (some(:none_of(["Serbian"])), ["Serbian", "Sorbian"]),
  )
  home.apply(:note(4, "Sorbian", Note { reply }))
  all = mentions.in_household(home, names)
  expect all.filter(it => is_unshared(it, home, all)).map(it => it.reading.name) == expected
}
