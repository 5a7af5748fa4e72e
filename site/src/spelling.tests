fn are_same(a: Str, b: Str) -> Bool { Spelling(a).matches(Spelling(b)) }
fn are_near(a: Str, b: Str) -> Bool { Spelling(a).is_one_slip_from(Spelling(b)) }
fn split(text: Str) -> List<Text> { list_items(text).map(item => rejoin([item])) }

test "case, accents, punctuation and filler words don't matter" {
  expect are_same("Español", each("espanol", " ESPAÑOL. ", "Espan\u{303}ol", "Ｅｓｐａｎｏｌ"))
  expect are_same("Tiếng Việt", "tiengviet")
  expect are_same("Kʼicheʼ", each("K'iche'", "K’iche", "Kiche"))
  expect are_same("Русский", "РУССКИЙ")
  expect are_same("Welsh", "the Welsh language")
  expect are_same("Mandarin Chinese", "Chinese (Mandarin)")
}

test "an extra word or a comma makes another name" {
  expect not are_same("Spanish", "Spanish Sign Language")
  expect not are_same("French Creole", each("French, Creole", "French and Creole"))
  expect not are_same("???", "the language")
}

test "one slip is near, and two aren't" {
  expect are_near("Spanish", each("Spanich", "Spansh", "Spannish", "Spainsh", "Spanis"))
  expect not are_near("Spanish", each("Spanish", "Spannich", "Sanpish", ""))
  expect are_near("Русский", "руский")
}

test "a short name or a first letter has to be right" {
  expect not are_near("Dari", "Duri")
  expect not are_near("Kongo", "Mongo")
  expect not are_near("Русский", "Тусский")
  expect are_near("Dutch", "Duch")
}

test "a list is split into its items, as they were written" {
  expect split("Tamil,  MALAY, and  english ") == ["Tamil", "MALAY", "english"]
  expect split("Urdu/Hindi AND Sandawe") == ["Urdu", "Hindi", "Sandawe"]
  expect split("中文、英语") == ["中文", "英语"]
  expect split(" , ").is_empty()
}

test "any text splits into pieces of itself" (text: Text) {
  expect split("{text} and {text}").all(item => "{text} and {text}".contains(item))
  expect rejoin(list_items("Wu {text} and {text} Wu")) == "Wu {text} and {text} Wu"
}

test "a list is split however it's spaced" {
  expect split(each("Tamil,and English", "Tamil and\u{a0}English", "Tamil\u{ff0f}English"))
    == ["Tamil", "English"]
}

test "and/or joins a list, but a plain or doesn't say that both are meant" {
  expect split(each("English and/or French", "English AND/OR French")) == ["English", "French"]
  expect split("Hindi or Urdu") == ["Hindi or Urdu"]
}

const gaps: List<Text> = [" ", "  ", "\t", "\u{a0}", "\u{202f}", "\u{3000}"]
const marks: List<Text> = [",", ";", "/", "&", "+", "،", "؛", "、"]

test "any way of joining two names gives back those names" {
  (gap, mark, word) = (each(gaps), each(marks), each("and", "AND", "Ａｎｄ", "and/or", "And / Or"))
  joiner = each(mark, gap + mark + gap, gap + word + gap, mark + word + gap, gap + word + mark)
  expect split("Thailand{joiner}Andoque") == ["Thailand", "Andoque"]
}

// A Spelling is made from the plain forms of characters, so a list has to be split by them too.
test "every form of a mark splits a list" {
  set_time_limit(2m)

  for number in 0..0x10000 {
    char = Char.of(number) else continue
    if marks.has(unicode.nfkc("{char}")) { expect split("Urdu{char}Wu") == ["Urdu", "Wu"] }
  }
}

test "a text with no letters has no spelling, and matches nothing" (picks: List<u8>) {
  parts = marks + gaps + ["?", "-", "🤟", " and ", " the ", " language "]
  written = Spelling(picks.map(pick => parts[Int(pick) % parts.size]).join(""))
  expect written.letters.is_empty() and not written.matches(written)
}
