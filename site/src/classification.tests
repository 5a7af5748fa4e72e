fn small() -> Classification {
  var made = Classification()
  made.add("celtic", "Celtic", [], is_group: true)
  made.add("irish", "Irish", [1])
  made.add("welsh", " Welsh ", [1])
  made.add("basque", "Basque", [])
  made
}

fn outline(shown: Classification) -> List<Text> {
  shown.in_order().map(entry => "{codes.text(entry.code)} {entry.label}")
}

expect outline(small()) == ["1 Celtic", "1.1 Irish", "1.2 Welsh", "2 Basque"]

test "a removal leaves the other codes as they were" {
  var edited = small()
  edited.remove("irish")
  edited.add("manx", "Manx", [1])
  expect outline(edited) == ["1 Celtic", "1.2 Welsh", "1.3 Manx", "2 Basque"]
  edited.remove("celtic")
  expect outline(edited) == ["2 Basque"]
}

test "a language that's moved keeps its id and its names" {
  var edited = small()
  edited.set_names("basque", :local, ["Euskara"])
  edited.move("basque", [1])
  edited.move("irish", [1])
  edited.move("celtic", [1])
  expect outline(edited) == ["1 Celtic", "1.1 Irish", "1.2 Welsh", "1.3 Basque"]
  expect edited.find("basque")?.local_names == some(["Euskara"])
}

test "an edit that would spoil the classification is refused" {
  var edited = small()
  expect edited.add("new", each(" ? ", "?, !"), []) fails Refusal.blank_name
  expect edited.add("new", "IRISH ", []) fails Refusal.label_taken
  expect edited.add("new", "Munster", [1, 1]) fails Refusal.no_group
  expect edited.add("irish", "Manx", [1]) fails Refusal.clash
  expect edited.rename("welsh", "Irish") fails Refusal.label_taken
  expect edited.move("welsh", [7]) fails Refusal.no_group
  expect edited == small()
  edited.rename("welsh", "WELSH")
  expect edited.label_at([1, 2]) == "WELSH"
}

test "a saved classification that files something under a language isn't loaded" {
  saved = json.encode(small())
  expect json.try_decode<Classification>(saved) == small()
  expect json.try_decode<Classification>(saved.replace("[1,2]", "[1,1,1]")) is none
}

test "a language can be moved into any group, and added to any" {
  var edited = small()
  edited.add("gaelic", "Gaelic", [1], is_group: true)
  group: Code = each([], [1], [1, 3])
  id = each("irish", "welsh", "basque")
  expect edited.move(id, group) succeeds
  expect edited.add("manx", "Manx", group) succeeds
  expect [id, "manx"].all(
    it => edited.find(it) is some(entry) and codes.parent(entry.code) == group
  )
}

test "a name with no letters is refused, along with any that come with it" {
  var edited = small()
  (kind, name) = (each(NameKind.all), each("🤟", "?!", " ", "the language"))
  expect edited.set_names("welsh", kind, ["Cymraeg", name]) fails Refusal.blank_name
  expect edited == small()
}

test "an entry that was saved with such a name can still be edited, but not given it again" {
  var edited = json.decode<Classification>(
    `{"entries":[{"id":"signs","code":[1],"label":"Signs","is_group":true},`
      + `{"id":"asl","code":[2],"label":"ASL","other_names":["🤟"]}]}`
  )
  expect edited.set_names("asl", :other, ["🤟", "🤟"]) fails Refusal.blank_name
  edited.set_names("asl", :other, ["🤟", "Ameslan"])
  edited.move("asl", [1])
  expect edited.at([1, 1])?.other_names == some(["🤟", "Ameslan"])
  edited.set_names("asl", :other, ["Ameslan"])
  expect edited.at([1, 1])?.other_names == some(["Ameslan"])
}
