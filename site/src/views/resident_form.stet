// The fields for a resident's name and age.
import unicode
import /site/src/household { Age, max_age }

pub data Details { name: Text = "", age: Text = "", problem: Text = "" }

pub fn Details.is_blank(self) -> Bool { @name.is_blank() and @age.is_blank() }

// Returns the name and the age, or else notes what's wrong with them.
pub fn Details.check(edit self) -> (Text, Age)? {
  name: Text = unicode.trim(@name)
  if name.is_empty() {
    @problem = "Give a name. A first name or a nickname is enough."
    return none
  }

  age = parse_age(@age) else {
    @problem = "Give an age in whole years, from 0 to {max_age}. Write 0 for a baby under one."
    return none
  }

  (name, age)
}

// People's keyboards have the digits of many scripts, such as ٤٢.
fn parse_age(written: Str) -> Age? {
  var digits = ""
  for char in unicode.trim(written).chars { digits.add("{try unicode.digit_value(char)}") }

  Age.of(try digits.to_int())
}

expect parse_age(each("42", " 042 ", "٤٢", "४२")) == 42
expect parse_age(each("", "-1", "1.5", "131", "6 months")) is none

pub view DetailFields(edit details: Details, name_id: HtmlName) {
  <label>
    "Name" <input id={name_id} dir="auto" autocomplete="off" value={edit @details.name}/>
  </label>
  <label>"Age" <input inputmode="numeric" autocomplete="off" value={edit @details.age}/></label>
}
