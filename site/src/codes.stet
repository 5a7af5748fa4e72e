// A code is a path through the classification, so 1.2.3 is the third entry of the group 1.2. The
// empty path is the group of all languages.

pub type Code = List<Int>

// Every code contains itself.
pub fn contains(group: [Int], code: [Int]) -> Bool {
  claim result == (group.size <= code.size and every i in 0..group.size { group[i] == code[i] })

  code.starts_with(group)
}

// Returns the narrowest code that contains all of these.
pub fn smallest_group(codes: [Code]) -> Code {
  require not codes.is_empty()
  claim every code in codes { contains(result, code) }
  claim every other: Code {
    if codes.all(code => contains(other, code)) { contains(other, result) }
  }

  var group = codes[0]
  for code in codes { group = group.common_prefix(code).list() }

  group
}

pub fn parent(code: [Int]) -> Code {
  claim if code.last() is some(last) { result + [last] == code } else { result.is_empty() }

  code[..max(0, code.size - 1)]
}

pub fn text(code: [Int]) -> Text {
  if code.is_empty() { "0" } else { code.map(number => "{number}").join(".") }
}

// Reads the code of an entry, such as "1.2.3". No entry has the code 0.
pub fn parse(written: Str) -> Code? {
  var code = Code()
  for part in written.split('.') {
    number = try u32.of(try part.parse_digits(10))
    if number == 0 { return none }
    code.push(number)
  }

  code
}
