expect smallest_group([[1, 2, 3]]) == [1, 2, 3]
expect smallest_group([[1, 2, 3], [1, 2, 4]]) == [1, 2]
expect smallest_group([[1, 2, 3], [1, 5, 3], [1, 2, 4]]) == [1]
expect smallest_group([[1, 2], [1, 2, 4]]) == [1, 2]
expect smallest_group([[1, 2], [3, 2]]).is_empty()

expect contains([1], [1, 2]) and not contains([1, 2], [1]) and not contains([1], [12])

expect text([]) == "0" and text([1, 12, 3]) == "1.12.3"
expect parse("1.12.3") == some([1, 12, 3])
expect parse(each("", "0", "1.", "1..2", "-1", "1.a", "9223372036854775807")) is none

test "a code reads back as itself, so no two are written alike" (first: u8, rest: List<u8>) {
  code: Code = ([first] + rest).map(number => Int(number) + 1)
  expect parse(text(code)) == some(code)
}
