test "the standard classification has each kind of name" {
  expect standard.at([1, 1, 6]) == Entry {
    id: "Dutch",
    code: [1, 1, 6],
    label: "Dutch",
    other_names: ["Hollands"],
    local_names: ["Nederlands"],
    dialects: ["Flemish", "Vlaams"],
  }
}

test "each standard group has at least two entries in it" {
  for group in standard.entries.filter(entry => entry.is_group) {
    expect standard.entries.count(entry => codes.parent(entry.code) == group.code) >= 2
  }
}

test "a codebook has a row for each entry, with a code that a spreadsheet won't take for a date" {
  rows = csv.decode<Row>(write(standard), ',')
  expect rows.size == standard.entries.size
  expect rows[7] == Row {
    code: "'1.1.6",
    kind: :language,
    label: "Dutch",
    other_names: "Hollands",
    local_names: "Nederlands",
    dialects: "Flemish; Vlaams",
  }
}
