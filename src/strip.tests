import ./grid { cells_of }

fn marks(row: Str, start: Size, end: Size) -> (Mark, Mark) {
  cut = Strip.of(cells_of(row), start, end)
  (cut.left, cut.right)
}

test "a number is marked wherever it's cut, and from either side" {
  number = each(
    "1250",
    "-12.5",
    "1,250,000",
    "1 250 000",
    "€40",
    "55%",
    "120mm",
    "2027-01-08",
    "(300)",
    "１２",
    "٤٥",
  )
  size = cells_of(number).size
  edge = 3 + each(1..size)
  row = "is {number} ok"
  expect marks(row, 0, edge) == (:nothing, :cut_number)
  expect marks(row, edge, size + 6) == (:cut_number, :nothing)
}

test "a whole number isn't marked as cut" {
  expect marks("net 1250 kg", 4, 8) == (:more, :more)
  expect marks("12  34  56", 4, 6) == (:more, :more)
  expect marks("  1250  ", 2, 6) == (:nothing, :nothing)
}

test "a cut word, and a sign that stands apart from its number, show that there's more" {
  expect marks("Weight", 1, 4) == (:more, :more)
  expect marks("-    125", 3, 8) == (:more, :nothing)
}

test "a border alone isn't worth a mark" { expect marks("│ 125 │", 1, 6) == (:nothing, :nothing) }
