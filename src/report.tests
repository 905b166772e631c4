test "each count is under its heading, and the totals come last" {
  first = Tally { exact: 1, rounded: 2, subnormal: 4, flushed: 5, largest_error: 2.5e-9 }
  second = Tally { exact: 10, overflowed: 3, largest_error: F32.infinity() }
  rows = [
    Row { name: "embedding", from: :f32, to: :f16, tally: first },
    Row { name: "head", from: :bf16, to: :f16, tally: second },
  ]

  expect format(rows) == """
    tensor     from  to   elements  exact  rounded  overflowed  subnormal  flushed  largest error
    embedding  f32   f16        12      1        2           0          4        5         2.5e-9
    head       bf16  f16        13     10        0           3          0        0       Infinity
    total      -     -          25     11        2           3          4        5       Infinity

    """
}

test "the total has the largest error of any tensor" {
  var rows = List.filled(3, Row { name: "w", from: :f32, to: :f16, tally: Tally { rounded: 1 } })
  for edit row in rows { row.tally.largest_error = 0.25 }
  rows[each(0..3)].tally.largest_error = 2.0
  expect format(rows).lines()[4].words().list().join(" ") == "total - - 3 0 3 0 0 0 2"
}

test "a name can't forge a line of the report" {
  row = Row { name: "a\ntotal\u{1b}[2K", from: :f32, to: :f16, tally: Tally {} }
  expect format([row]).lines().size == 3
  expect not format([row]).has(0x1b)
  expect format([row]).lines()[1].starts_with("a\u{fffd}total\u{fffd}[2K ")
}

fn row_named(name: Str) -> Row {
  Row { name, from: :f32, to: :f16, tally: Tally { exact: 1 } }
}

test "one very long name doesn't make every line as long" {
  rows = [row_named("x".repeat(100_000))] + List.filled(100, row_named("w"))
  expect format(rows).size < 200_000
}
