test "each count is under its heading, and the totals come last" {
  first = Tally { exact: 1, rounded: 2, subnormal: 4, flushed: 5, largest_error: 2.5e-9 }
  second = Tally { exact: 10, overflowed: 3, largest_error: F32.infinity() }
  rows = [
    Row { name: "embedding", from: :f32, to: :f16, tally: first },
    Row { name: "head", from: :bf16, to: :f16, tally: second },
  ]

  expect format_table(rows) == """
    tensor     from  to   elements  exact  rounded  overflowed  subnormal  flushed  largest error
    embedding  f32   f16        12      1        2           0          4        5         2.5e-9
    head       bf16  f16        13     10        0           3          0        0       Infinity
    total      -     -          25     11        2           3          4        5       Infinity

    """
}

test "the total has the largest error of any tensor" {
  var rows = List.filled(3, Row { name: "w", from: :f32, to: :f16, tally: Tally { rounded: 1 } })
  for edit row in rows { row.tally.largest_error = 0.25 }
  rows[each(0..3)].tally.largest_error = 2.0
  expect format_table(rows).lines()[4].words().list().join(" ") == "total - - 3 0 3 0 0 0 2"
}

test "a name can't forge a line of the report" {
  row = row_named("a\ntotal\u{1b}[2K " + "x".repeat(each(0, max_aligned_name)))
  expect format_table([row]).lines().size == 3
  expect not format_table([row]).has(0x1b)
  expect format_table([row]).lines()[1].starts_with("a\u{fffd}total\u{fffd}[2K ")
}

fn row_named(name: Str) -> Row {
  Row { name, from: :f32, to: :f16, tally: Tally { exact: 1 } }
}

test "one very long name doesn't make every line as long" {
  rows = [row_named("x".repeat(100_000))] + List.filled(100, row_named("w"))
  expect format_table(rows).size < 200_000
}

// Each name is one character many times over. An escape is shown as U+FFFD, which has 3 bytes.
test "each tensor has a whole line, which no other name makes long" (sizes: List<u16>) {
  (letter, shown) = each(("x", "x"), ("重", "重"), ("\u{1b}", "\u{fffd}"))
  counts = sizes.first_items(5).map(size => Int(size) % 2000)
  lines = format_table(counts.map(count => row_named(letter.repeat(count)))).lines()
  expect lines.size == counts.size + 2
  for i, count in counts {
    rest = lines[i + 1].strip_prefix(shown.repeat(count)) else panic("the name comes first")
    expect rest.starts_with("  ") and rest.words().list().join(" ") == "f32 f16 1 1 0 0 0 0 0"
    expect rest.size <= 300
  }

  expect lines[0].size <= 300 and lines[counts.size + 1].size <= 300
}

fn limits_of(texts: [Str]) -> List<Limit> {
  texts.map(text => Limit.read(text) else panic("the limit is valid"))
}

test "the limits that were exceeded follow the table, by tensor, then type, then limit" {
  a = Row { ..row_named("a"), tally: Tally { flushed: 1, largest_error: 0.5 } }
  a_wider = Row { ..a, to: :bf16, tally: Tally { rounded: 1, largest_error: 0.25 } }
  (a_kept, b) = (Row { ..row_named("a"), to: :f32 }, Row { ..a, name: "b" })
  limits = limits_of(["flushed=00", "overflowed=0", "error=1E-1"])
  costs = Costs { rows: [a_kept, b], trials: [[a, a_wider, a_kept], [b]] }

  lines = """
    a: f16 is over flushed=00
    a: f16 is over error=1E-1
    a: bf16 is over error=1E-1
    b: f16 is over flushed=00
    b: f16 is over error=1E-1

    """

  expect format_costs(costs, limits) == format_table(costs.rows) + lines
}

test "the sizes come last, and only with a limit" {
  rows: List<Row> = [row_named("a")]
  report = Report { costs: Costs { rows, trials: [rows] }, input_size: 209, copy_size: 191 }
  expect report.format([]) == format_table(rows)
  expect report.format(limits_of(["error=0"]))
    == format_table(rows) + "size: 209 bytes before, 191 after\n"
}

test "a name is shown below the table as it is in it" {
  (name, in_column, jutting) = each(
    ("", "", ""),
    (" a ", " a ", " a "),
    ("a\nsize\u{1b}", "a\u{fffd}size\u{fffd}", "a\u{fffd}size\u{fffd}"),
    ("a\u{200e}b", "ab", "a\u{fffd}b"),
  )

  padding = "x".repeat(each(0, max_aligned_name))
  shown = padding + if padding.is_empty() { in_column } else { jutting }
  rows: List<Row> = [Row { ..row_named(padding + name), tally: Tally { flushed: 1 } }]
  costs = Costs { rows, trials: [rows] }
  lines = format_costs(costs, limits_of(["flushed=0"])).lines().map(line => "{line}")
  expect lines[1].starts_with("{shown}  ") and lines[3..] == ["{shown}: f16 is over flushed=0"]
}
