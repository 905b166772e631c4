// The table that says what a conversion cost.
import printf
import unicode { Align }
import ./precision { Precision }
import ./tally { Category, Tally }

pub data Row { name: Text, from: Precision, to: Precision, tally: Tally }

// A name of more bytes than this juts out of its column, so that every line isn't padded to it.
const max_aligned_name = 200

fn Row.juts_out(self) -> Bool { @name.size > max_aligned_name }

// Returns a line for each tensor, between the headings and a line of totals.
pub fn format(rows: [Row]) -> Text {
  headings: List<Text> = ["tensor", "from", "to", "elements"]
  var lines: List<List<Text>> = [
    headings + Category.all.map(category => "{category.name}") + ["largest error"],
  ]
  for row in rows {
    name = if row.juts_out() { "" } else { row.name[..] }
    lines.push(cells(name, row.from.name, row.to.name, row.tally))
  }

  lines.push(cells("total", "-", "-", total_of(rows)))
  aligned = unicode.format_table(lines, List.filled(3, Align.left) + List.filled(7, Align.right))

  var output = ""
  for i, line in aligned.lines() {
    if rows.get(i - 1) is some(row) and row.juts_out() {
      output.add("{printf.replace_control_chars(row.name)}  {line.trim_start()}\n")
    } else {
      output.add("{line}\n")
    }
  }

  output
}

fn total_of(rows: [Row]) -> Tally {
  claim every category: Category {
    result.count(category) == rows.sum(row => row.tally.count(category))
  }

  // No tensor's error is larger than the total's, and one is that large.
  claim if every row in rows { row.tally.largest_error >= 0.0 } {
    (every row in rows { row.tally.largest_error <= result.largest_error })
      and (result.largest_error == 0.0
        or any row in rows { row.tally.largest_error == result.largest_error })
  }

  var total = Tally {}
  for row in rows { total = total.plus(row.tally) }

  total
}

fn cells(name: Str, from: Str, to: Str, tally: Tally) -> List<Text> {
  labels: List<Text> = [name, from, to, "{tally.total()}"]
  labels + Category.all.map(category => "{tally.count(category)}") + ["{tally.largest_error}"]
}
