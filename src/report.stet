// The table that says what a conversion cost.
import unicode { Align }
import ./precision { Precision }
import ./tally { Category, Tally }

pub data Row { name: Text, from: Precision, to: Precision, tally: Tally }

// Returns a line for each tensor, between the headings and a line of totals.
pub fn format(rows: [Row]) -> Text {
  headings: List<Text> = ["tensor", "from", "to", "elements"]
  var lines: List<List<Text>> = [
    headings + Category.all.map(category => "{category.name}") + ["largest error"],
  ]
  for row in rows {
    lines.push(cells(row.name, row.from.name, row.to.name, row.tally))
  }

  lines.push(cells("total", "-", "-", total_of(rows)))
  unicode.format_table(lines, List.filled(3, Align.left) + List.filled(7, Align.right))
}

fn total_of(rows: [Row]) -> Tally {
  claim every category: Category {
    result.count(category) == rows.sum(row => row.tally.count(category))
  }

  // No tensor's error is larger than the total's, and one is that large.
  claim if every row in rows { row.tally.largest_error >= 0.0 } {
    (every row in rows { row.tally.largest_error <= result.largest_error })
      and (result.largest_error == 0.0
        or any row in rows { row.tally.largest_error == result.largest_error })
  }

  var total = Tally {}
  for row in rows { total = total.plus(row.tally) }

  total
}

fn cells(name: Str, from: Str, to: Str, tally: Tally) -> List<Text> {
  labels: List<Text> = [name, from, to, "{tally.total()}"]
  labels + Category.all.map(category => "{tally.count(category)}") + ["{tally.largest_error}"]
}
