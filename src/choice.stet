// Which type each tensor gets.
import glob
import ./header { Tensor }
import ./precision { Precision }

// `PATTERN=TYPE`. In the pattern, `*` matches any text, `?` matches one character, and a backslash
// makes the next character literal.
pub data Rule { pattern: Text, to: Precision }

pub Rule is Shown {
  fn text(self) -> Text { "{@pattern}={@to.name}" }
}

pub Rule is FromText {
  misfit = "must be PATTERN=TYPE, where TYPE is f32, f16 or bf16"

  fn read(text: Str) -> Rule? {
    (pattern, type_name) = text.cut_last('=')
    Rule { pattern, to: try Precision.from_name(try type_name) }
  }
}

pub data Choice { rules: List<Rule>, fallback: Precision? }

// The first rule that matches wins. With no rule and no fallback, the tensor keeps its type.
pub fn Choice.type_for(self, tensor: Tensor) -> Precision {
  if @first_match(tensor.name) is some(i) { return @rules[i].to }
  @fallback else tensor.precision
}

// Returns the rules that decide none of these tensors, and so are probably mistyped or misplaced.
pub fn Choice.unused_rules(self, names: [Text]) -> List<Rule> {
  used = Set.of(names.filter_map(name => @first_match(name)))
  var unused = List<Rule>()
  for i, rule in @rules {
    if not used.has(i) { unused.push(rule) }
  }

  unused
}

fn Choice.first_match(self, name: Str) -> Int? {
  @rules.find_where(rule => glob.matches_wildcard(rule.pattern, name))
}
