// Which type each tensor gets.
import glob
import ./header { Tensor }
import ./precision { Precision }

// A type's name, or `keep` for the tensor's own type.
pub type Target = keep | named(Precision)

pub Target is Shown {
  fn text(self) -> Text {
    if self is :named(precision) { precision.name } else { "keep" }
  }
}

pub Target is FromText {
  misfit = "must be f32, f16, bf16 or keep"

  fn read(text: Str) -> Target? {
    if text == "keep" { :keep } else { :named(try Precision.from_name(text)) }
  }
}

fn Target.type_for(self, tensor: Tensor) -> Precision {
  if self is :named(precision) { precision } else { tensor.precision }
}

// `PATTERN=TYPE`. In the pattern, `*` matches any text, `?` matches one character, and a backslash
// makes the next character literal.
pub data Rule { pattern: Text, to: Target }

pub Rule is Shown {
  fn text(self) -> Text { "{@pattern}={@to}" }
}

pub Rule is FromText {
  misfit = "must be PATTERN=TYPE, where TYPE is f32, f16, bf16 or keep"

  fn read(text: Str) -> Rule? {
    (pattern, type_name) = text.cut_last('=')
    Rule { pattern, to: try Target.read(try type_name) }
  }
}

pub data Choice { rules: List<Rule>, fallback: Target? }

// The first rule that matches wins. With no rule and no fallback, the tensor keeps its type.
pub fn Choice.type_for(self, tensor: Tensor) -> Precision {
  if @first_match(tensor.name) is some(i) { return @rules[i].to.type_for(tensor) }
  @fallback?.type_for(tensor) else tensor.precision
}

// Returns the rules that decide none of these tensors, and so are probably mistyped or misplaced.
pub fn Choice.unused_rules(self, names: [Text]) -> List<Rule> {
  used = Set.of(names.filter_map(name => @first_match(name)))
  var unused = List<Rule>()
  for i, rule in @rules {
    if not used.has(i) { unused.push(rule) }
  }

  unused
}

fn Choice.first_match(self, name: Str) -> Int? {
  @rules.find_where(rule => glob.matches_wildcard(rule.pattern, name))
}
