// Which types each tensor may get.
import glob
import ./header { Tensor }
import ./precision { Precision }

// The types to try for one tensor, in order.
pub type Candidates = List<Precision> where not it.is_empty()

// A type's name, or `keep` for the tensor's own type.
pub type Target = keep | named(Precision)

fn Target.word(self) -> Str {
  if self is :named(precision) { precision.name } else { "keep" }
}

fn read_target(word: Str) -> Target? {
  if word == "keep" { :keep } else { :named(try Precision.from_name(word)) }
}

fn Target.type_for(self, tensor: Tensor) -> Precision {
  if self is :named(precision) { precision } else { tensor.precision }
}

// A list such as `f16,bf16,keep`
pub data Targets { list: List<Target> } where not list.is_empty()

pub Targets is Shown {
  fn text(self) -> Text { @list.map(target => "{target.word()}").join(",") }
}

pub Targets is FromText {
  misfit = "must be f32, f16, bf16 or keep, or a list of different ones such as f16,keep"

  fn read(text: Str) -> Targets? {
    var list = List<Target>()
    for word in text.split(',') {
      target = try read_target(word)
      if list.has(target) { return none }
      list.push(target)
    }

    Targets { list }
  }
}

pub fn Targets.has_several(self) -> Bool { @list.size > 1 }

fn Targets.types_for(self, tensor: Tensor) -> Candidates {
  @list.map(target => target.type_for(tensor))
}

// `PATTERN=TYPE`. In the pattern, `*` matches any text, `?` matches one character, and a backslash
// makes the next character literal.
pub data Rule { pattern: Text, to: Targets }

pub Rule is Shown {
  fn text(self) -> Text { "{@pattern}={@to}" }
}

pub Rule is FromText {
  misfit = "must be PATTERN=TYPE, where TYPE is f32, f16, bf16 or keep, or a list of different ones"

  fn read(text: Str) -> Rule? {
    (pattern, type_names) = text.cut_last('=')
    Rule { pattern, to: try Targets.read(try type_names) }
  }
}

pub data Choice { rules: List<Rule>, fallback: Targets? }

// The first rule that matches wins. With no rule and no fallback, the tensor keeps its type.
pub fn Choice.types_for(self, tensor: Tensor) -> Candidates {
  if @first_match(tensor.name) is some(i) { return @rules[i].to.types_for(tensor) }
  if @fallback is some(targets) { targets.types_for(tensor) } else { [tensor.precision] }
}

// Returns the rules that decide none of these tensors, and so are probably mistyped or misplaced.
pub fn Choice.unused_rules(self, names: [Text]) -> List<Rule> {
  used = Set.of(names.filter_map(name => @first_match(name)))
  var unused = List<Rule>()
  for i, rule in @rules {
    if not used.has(i) { unused.push(rule) }
  }

  unused
}

fn Choice.first_match(self, name: Str) -> Int? {
  @rules.find_where(rule => glob.matches_wildcard(rule.pattern, name))
}
