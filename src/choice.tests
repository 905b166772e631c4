fn choice_of(rules: [Str], fallback: Targets?) -> Choice {
  Choice { rules: rules.map(text => Rule.read(text) else panic("the rule is valid")), fallback }
}

fn named(name: Str) -> Tensor {
  Tensor { name, precision: :f32, shape: [], offset: 0, byte_length: 4 }
}

test "a rule is split at its last equals sign" {
  expect Rule.read("a=b*=bf16") == Rule { pattern: "a=b*", to: Targets { list: [:named(:bf16)] } }
  expect Rule.read(each("", "f16", "a=", "a=f8")) is none
}

test "the first rule that matches wins, and then the fallback" {
  choice = choice_of(["*.norm=f32", "layer?.*=bf16"], Targets.read("f16"))
  expect choice.types_for(named("layer1.norm")) == [:f32]
  expect choice.types_for(named("layer1.attention/key")) == [:bf16]
  expect choice.types_for(named("layer10.weight")) == [:f16]
}

test "a pattern has to match the whole name, and other tensors keep their type" {
  choice = choice_of(["norm=f16", "w[0]=f16", `a\*=f16`], none)
  expect choice.types_for(named(each("norm", "w[0]", "a*"))) == [:f16]
  expect choice.types_for(named(each("norm1", "a.norm", "Norm", "w0", "ab"))) == [:f32]
}

test "a question mark is one character, however many bytes it has" {
  choice = choice_of(["w?=f16"], none)
  expect choice.types_for(named(each("w1", "wé", "w重"))) == [:f16]
  expect choice.types_for(named(each("w", "w12"))) == [:f32]
}

test "a rule is unused if it matches nothing, or an earlier one always wins" {
  choice = choice_of(["a*=f16", "ab=f32", "typo=f32", "*=bf16"], none)
  expect choice.unused_rules(["ab", "c"]).map(rule => "{rule}") == ["ab=f32", "typo=f32"]
}

test "a list keeps its order, and only the first rule's is used" {
  choice = choice_of(["a,b=bf16,f16", "a*=keep,f32"], Targets.read("f16,bf16,keep"))
  expect choice.types_for(named("a,b")) == [:bf16, :f16]
  expect choice.types_for(named("a")) == [:f32, :f32]
  expect choice.types_for(named("b")) == [:f16, :bf16, :f32]
  expect choice.unused_rules(["a,b"]).map(rule => "{rule}") == ["a*=keep,f32"]
}

test "a list has no empty, repeated or unknown word" {
  text = each("", ",", "f16,", ",f16", "f16,,f32", "f16,f32,f16", "keep,keep", "f16,f8", "f16, f32")
  expect Targets.read(text) is none and Rule.read("a={text}") is none
}
