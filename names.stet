// Finds a name that a list has twice, whether of candidates or of handlers.

part of rotation

fn first_repeat(names: [Text]) -> Text? {
  claim (result is none) == has_no_repeats(names)
  claim if result is some(name) { is_repeated(name, names) }

  var seen = Set<Text>()
  for index, name in names {
    invariant every other: Text { seen.has(other) == names[..index].has(other) }

    if seen.has(name) { return name }
    seen.add(name)
  }

  none
}

// The claims are written in terms of these definitions.

pub spec fn is_valid_order(names: [Text]) -> Bool { names.size > 0 and has_no_repeats(names) }

pub spec fn has_no_repeats(names: [Text]) -> Bool {
  every i in 0..names.size {
    every j in 0..i { names[i] != names[j] }
  }
}

pub spec fn is_repeated(name: Str, names: [Text]) -> Bool {
  any i in 0..names.size { names[i] == name and names[..i].has(name) }
}
