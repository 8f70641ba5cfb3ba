// Each example in README.md after the first is a quote from a file that the other tests build, so
// what they show of that file holds for the example too. test/first_example.sh runs the first.

import io

const sources: List<Path> = ["demo/saving.stet", "tests/programs/readme_examples.stet"]

// Indentation is ignored, and so is the name that an office gives the package.
fn normalized(code: Str) -> Text {
  code.replace("elections/rotation", "rotation").lines().map(line => line.trim()).join("\n")
}

fn main() {
  built = sources.map(source => normalized(io.read_text(source)))
  readme = io.read_text("README.md")
  sections = readme.split_text("```stet\n").list()
  if sections.size <= 2 { panic("README.md has no examples after the first") }

  for section in sections[2..] {
    example = section.cut_text("```").0.trim()
    if not built.any(source => source.contains(normalized(example))) {
      panic("this example in README.md isn't in a file that's built:\n{example}")
    }
  }
}
