// Links the first of the files. Its includes name the others.
pub fn link_files(files: [(Text, Text)]) -> Linked {
  texts = Map.of_pairs(files)
  link(files[0].0, Source(files[0].0, files[0].1), name => {
    Source(name, texts.get(name) else fail Problem { message: "no {name}" })
  }) catch SiteInclude(include) {
    fail include.problem
  }
}

// Returns the report of what's wrong with the files, if anything is.
fn refusal(files: [(Text, Text)]) -> Text? {
  _ = link_files(files) catch Problem(problem) { return problem.report() }
  none
}

test "a circle is refused, with every include that led to it" {
  files: List<(Text, Text)> = [
    ("main", `% include "a"`),
    ("a", "x\n% include \"b\""),
    ("b", "% if false\n\n% include \"a\"\n% end"),
  ]

  expect refusal(files) == `
    this include leads back to itself: a -> b -> a
      at b:3: % include "a"
      included from a:2: % include "b"
      included from main:1: % include "a"
    `
}

type File = Int where 0 <= it < 5

test "exactly the includes that lead back to themselves are refused" (edges: List<(File, File)>) {
  var files = List.filled_by<(Text, Text)>(5, file => ("{file}", ""))
  var leads_to = [[false; 5]; 5]
  for (from, to) in edges {
    files[from].1.add("% include \"{to}\"\n")
    leads_to[from][to] = true
  }

  for via in 0..5 {
    for from in 0..5 {
      for to in 0..5 {
        if leads_to[from][via] and leads_to[via][to] { leads_to[from][to] = true }
      }
    }
  }

  if [0, 1, 2, 3, 4].any(file => (file == 0 or leads_to[0][file]) and leads_to[file][file]) {
    expect refusal(files) is some(report)
      and report.starts_with("this include leads back to itself")
  } else {
    expect refusal(files) is none
  }
}

test "a template that's reached in many ways is linked once" {
  var files = List.filled_by<(Text, Text)>(60, n => ("{n}", "% include \"{n + 1}\"\n".repeat(2)))
  files.push(("60", ""))
  expect refusal(files) is none
}

test "a missing or malformed template is traced" {
  expect refusal([("main", `% include "a"`)]) == "no a\n  at main:1: % include \"a\""
  expect refusal([("main", `% include "a"`), ("a", "% let")])
    == "expected a name here\n  at a:1: % let\n  included from main:1: % include \"a\""
}

test "an include gives exactly the params that are declared" {
  part: (Text, Text) = ("a", "% param net: prefix\n% site lan: prefix")
  expect refusal([("main", `% include "a" with net = x`), part]) is none
  expect refusal([("main", `% include "a"`), part]) == `
    a needs a value for `net`
      at main:1: % include "a"
      defined at a:1: % param net: prefix
    `

  (line, message) = each(
    (`% include "a" with net = x, lan = x`, "a has no param `lan`"),
    (`% include "a" with net = x, net = x`, "`net` is given twice"),
    ("% include name", "expected text in quotes, but found `name`"),
    ("% param net: prefix", "nothing includes this template, so it can't have a `param`"),
  )

  expect refusal([("main", line), part]) == "{message}\n  at main:1: {line}"
}
