// Errors in templates and site files, with the trail of lines that led to each.

// A template or a site file. `path` is how messages name it.
pub type Source { pub readonly path: Text, pub readonly text: Text }
  // A crash can leave NULs in a file, so one that has any is never parsed.
  claim not @text.has('\0')

// `trace` starts where the error happened, and works outward. It's empty if that's on no line.
pub data Problem { message: Text, trace: List<Step> = [] }

// `variables` has the values that matter on this line, each written as `name = value`.
pub data Step { relation: Relation, path: Text, line: Int, code: Text, variables: List<Text> }

pub table Relation | words: Str {
  at               | "at"
  included_from    | "included from"
  in_loop          | "in the loop at"
  defined_at       | "defined at"
  because_of       | "because of"
}

const max_quoted_bytes = 160

// Drops the byte-order mark that some editors add.
pub fn Source.new(path: Str, text: Str) -> Source {
  proved require not text.has('\0')

  Source { path, text: text.trim_prefix("\u{feff}") }
}

// An editor may show what follows a lone CR as a new line, which a comment would then swallow.
pub fn Source.check_line_ends(self) {
  for index, line in @text.lines() {
    if line.trim_end().has('\r') {
      fail @problem(index + 1, "a line has to end in LF or CR LF, and not in CR alone")
    }
  }
}

// `line` is counted from 1.
pub fn Source.step(self, relation: Relation, line: Int, take variables: List<Text> = []) -> Step {
  whole = (@text.split('\n').get(line - 1) else panic("the line is in this source")).trim()
  code: Text = if whole.size > max_quoted_bytes {
    "{whole.first_bytes(max_quoted_bytes)}..."
  } else {
    whole
  }

  Step { relation, path: @path, line, code, variables }
}

pub fn Source.problem(self, line: Int, message: Str, take variables: List<Text> = []) -> Problem {
  Problem { message, trace: [@step(:at, line, variables)] }
}

pub fn Problem.with_step(take self, take step: Step) -> Problem {
  @trace.push(step)
  self
}

pub fn Problem.report(self) -> Text {
  // No step is left out or abbreviated, however many there are.
  claim result.bytes == @message.bytes + @trace.flat_map(step => lines_of(step))

  var report = @message
  for step in @trace {
    report.add("\n  {step.relation.words} {step.path}:{step.line}: {step.code}")
    for variable in step.variables { report.add("\n      {variable}") }
  }

  report
}

spec fn lines_of(step: Step) -> [u8] {
  "\n  {step.relation.words} {step.path}:{step.line}: {step.code}".bytes
    + step.variables.flat_map(variable => "\n      {variable}".bytes)
}
