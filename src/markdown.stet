// Puts a project's own text into Markdown, so that it can't be taken for markup.
import printf

pub fn code(text: Str) -> Text {
  ticks = "`".repeat(longest_backtick_run(text) + 1)
  padding = if ticks.size > 1 { " " } else { "" }
  "{ticks}{padding}{printf.replace_control_chars(text)}{padding}{ticks}"
}

pub fn python_block(lines: [Text]) -> Text {
  body = lines.map(line => printable(line)).join("\n")
  fence = "`".repeat(max(longest_backtick_run(body) + 1, 3))
  "{fence}python\n{body}\n{fence}"
}

// Tabs are kept, since they may be indentation.
fn printable(line: Str) -> Text {
  line.split('\t').map(part => printf.replace_control_chars(part)).join("\t")
}

fn longest_backtick_run(text: Str) -> Int {
  var longest = 0, run = 0
  for byte in text.bytes {
    run = if byte == '`' { run + 1 } else { 0 }
    longest = max(longest, run)
  }

  longest
}

test code {
  "__init__.py" => "`__init__.py`"
  "`a``b"       => "``` `a``b ```"
  "a\n# b"      => "`a\u{fffd}# b`"
}

expect python_block(["if a:", "\tb"]) == "```python\nif a:\n\tb\n```"
expect python_block(["```", "\u{1b}[2J"]) == "````python\n```\n\u{fffd}[2J\n````"
