// How a category's name is quoted and escaped, in a failure and in a printed tally.

// A name as a failure shows it. A LogLine always quotes and escapes the text that begins it, but
// would leave a plain word bare in the middle of a sentence.
internal fn quoted(name: Str) -> LogLine { "{name}" }

// A name as a tally prints it. It's only left bare if it can't be mistaken for anything else.
internal fn printed_name(name: Str) -> Text {
  if not name.is_empty() and not name.chars.any(c => c == ',' or is_escaped(c)) { return name }

  // `quoted` would cut a long name off, so it's given one character at a time.
  var printed: Text = "\""
  for c in name.chars {
    if is_escaped(c) { printed.add(quoted("{c}").trim_chars("\"")) } else { printed.push_char(c) }
  }

  printed + "\""
}

// Whether a failure escapes this character in a name.
fn is_escaped(c: Char) -> Bool { c is '"' | '\\' or c.is_unsafe_to_print() }
