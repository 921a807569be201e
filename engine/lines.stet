// Splits a player's text into the lines that their editor showed.

const line_ends = ascii_set("\r\n")

// The lines come one at a time, so that any number of them takes no memory.
pub type Lines { rest: Str }

// A line ends with LF, CR LF or a lone CR. A byte order mark at the start is dropped.
pub fn lines_of(text: Str) -> Lines { Lines { rest: text.trim_prefix("\u{feff}") } }

pub Lines is Iterator {
  fn next(edit self) -> Str? {
    if @rest.is_empty() { return none }
    end = @rest.bytes.find_in(line_ends) else @rest.size
    (line, after) = (@rest[..end], @rest[end..])
    @rest = after.trim_prefix("\r").trim_prefix("\n")
    line
  }
}
