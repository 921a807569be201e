// Splits a player's text into the lines that their editor showed.

// A line ends with LF, CR LF or a lone CR. A byte order mark at the start is dropped.
pub fn lines_of(text: Str) -> List<Str> { text.lines().flat_map(line => line.split('\r').list()) }
