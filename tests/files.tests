// A player's program or drawing means the same, whichever editor saved it.
import earshot { Arena, Place }

table LineEnd | symbols: Str {
  unix        | "\n"
  windows     | "\r\n"
  old_mac     | "\r"
}

data Editor { has_byte_order_mark: Bool, line_end: LineEnd, ends_last_line: Bool }

fn Editor.save(self, lines: [Str]) -> Text {
  mark = if @has_byte_order_mark { "\u{feff}" } else { "" }
  last_end = if @ends_last_line { @line_end.symbols } else { "" }
  "{mark}{lines.join(@line_end.symbols)}{last_end}"
}

// Some are wrong, so that a refusal has to name the same line too.
const program_lines = ["", "# Go.", "set chirp 80", "  wait 3  # Rest.", "top:", "jump top", "fly"]
const drawing_lines = ["", "...", ".#~", "  5..  ", "~~#", "..", ".x."]

fn assembled(source: Str) -> Text {
  bytes = earshot.assemble(source) catch error { return "{error}" }
  "{bytes.map(byte => Int(byte))}"
}

fn drawn(drawing: Str) -> Text {
  arena = Arena.parse(drawing) catch error { return "{error}" }
  rows = List.filled_by(arena.height(), y => {
    List.filled_by(arena.width(), x => arena.tile(Place { x, y }))
  })

  "{rows}"
}

test "a program means the same however it was saved" (picks: List<u8>, editor: Editor) {
  lines = picks.map(pick => program_lines[pick % program_lines.size])
  expect assembled(editor.save(lines)) == assembled(lines.join("\n"))
}

test "so does a drawing" (picks: List<u8>, editor: Editor) {
  lines = picks.map(pick => drawing_lines[pick % drawing_lines.size])
  expect drawn(editor.save(lines)) == drawn(lines.join("\n"))
}
