// Turns a program's text into its bytes. A line has an instruction such as `add a a 1`, a label
// such as `top:`, or both. A comment begins with #.
import ./lines { lines_of }
import ./program { Literal, Opcode, Register, Role, max_instructions }

pub type Mistake =
  | unknown_instruction(Text)
  | needs_operands(Int)
  | unknown_value(Text)
  | not_writable(Text)
  | unknown_label(Text)
  | repeated_label(Text)
  | too_long

// Lines are counted from 1.
pub data AssemblyError { line: Int, mistake: Mistake }

AssemblyError is Shown {
  fn text(self) -> Text {
    problem = match @mistake {
      :unknown_instruction(word) => "{word} isn't an instruction"
      :needs_operands(count) => "this instruction takes {count.with_noun("operand", "operands")}"
      :unknown_value(word) => "{word} isn't a register, or a number from -100 to 127"
      :not_writable(word) => "{word} isn't a register that a program can write to"
      :unknown_label(word) => "there's no label {word}"
      :repeated_label(word) => "there's already a label {word}"
      :too_long => "a program can have at most {max_instructions} instructions"
    }

    "line {@line}: {problem}"
  }
}

data Statement { line: Int, name: Str, operands: List<Str> }

// Returns bytes that `Program.load` accepts.
pub fn assemble(source: Str) -> List<u8> fails AssemblyError {
  // Labels are collected first, so that a jump can go forward.
  var statements = List<Statement>(), labels = Map<Text, u8>()
  for index, text in lines_of(source) {
    line = index + 1
    (code, _) = text.cut('#')
    var words = code.words().list()
    if words.first() is some(word) and word.strip_suffix(":") is some(label) {
      if labels.has(label) { fail AssemblyError { line, mistake: :repeated_label(label) } }
      labels[label] = u8(statements.size)
      words.remove(0)
    }

    name = words.first() else continue
    if statements.size == max_instructions { fail AssemblyError { line, mistake: :too_long } }
    statements.push(Statement { line, name, operands: copy words[1..] })
  }

  var bytes = List<u8>()
  for statement in statements {
    encoded = encode(statement, labels) catch mistake {
      fail AssemblyError { line: statement.line, mistake }
    }

    bytes.extend(encoded)
  }

  bytes
}

fn encode(statement: Statement, labels: Map<Text, u8>) -> [u8; 4] {
  opcode = Opcode.from_name(statement.name) else fail Mistake.unknown_instruction(statement.name)
  needed = opcode.roles.count(role => role is not :unused)
  if statement.operands.size != needed { fail Mistake.needs_operands(needed) }

  var bytes = [u8(Int(opcode)), 0, 0, 0]
  for at, word in statement.operands { bytes[at + 1] = operand(word, opcode.roles[at], labels) }
  bytes
}

fn operand(word: Str, role: Role, labels: Map<Text, u8>) -> u8 {
  match role {
    :input => value_byte(word) else fail Mistake.unknown_value(word)
    :output => {
      if value_byte(word) is some(byte) and program.is_writable(byte) { return byte }
      fail Mistake.not_writable(word)
    }
    :address => labels.get(word) else fail Mistake.unknown_label(word)
    :unused => panic("unused operands come last, and aren't written")
  }
}

fn value_byte(word: Str) -> u8? {
  if Register.from_name(word) is some(register) { return register.byte() }
  u8.wrap(try Literal.of(try word.to_int()))
}
