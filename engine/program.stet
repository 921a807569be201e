// The format of a player's program. An instruction is four bytes: an opcode and three operands.

must not panic

pub const instruction_size = 4

// An address is one byte, and one address is needed for the program's end.
pub const address_count = 256
pub const max_instructions = address_count - 1

// What an instruction does with one of its operands.
pub type Role = unused | input | output | address

// An opcode's byte is its position here, so new ones have to go at the end.
pub table Opcode | roles: [Role; 3] {
  wait           | [:input, :unused, :unused]
  set            | [:output, :input, :unused]
  add            | [:output, :input, :input]
  sub            | [:output, :input, :input]
  mul            | [:output, :input, :input]
  div            | [:output, :input, :input]
  min            | [:output, :input, :input]
  max            | [:output, :input, :input]
  random         | [:output, :input, :unused]
  jump           | [:address, :unused, :unused]
  if_equal       | [:input, :input, :address]
  if_not_equal   | [:input, :input, :address]
  if_less        | [:input, :input, :address]
  if_at_least    | [:input, :input, :address]
  snooze         | [:input, :input, :unused]
}

// Those from left_ear on are sensors, which a program can only read.
pub type Register =
  | a
  | b
  | c
  | d
  | e
  | f
  | g
  | h
  | i
  | j
  | k
  | l
  | m
  | n
  | o
  | p
  | left_wheel
  | right_wheel
  | chirp
  | left_ear
  | right_ear
  | left_threshold
  | right_threshold
  | bumped
  | on_rug
  | is_it
  | frozen
  | clock

// Every byte is an operand. The registers take 0x80 to 0x9b, and the rest are signed numbers.
pub type Literal = Int where -100 <= it <= 127

pub fn Register.byte(self) -> u8 { u8(0x80 + Int(self)) }

pub fn is_register(operand: u8) -> Bool { Register.a.byte() <= operand <= Register.clock.byte() }

pub fn is_writable(operand: u8) -> Bool { Register.a.byte() <= operand <= Register.chirp.byte() }

// An output is always the first operand.
pub data Instruction { opcode: Opcode, operands: [u8; 3] }
  where opcode.roles[0] is not :output or is_writable(operands[0])

pub type Fault = cut_short | too_long | unknown_opcode | not_writable | jump_past_end

// The offset is that of the first byte of the instruction at fault.
pub data ProgramError { offset: Size, fault: Fault }

ProgramError is Shown {
  fn text(self) -> Text {
    problem = match @fault {
      :cut_short => "has fewer than {instruction_size} bytes"
      :too_long => "is past the limit of {max_instructions} instructions"
      :unknown_opcode => "has an unknown opcode"
      :not_writable => "writes to a sensor or a number"
      :jump_past_end => "jumps past the end of the program"
    }

    "the instruction at byte {@offset} {problem}"
  }
}

// The instructions never write to a sensor or a number, or jump past the end.
pub fn decode(bytes: [u8]) -> List<Instruction> fails ProgramError {
  claim if succeeds { result.size <= max_instructions }

  if bytes.size > max_instructions * instruction_size {
    fail ProgramError { offset: max_instructions * instruction_size, fault: :too_long }
  }

  count = bytes.size / instruction_size
  if bytes.size % instruction_size != 0 {
    fail ProgramError { offset: count * instruction_size, fault: :cut_short }
  }

  var instructions = List<Instruction>()
  for address in 0..count {
    offset = address * instruction_size
    opcode = Opcode.all.get(bytes[offset]) else fail ProgramError { offset, fault: :unknown_opcode }
    operands = [bytes[offset + 1], bytes[offset + 2], bytes[offset + 3]]
    for at, role in opcode.roles {
      if fault_in(operands[at], role, count) is some(fault) { fail ProgramError { offset, fault } }
    }

    instructions.push(Instruction { opcode, operands })
  }

  instructions
}

fn fault_in(operand: u8, role: Role, instruction_count: Size) -> Fault? {
  match role {
    :unused | :input => none
    :output => if is_writable(operand) { none } else { :not_writable }
    :address => if operand <= instruction_count { none } else { :jump_past_end }
  }
}
