test "the bytes that README.md gives for opcodes and registers don't move" {
  expect Int(Opcode.wait) == 0 and Int(Opcode.jump) == 9 and Int(Opcode.if_at_least) == 13
  expect [Register.a, :left_wheel, :left_ear, :clock].map(r => r.byte()) == [0x80, 0x90, 0x93, 0x9b]
}

test "a program is loaded four bytes at a time" {
  expect Program.load([1, 0x90, 7, 0, 9, 2, 0, 0]).code.instructions == [
    Instruction { opcode: :set, operands: [0x90, 7, 0] },
    Instruction { opcode: :jump, operands: [2, 0, 0] },
  ]

  expect Program.load([]).code.instructions.is_empty()
  expect Program.load([0; 1020]).code.instructions.size == 255
}

test "a bad program is refused, with the place of its fault" {
  expect Program.load([0, 0, 0, 0, 0]) fails ProgramError { offset: 4, fault: :cut_short }
  expect Program.load([0; 1024]) fails ProgramError { offset: 1020, fault: :too_long }
  expect Program.load([14, 0, 0, 0]) fails ProgramError { offset: 0, fault: :unknown_opcode }
  expect Program.load([9, 2, 0, 0]) fails ProgramError { offset: 0, fault: :jump_past_end }
  expect Program.load([12, 0, 0, 2]) fails ProgramError { offset: 0, fault: :jump_past_end }
}

test "a program can't write to a sensor or a number" {
  target = each(0..256)
  if 0x80 <= target <= 0x92 {
    expect Program.load([1, u8(target), 0, 0]) succeeds
  } else {
    expect Program.load([1, u8(target), 0, 0]) fails ProgramError { fault: :not_writable, .. }
  }
}
