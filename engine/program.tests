test "the bytes that README.md gives for opcodes and registers don't move" {
  expect Int(Opcode.wait) == 0 and Int(Opcode.jump) == 9 and Int(Opcode.if_at_least) == 13
  expect Int(Opcode.snooze) == 14
  expect [Register.a, :left_wheel, :left_ear, :clock].map(r => r.byte()) == [0x80, 0x90, 0x93, 0x9b]
}

test "a program is loaded four bytes at a time" {
  expect decode([1, 0x90, 7, 0, 9, 2, 0, 0]) == [
    Instruction { opcode: :set, operands: [0x90, 7, 0] },
    Instruction { opcode: :jump, operands: [2, 0, 0] },
  ]

  expect decode([]).is_empty()
  expect decode([0; 1020]).size == 255
}

test "a bad program is refused, with the place of its fault" {
  expect decode([0, 0, 0, 0, 0]) fails ProgramError { offset: 4, fault: :cut_short }
  expect decode([0; 1024]) fails ProgramError { offset: 1020, fault: :too_long }
  expect decode([15, 0, 0, 0]) fails ProgramError { offset: 0, fault: :unknown_opcode }
  expect decode([9, 2, 0, 0]) fails ProgramError { offset: 0, fault: :jump_past_end }
  expect decode([12, 0, 0, 2]) fails ProgramError { offset: 0, fault: :jump_past_end }
}

test "a program can't write to a sensor or a number" {
  target = each(0..256)
  if 0x80 <= target <= 0x92 {
    expect decode([1, u8(target), 0, 0]) succeeds
  } else {
    expect decode([1, u8(target), 0, 0]) fails ProgramError { fault: :not_writable, .. }
  }
}
