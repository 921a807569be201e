import ./loader { Program }

test "text becomes bytes, with jumps both ways" {
  bytes = assemble("""
    # Back up until something is heard.
    top: set left_wheel -7
      if_less 0 left_ear end  # The label is further on.

      jump top
    end:
    """)
  expect bytes == [1, 0x90, 0xf9, 0, 12, 0, 0x93, 3, 9, 0, 0, 0]
  expect Program.load(bytes) succeeds
}

test "a comment ends at a carriage return" {
  expect assemble("# Drive on.\rset left_wheel 7\r") == [1, 0x90, 7, 0]
}

fn complaint(source: Str) -> Text {
  _ = assemble(source) catch error { return "{error}" }
  "none"
}

test complaint {
  "\nfly 3"               => "line 2: fly isn't an instruction"
  "add a 1"               => "line 1: this instruction takes 3 operands"
  "wait 1 2"              => "line 1: this instruction takes 1 operand"
  "wait -101"             => "line 1: -101 isn't a register, or a number from -100 to 127"
  "wait 128"              => "line 1: 128 isn't a register, or a number from -100 to 127"
  "set is_it 0"           => "line 1: is_it isn't a register that a program can write to"
  "set 3 0"               => "line 1: 3 isn't a register that a program can write to"
  "jump out"              => "line 1: there's no label out"
  "top:\ntop:"            => "line 2: there's already a label top"
  "set a -100\nset a 127" => "none"
}

test "the longest program can jump to its end" {
  longest = "jump end\n".repeat(255) + "end:"
  expect Program.load(assemble(longest)).code.instructions[0].operands[0] == 255
  expect complaint(longest + " wait 1") == "line 256: a program can have at most 255 instructions"
}
