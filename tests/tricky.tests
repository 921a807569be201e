// Makes up programs that trouble the planner, and readings to run them on.
import random { Rng }
import ../engine/machine { Readings }

// A few registers, so that instructions often use each other's results.
fn any_target(edit rng: Rng) -> u8 { [u8(0x80), 0x81, 0x82, 0x8f, 0x90, 0x91, 0x92][rng.below(7)] }

fn any_operand(edit rng: Rng) -> u8 {
  match rng.below(8) {
    0..=2 => any_target(edit rng)
    3 | 4 => u8(rng.between(0x93, 0x9b))
    5 | 6 => u8.wrap(rng.between(-2, 4))
    else => u8(rng.below(256))
  }
}

// Each program favors some opcodes, so that there are long stretches with no wait or no branch.
pub fn any_program(edit rng: Rng) -> List<u8> {
  most = [6, 30, 120, 255][rng.below(4)]
  count = rng.between(0, most)
  opcodes = List.filled_by(rng.between(2, 16), _ => rng.below(15))
  var bytes = List<u8>()
  for address in 0..count {
    opcode = opcodes[rng.below(opcodes.size)]
    var operands = [any_operand(edit rng), any_operand(edit rng), any_operand(edit rng)]
    label = if rng.below(4) == 0 {
      rng.between(0, count)
    } else {
      min(address + rng.between(1, 5), count)
    }

    match opcode {
      0 => if rng.below(4) > 0 { operands[0] = u8.wrap(rng.between(-1, 3)) }
      1..=8 => operands[0] = any_target(edit rng)
      9 => operands[0] = u8(label)
      14 => if rng.below(2) == 0 { operands[0] = u8.wrap(rng.between(-1, 12)) }
      else => operands[2] = u8(label)
    }

    bytes.push(u8(opcode))
    bytes.extend(operands)
  }

  bytes
}

// Changes a few readings or none, so that machines get to doze. Only one that's "it" can be frozen.
pub fn change_readings(edit rng: Rng, edit readings: Readings) {
  for _ in 0..[0, 1, 1, 8][rng.below(4)] {
    at = rng.below(8)
    most = [127, 127, 127, 127, 1, 1, 1, 255][at]
    readings[at] = i16(rng.below(2) * rng.between(1, most))
  }

  readings[7] *= readings[6]
}
