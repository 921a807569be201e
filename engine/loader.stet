// A program that has been checked and planned, and is ready for any number of robots.
import ./plan { Plan }
import ./planner
import ./program { Instruction, ProgramError }

// Only `load` makes one. Its copies share their code.
pub type Program { internal readonly code: Frozen<Code> }
  claim @code.plan.is_valid()

Program is Equal

// The instructions are kept so that two programs are equal just when their bytes are.
pub data Code { instructions: List<Instruction>, plan: Plan }

// Planning takes tens of microseconds or more, so load a program once and copy it.
pub fn Program.load(bytes: [u8]) -> Program fails ProgramError {
  // No bytes can crash it or hang it.
  claim never panics
  claim terminates

  instructions = program.decode(bytes)
  plan = planner.plan_for(instructions)
  Program { code: Frozen.of(Code { instructions, plan }) }
}
