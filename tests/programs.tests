// Helpers for tests that run a program as a user of the package would.
import tether { Outcome, assemble }

pub fn summary(outcome: Outcome) -> Text {
  match outcome {
    :halted(:number(number)) => "{number}"
    :halted(:pointer(pointer)) => "pointer to {pointer.bounds}"
    :faulted(fault) => "{fault}"
    :out_of_steps => "out of steps"
  }
}

// The program starts at 0x8, and r1 points to the 256 KiB at 0x1000.
pub fn run_lines(lines: [Str]) -> Text {
  summary(tether.run(assemble(lines.join("\n")), 1 << 18, 1000))
}
