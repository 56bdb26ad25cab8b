// How each stack came out, and which one gives the exit code.
import ./chain { ByteCount }
import ./choice { Choice }
import ./program { StatedBytes }
import ./setup { Stack }

// A stack that has a bound, and wasn't given a size to compare it with, has no outcome.
pub data Outcome { stack: Stack, given: StatedBytes?, verdict: Verdict }

pub type Verdict = spare(ByteCount) | unknown | short_by(ByteCount)

// `bound` is none if it's unknown.
pub fn judge(stack: Stack, bound: ByteCount?, given: StatedBytes?) -> Outcome? {
  needed = bound else return Outcome { stack, given, verdict: :unknown }
  size = try given
  verdict: Verdict = if needed > size { :short_by(needed - size) } else { :spare(size - needed) }
  Outcome { stack, given, verdict }
}

pub fn Outcome.exit_code(self) -> u8 {
  match @verdict {
    :spare(_) => 0
    :unknown => 1
    :short_by(_) => 4
  }
}

// The stack that gives the exit code, or none if that's 0. Of those with the highest code, it's the
// first that's shown, or else the first.
pub fn deciding(outcomes: [Outcome], shown: Choice) -> Outcome? {
  claim (result is none) == every it in outcomes { it.exit_code() == 0 }
  claim if result is some(chosen) {
    outcomes.has(chosen) and every it in outcomes { it.exit_code() <= chosen.exit_code() }
  }

  worst = try outcomes.max_by(it => (it.exit_code(), shown.has(it.stack)))
  if worst.exit_code() == 0 { none } else { worst }
}
