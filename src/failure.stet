// Chooses the stack that gives the exit code, so that there's always one to name.
import ./chain { ByteCount }
import ./choice { Choice }
import ./setup { Stack }

// A stack that keeps the command from exiting with 0.
pub data Failure { stack: Stack, reason: Reason }

pub type Reason = unknown | short_by(ByteCount)

pub fn Failure.exit_code(self) -> u8 {
  match @reason {
    :unknown => 1
    :short_by(_) => 4
  }
}

// Of those with the highest exit code, it's the first that's shown, or else the first.
pub fn deciding(failures: [Failure], shown: Choice) -> Failure? {
  claim (result is none) == failures.is_empty()
  claim if result is some(chosen) {
    failures.has(chosen) and every it in failures { it.exit_code() <= chosen.exit_code() }
  }

  failures.max_by(it => (it.exit_code(), shown.has(it.stack)))
}
