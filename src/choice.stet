// Which stacks the report shows.
import ./setup { Setup, Stack }

pub type Choice = everything | only(Set<Stack>)

pub data NotAStack { word: Text }

// Each word names a stack, as in a `size` line. With no words, nothing is left out.
pub fn Choice.new(setup: Setup, words: [Text]) -> Choice {
  if words.is_empty() { return :everything }

  tasks = Set.of(setup.tasks)
  :only(Set.of(words.map(word => setup.find_stack(word, tasks) else fail NotAStack { word })))
}

pub fn Choice.has(self, stack: Stack) -> Bool {
  match self {
    :everything => true
    :only(stacks) => stacks.has(stack)
  }
}
