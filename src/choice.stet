// Which stacks the report shows.
import ./checked { CheckedBounds }
import ./program
import ./setup { Setup, Stack }

pub type Choice = everything | only(Set<Stack>)

pub data NotAStack { word: Text }

// Each word names a stack, as in a `size` line. With no words, nothing is left out.
pub fn Choice.new(setup: Setup, words: [Text]) -> Choice {
  if words.is_empty() { return :everything }

  :only(Set.of(words.map(word => setup.find_stack(word) else fail NotAStack { word })))
}

pub fn Choice.has(self, stack: Stack) -> Bool {
  match self {
    :everything => true
    :only(stacks) => stacks.has(stack)
  }
}

// The functions that a chosen task, or any handler, can reach.
pub fn Choice.reached_functions(self, setup: Setup, checked: CheckedBounds) -> List<u32> {
  functions = checked.bounds.functions
  :only(stacks) = self else return List.filled_by(functions.size, id => u32(id))

  tasks = setup.tasks.filter(task => stacks.has(:of_task(task)))
  entries = tasks + setup.interrupts.map(it => it.handler)

  // allow(slow-guard): it's checked once, for the whole report.
  program.call_graph(functions).reachable(entries.map(entry => checked.id_of(entry)))
}
