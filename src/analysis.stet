// Puts the steps together, to give an answer for each stack.
import ./chain { ByteCount, Chain }
import ./checked { CheckedBounds, bound_at }
import ./isa { Image, Priority }
import ./machine { Place }
import ./pileup { Pileup, are_all_known, is_pileup, is_total }
import ./program { Function, FunctionId }
import ./setup { Interrupt, Setup, Stack }

// An unknown answer has a series of calls, from the task or a handler, to a function with a
// problem.
pub type Answer = bounded(Chain) | unknown(List<FunctionId>)

pub fn Answer.bound(self) -> ByteCount? {
  if self is :bounded(frames) { frames.bytes } else { none }
}

pub type Analysis {
  pub readonly checked: CheckedBounds,
  pub readonly sources: ProofOnly<List<Interrupt>>,
  pub readonly starts: List<Priority>,  // of the interrupt stacks
  pileup: Pileup,
}
  claim is_pileup(@checked, @sources, @starts, @pileup)

pub fn analyze(image: Image, setup: Setup) -> Analysis {
  claim if succeeds {
    result.checked.image == image and identical(result.checked.hints, setup.hints)
  }

  claim if succeeds { result.sources == setup.interrupts }
  claim if succeeds { result.starts == setup.interrupt_stacks.keys() }

  entries = setup.tasks + setup.interrupts.map(it => it.handler)
  checked = CheckedBounds(image, entries, setup.hints)
  starts = setup.interrupt_stacks.keys()
  worst = pileup.pile_up(checked, setup.interrupts, starts)
  Analysis { checked, sources: proof_only(setup.interrupts), starts, pileup: worst }
}

pub fn Analysis.functions(self) -> [Function] { @checked.bounds.functions }

// The bytes that a stack needs, or none if that's unknown. It lists no frames, which may be
// millions.
pub fn Analysis.bound(self, stack: Stack) -> ByteCount? {
  // With this many bytes the stack never overflows, and neither its task nor a handler can go
  // wrong.
  claim if result is some(bytes) {
    machine.is_enough(@checked.image, @checked.hints, @sources, @starts, stack, bytes)
  }

  // It's unknown exactly when its own task or any of the handlers is.
  claim (result is not none)
    == (are_all_known(@checked, @sources)
      and if stack is :of_task(task) { bound_at(@checked, task) is not none })

  // The number is its own task's bound and the most that handlers can put there, and nothing else.
  claim if result is some(bytes) { is_total(@checked, @sources, @starts, stack, bytes) }

  :bounded(handlers, on_tasks) = @pileup else return none
  total = match stack {
    :of_task(task) => (try @checked.bounds.of(@checked.id_of(task))) + on_tasks.bytes
    :from_priority(from) => {
      proof pileup.chosen_are_heaviest(
        @checked,
        @sources,
        Place { starts: @starts, from },
        handlers,
      )
      pileup.share_bytes(handlers, @starts, from)
    }
  }

  proof pileup.sum_is_enough(@checked, @sources, @starts, stack, total)
  total
}

// What's responsible for a stack's bound, or for its having none. Nothing is analyzed again, so
// this takes time in proportion to what's printed.
pub fn Analysis.answer(self, stack: Stack) -> Answer {
  claim result.bound() == @bound(stack)

  if @bound(stack) is none { :unknown(@path_to_problem(stack)) } else { :bounded(@frames(stack)) }
}

fn Analysis.frames(self, stack: Stack) -> Chain {
  proved require if stack is :of_task(task) { bound_at(@checked, task) is not none }

  :bounded(handlers, on_tasks) = @pileup else panic("a stack has no bound unless its handlers do")
  match stack {
    :of_task(task) => {
      var frames = Chain()
      @checked.bounds.add_frames(@checked.id_of(task), edit frames)
      for frame in on_tasks.frames { frames.push(frame) }
      frames
    }
    :from_priority(from) => pileup.share_frames(@checked, handlers, @starts, from)
  }
}

// A task's own problem comes before a handler's.
fn Analysis.path_to_problem(self, stack: Stack) -> List<FunctionId> {
  if stack is :of_task(task) {
    id = @checked.id_of(task)
    if @checked.bounds.of(id) is none { return @checked.bounds.path_to_problem(id) }
  }

  :unknown(path) = @pileup else panic("a stack is only unknown if its task or a handler is")
  path
}
