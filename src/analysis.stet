// Puts the steps together, to give an answer for each stack.
import ./chain { ByteCount, Chain }
import ./checked { CheckedBounds, bound_at }
import ./isa { Address, Image, Priority }
import ./machine { Place }
import ./pileup {
  Pileup, are_all_known, chosen_are_heaviest, is_pileup, is_total, pile_up, share_of_pileup,
  sum_is_enough,
}
import ./program { Function, FunctionId }
import ./setup { Interrupt, Setup, Stack }

// An unknown answer has a series of calls, from the task or a handler, to a function with a
// problem.
pub type Answer = bounded(Chain) | unknown(List<FunctionId>)

pub fn Answer.bound(self) -> ByteCount? {
  if self is :bounded(frames) { frames.bytes } else { none }
}

pub type Analysis {
  pub readonly checked: CheckedBounds,
  pub readonly sources: ProofOnly<List<Interrupt>>,
  pub readonly starts: List<Priority>,  // of the interrupt stacks
  pileup: Pileup,
}
  claim is_pileup(@checked, @sources, @starts, @pileup)

pub fn analyze(image: Image, setup: Setup) -> Analysis {
  claim if succeeds {
    result.checked.image == image and identical(result.checked.hints, setup.hints)
  }

  claim if succeeds { result.sources == setup.interrupts }
  claim if succeeds { result.starts == setup.interrupt_stacks.keys() }

  entries = setup.tasks + setup.interrupts.map(it => it.handler)
  checked = CheckedBounds(image, entries, setup.hints)
  starts = setup.interrupt_stacks.keys()
  pileup = pile_up(checked, setup.interrupts, starts)
  Analysis { checked, sources: proof_only(setup.interrupts), starts, pileup }
}

pub fn Analysis.functions(self) -> [Function] { @checked.bounds.functions }

// Nothing is analyzed again for a stack, so this takes time in proportion to what's printed.
pub fn Analysis.answer(self, stack: Stack) -> Answer {
  // With this many bytes the stack never overflows, and neither its task nor a handler can go
  // wrong.
  claim if result is :bounded(chain) {
    machine.is_enough(@checked.image, @checked.hints, @sources, @starts, stack, chain.bytes)
  }

  // It's unknown exactly when its own task or any of the handlers is.
  claim (result is :bounded(_))
    == (are_all_known(@checked, @sources)
      and if stack is :of_task(task) { bound_at(@checked, task) is not none })

  // The number is its own task's bound and the most that handlers can put there, and nothing else.
  claim if result is :bounded(chain) { is_total(@checked, @sources, @starts, stack, chain.bytes) }

  answer = match stack {
    :of_task(task) => @task_answer(task)
    :from_priority(start) => @interrupt_stack_answer(start)
  }

  if answer is :bounded(frames) {
    proof sum_is_enough(@checked, @sources, @starts, stack, frames.bytes)
  }

  answer
}

// The number in a stack's answer. It doesn't list a task's frames, which may be millions.
pub fn Analysis.bound(self, stack: Stack) -> ByteCount? {
  claim if result is some(bytes) {
    machine.is_enough(@checked.image, @checked.hints, @sources, @starts, stack, bytes)
      and is_total(@checked, @sources, @starts, stack, bytes)
  }

  claim (result is not none)
    == (are_all_known(@checked, @sources)
      and if stack is :of_task(task) { bound_at(@checked, task) is not none })

  :of_task(entry) = stack else return @answer(stack).bound()
  :bounded(_, on_tasks) = @pileup else return none
  own = try @checked.bounds.of(@checked.id_of(entry))
  total = own + on_tasks.bytes
  proof sum_is_enough(@checked, @sources, @starts, stack, total)
  total
}

fn Analysis.task_answer(self, task: Address) -> Answer {
  claim (result is :bounded(_))
    == (bound_at(@checked, task) is not none and are_all_known(@checked, @sources))
  claim if result is :bounded(chain) {
    is_total(@checked, @sources, @starts, :of_task(task), chain.bytes)
  }

  bounds = @checked.bounds
  id = @checked.id_of(task)
  if bounds.of(id) is none { return :unknown(bounds.path_to_problem(id)) }
  handler_frames = match @pileup {
    :bounded(_, on_tasks) => on_tasks.frames[..]
    :unknown(path) => return :unknown(path)
  }

  var frames = Chain()
  bounds.add_frames(id, edit frames)
  for frame in handler_frames { frames.push(frame) }

  :bounded(frames)
}

fn Analysis.interrupt_stack_answer(self, start: Priority) -> Answer {
  match @pileup {
    :bounded(handlers, _) => {
      proof chosen_are_heaviest(
        @checked,
        @sources,
        Place { starts: @starts, from: start },
        handlers,
      )
      :bounded(share_of_pileup(@checked, handlers, @starts, start))
    }
    :unknown(path) => :unknown(path)
  }
}
