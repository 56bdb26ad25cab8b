// Puts the steps together, to give an answer for each task.
import ./chain { Chain, Frame }
import ./checked { CheckedBounds }
import ./interrupts { Handler }
import ./isa { Address, Image, interrupt_entry_size }
import ./program { Function, FunctionId }
import ./setup { Interrupt, Setup }

// An unknown answer has a series of calls, from the task or a handler, to a function with a
// problem.
pub type Answer = bounded(Chain) | unknown(List<FunctionId>)

// Every task has the same interrupts on top of it, so `pileup` is worked out once.
pub type Analysis { checked: CheckedBounds, pileup: Answer }

pub fn analyze(image: Image, setup: Setup) -> Analysis {
  entries = setup.tasks + setup.interrupts.map(it => it.handler)
  checked = CheckedBounds(image, entries, setup.hints)
  pileup = pile_up(checked, setup.interrupts)
  Analysis { checked, pileup }
}

pub fn Analysis.functions(self) -> [Function] { @checked.bounds.functions }

pub fn Analysis.answer(self, task: Address) -> Answer {
  bounds = @checked.bounds
  id = @checked.id_of(task)
  if bounds.of(id) is none { return :unknown(bounds.path_to_problem(id)) }
  :bounded(handler_frames) = @pileup else return @pileup

  var frames = Chain()
  bounds.add_frames(id, edit frames)
  for frame in handler_frames.frames { frames.push(frame) }
  :bounded(frames)
}

fn pile_up(checked: CheckedBounds, sources: [Interrupt]) -> Answer {
  bounds = checked.bounds
  var handlers = List<Handler>()
  for source in sources {
    function = checked.id_of(source.handler)
    bytes = bounds.of(function) else return :unknown(bounds.path_to_problem(function))
    handlers.push(Handler { function, priority: source.priority, bytes })
  }

  var frames = Chain()
  for handler in interrupts.worst_pileup(handlers) {
    frames.push(Frame {
      size: interrupt_entry_size,
      use: :entering_handler(handler.function, handler.priority),
    })

    bounds.add_frames(handler.function, edit frames)
  }

  :bounded(frames)
}
