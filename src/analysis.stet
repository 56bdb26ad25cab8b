// Puts the steps together, to give an answer for each task.
import ./bounds { Bounds }
import ./chain { Chain, Frame }
import ./coverage { Findings }
import ./interrupts { Handler }
import ./isa { Address, Image, interrupt_entry_size }
import ./program { Function, FunctionId }
import ./setup { Interrupt, Setup }
import ./walk

// An unknown answer has a series of calls, from the task or a handler, to a function with a
// problem.
pub type Answer = bounded(Chain) | unknown(List<FunctionId>)

// Every task has the same interrupts on top of it, so `pileup` is worked out once.
pub type Analysis {
  ids: Map<Address, FunctionId>,
  bounds: Bounds,
  pileup: Answer = :bounded(Chain()),
}

pub fn analyze(image: Image, setup: Setup) -> Analysis {
  entries = setup.tasks + setup.interrupts.map(it => it.handler)
  found = walk.find_functions(image, entries, setup.hints)
  var analysis = Analysis { ids: take found.ids, bounds: bounds.solve(take found.functions) }
  findings = Findings {
    image,
    hints: setup.hints,
    functions: analysis.functions(),
    ids: analysis.ids,
    trail: found.trail,
  }

  if not findings.cover_every_path() { panic("the walk missed a path") }
  analysis.pileup = analysis.pile_up(setup.interrupts)
  analysis
}

pub fn Analysis.functions(self) -> [Function] { @bounds.functions }

pub fn Analysis.answer(self, task: Address) -> Answer {
  id = @id_of(task)
  if @bounds.of(id) is none { return :unknown(@bounds.path_to_problem(id)) }
  :bounded(handler_frames) = @pileup else return @pileup

  var frames = Chain()
  @bounds.add_frames(id, edit frames)
  for frame in handler_frames.frames { frames.push(frame) }
  :bounded(frames)
}

fn Analysis.pile_up(self, sources: [Interrupt]) -> Answer {
  var handlers = List<Handler>()
  for source in sources {
    function = @id_of(source.handler)
    bytes = @bounds.of(function) else return :unknown(@bounds.path_to_problem(function))
    handlers.push(Handler { function, priority: source.priority, bytes })
  }

  var frames = Chain()
  for handler in interrupts.worst_pileup(handlers) {
    frames.push(Frame {
      size: interrupt_entry_size,
      use: :entering_handler(handler.function, handler.priority),
    })

    @bounds.add_frames(handler.function, edit frames)
  }

  :bounded(frames)
}

fn Analysis.id_of(self, entry: Address) -> FunctionId {
  @ids.get(entry) else panic("every task and handler was walked")
}
