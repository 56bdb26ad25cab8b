// Puts the steps together, to give an answer for each task.
import ./bounds { Bounds }
import ./chain { Chain }
import ./isa { Address, Image }
import ./program { Function, FunctionId }
import ./setup { Setup }
import ./walk

// An unknown answer has a series of calls that leads to a function with a problem.
pub type Answer = bounded(Chain) | unknown(List<FunctionId>)

pub type Analysis { ids: Map<Address, FunctionId>, bounds: Bounds }

pub fn analyze(image: Image, setup: Setup) -> Analysis {
  found = walk.find_functions(image, setup.tasks)
  Analysis { ids: take found.ids, bounds: bounds.solve(take found.functions) }
}

pub fn Analysis.functions(self) -> [Function] { @bounds.functions }

pub fn Analysis.answer(self, task: Address) -> Answer {
  id = @ids.get(task) else panic("every task was walked")
  if @bounds.of(id) is none { return :unknown(@bounds.path_to_problem(id)) }

  var frames = Chain()
  @bounds.add_frames(id, edit frames)
  :bounded(frames)
}
