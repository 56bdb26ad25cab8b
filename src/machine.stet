// How the Wren runs, from README.md. The claims about stack use are stated in these terms, and the
// command never runs any of it.
import ./isa { Address, Image, Instruction, Priority, Target }
import ./program { Assumption, Hints }
import ./setup { Interrupt, Stack }

// One entry into a function. `frame` is what it has on the stack, including its return address, and
// is 0 once it has returned or left by a tail call. A caller's `pc` stays at its call.
pub spec data Activation { entry: Int, pc: Int, frame: Int }

// After a run has gone wrong, nothing is known of what the processor does.
pub spec type Status = running | returning | stopped | gone_wrong

// A task or a handler at some moment. Its outermost caller is first.
pub spec data State { callers: [Activation], current: Activation, status: Status }

// The state after one step for each choice, which picks a way at a branch or an indirect target.
pub spec fn run(image: Image, hints: Hints, entry: Int, choices: [Size]) -> State {
  choice = choices.last() else return entered([], entry)
  step(image, hints, run(image, hints, entry, choices[..choices.size - 1]), choice)
}

pub spec fn step(image: Image, hints: Hints, state: State, choice: Size) -> State {
  match state.status {
    :running => if assumption(hints, state.current.entry) is some(assumed) {
      act_as_assumed(state, assumed, choice)
    } else {
      execute(image, hints, state, choice)
    }
    :returning => back_in_caller(state)
    :stopped | :gone_wrong => state
  }
}

pub spec fn assumption(hints: Hints, entry: Int) -> Assumption? {
  address = Address.of(entry) else return none
  hints.assumed.get(address)
}

// An assumed function returns if it may, or goes on with any amount of stack that it's allowed. Its
// frame stands for those of its callees too.
pub spec fn act_as_assumed(state: State, assumed: Assumption, choice: Size) -> State {
  pc = state.current.pc
  if choice == 0 and assumed.may_return {
    return State { ..moved(state, pc, 0), status: :returning }
  }

  moved(state, pc, min(choice, assumed.bytes))
}

pub spec fn execute(image: Image, hints: Hints, state: State, choice: Size) -> State {
  wrong = State { ..state, status: :gone_wrong }
  (pc, frame) = (state.current.pc, state.current.frame)
  site = Address.of(pc) else return wrong
  instruction = instruction_at(image, site) else return wrong
  match instruction {
    :work => moved(state, pc + 4, frame)
    :grow(size) => moved(state, pc + 4, frame + size)
    :shrink(size) => if frame - size < 4 { wrong } else { moved(state, pc + 4, frame - size) }
    :set_stack_pointer => wrong
    :branch(address) => moved(state, if choice == 0 { pc + 4 } else { address }, frame)
    :jump(target) => {
      address = destination(hints, site, target, choice) else return wrong
      moved(state, address, frame)
    }
    :call(target) => {
      entry = destination(hints, site, target, choice) else return wrong
      entered(state.callers + [state.current], entry)
    }
    :tail_call(target) => {
      entry = destination(hints, site, target, choice) else return wrong
      if frame != 4 { return wrong }
      entered(state.callers + [Activation { ..state.current, frame: 0 }], entry)
    }
    :ret => if frame != 4 { wrong } else { State { ..moved(state, pc, 0), status: :returning } }
    :halt => State { ..state, status: :stopped }
  }
}

// README.md's table of encodings.
pub spec fn instruction_at(image: Image, address: Address) -> Instruction? {
  opaque
  if address % 4 != 0 or address + 4 > image.bytes.size { return none }
  (opcode, high) = (image.bytes[address], Int(image.bytes[address + 1]))
  low = u16(Int(image.bytes[address + 2]) * 0x100 + image.bytes[address + 3])
  operand = high * 0x1_0000 + low
  match opcode {
    0x01 if operand == 0 => :halt
    0x02 if operand == 0 => :ret
    0x10..=0x1f => :work
    0x20 if high == 0 => :grow(u16(4 * low.count_ones()))
    0x21 if high == 0 => :shrink(u16(4 * low.count_ones()))
    0x22 if high == 0 => :grow(low)
    0x23 if high == 0 => :shrink(low)
    0x24 if operand <= 15 => :set_stack_pointer
    0x30 => :jump(:direct(operand))
    0x31 => :branch(operand)
    0x32 => :call(:direct(operand))
    0x33 => :tail_call(:direct(operand))
    0x40 if operand <= 15 => :jump(:indirect)
    0x42 if operand <= 15 => :call(:indirect)
    0x43 if operand <= 15 => :tail_call(:indirect)
    else => none
  }
}

// The command reads every word as the table says.
pub proof fn decoder_follows_the_table(image: Image, address: Address) {
  claim image.fetch(address) == instruction_at(image, address)
}

pub spec fn destination(hints: Hints, site: Address, target: Target, choice: Size) -> Address? {
  if target is :direct(address) { return address }
  listed = hints.targets.get(site) else return none
  if choice < listed.size { listed[choice] } else { listed.last() }
}

// A caller that left by a tail call has returned too.
pub spec fn back_in_caller(state: State) -> State {
  caller = state.callers.last() else return State { ..state, status: :stopped }
  callers = state.callers[..state.callers.size - 1]
  if caller.frame == 0 {
    return State { callers, current: caller, status: :returning }
  }

  State { callers, current: Activation { ..caller, pc: caller.pc + 4 }, status: :running }
}

spec fn entered(callers: [Activation], entry: Int) -> State {
  State { callers, current: Activation { entry, pc: entry, frame: 4 }, status: :running }
}

spec fn moved(state: State, pc: Int, frame: Int) -> State {
  State { ..state, current: Activation { entry: state.current.entry, pc, frame } }
}

pub spec fn call_chain(state: State) -> [Activation] { state.callers + [state.current] }

pub spec fn bytes_used(state: State) -> Int { call_chain(state).sum(it => it.frame) }

pub spec fn is_within_limits(hints: Hints, state: State) -> Bool {
  every entry, limit in hints.limits { call_chain(state).count(it => it.entry == entry) <= limit }
}

// The choices that a run has made so far. There may be any number of them.
pub spec data History { choices: [Size] }

// Whether no run from the entry goes wrong, or uses more than this while it keeps to the limits.
pub spec fn is_bound(image: Image, hints: Hints, entry: Int, bytes: Int) -> Bool {
  opaque
  every history: History {
    fits(hints, run(image, hints, entry, history.choices), bytes)
  }
}

pub spec fn fits(hints: Hints, state: State, bytes: Int) -> Bool {
  state.status is not :gone_wrong
    and if is_within_limits(hints, state) { bytes_used(state) <= bytes }
}

// Whether these handlers can all be in progress, each on top of those before it.
pub spec fn can_nest(sources: [Interrupt], stack: [Interrupt]) -> Bool {
  (every it in stack { sources.has(it) }) and every i in 0..stack.size {
    every j in i + 1..stack.size { stack[i].priority < stack[j].priority }
  }
}

// A handler that has started, and the choices that it has made.
pub spec data InProgress { source: Interrupt, choices: [Size] }

// A task at any point of any path, and the handlers that are on top of it, each at any point of its
// own. One that has finished took all its bytes with it, unless it went wrong, so it's left out.
pub spec data Snapshot { choices: [Size], handlers: [InProgress] }

// One stack among all those of a processor. `starts` has the priority that each interrupt stack
// starts from, and `from` is this one's. For a task's stack that's 0, the priority that tasks run
// at.
pub spec data Place { starts: [Priority], from: Int }

// Code runs on a stack from its priority, until the next higher stack's.
pub spec fn runs_on(place: Place, priority: Int) -> Bool {
  opaque
  place.from <= priority and every start in place.starts { not place.from < start <= priority }
}

// A handler that's in progress, and how much its frames take.
pub spec data Layer { priority: Int, bytes: Int }

// The priority of the code that's running, with these handlers on top of a task.
pub spec fn top_priority(layers: [Layer]) -> Int { layers.last()?.priority else 0 }

// What these handlers put on one stack. An interrupt's 20 bytes go on the stack that was in use
// when it came, and the handler's frames go on its own.
pub spec fn bytes_on(place: Place, layers: [Layer]) -> Int {
  top = layers.last() else return 0
  below = layers[..layers.size - 1]
  bytes_on(place, below)
    + (if runs_on(place, top_priority(below)) { 20 } else { 0 })
    + (if runs_on(place, top.priority) { top.bytes } else { 0 })
}

// Whether a stack of this size is safe, whichever paths are taken and whenever interrupts come.
pub spec fn is_enough(
  image: Image,
  hints: Hints,
  sources: [Interrupt],
  starts: [Priority],
  stack: Stack,
  bytes: Int,
) -> Bool {
  opaque
  every moment: Snapshot {
    if can_nest(sources, moment.handlers.map(it => it.source)) {
      snapshot_fits(image, hints, starts, stack, moment, bytes)
    }
  }
}

pub proof fn more_is_enough(
  image: Image,
  hints: Hints,
  sources: [Interrupt],
  starts: [Priority],
  stack: Stack,
  bytes: Int,
  more: Int,
) {
  require is_enough(image, hints, sources, starts, stack, bytes)
  claim if more >= bytes { is_enough(image, hints, sources, starts, stack, more) }
}

// A task has nothing on an interrupt stack, so there it doesn't matter what the task is doing.
pub spec fn snapshot_fits(
  image: Image,
  hints: Hints,
  starts: [Priority],
  stack: Stack,
  moment: Snapshot,
  bytes: Int,
) -> Bool {
  on_top = moment.handlers.map(it => run(image, hints, it.source.handler, it.choices))
  are_within_limits = every state in on_top { is_within_limits(hints, state) }
  layers = moment.handlers.map(it => layer_of(image, hints, it))
  (every state in on_top { state.status is not :gone_wrong }) and match stack {
    :of_task(task) => {
      own = run(image, hints, task, moment.choices)
      own.status is not :gone_wrong
        and if is_within_limits(hints, own) and are_within_limits {
          bytes_used(own) + bytes_on(Place { starts, from: 0 }, layers) <= bytes
        }
    }
    :from_priority(from) => if are_within_limits {
      bytes_on(Place { starts, from }, layers) <= bytes
    }
  }
}

pub spec fn layer_of(image: Image, hints: Hints, handler: InProgress) -> Layer {
  state = run(image, hints, handler.source.handler, handler.choices)
  Layer { priority: handler.source.priority, bytes: bytes_used(state) }
}
