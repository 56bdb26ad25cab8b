// Runs a program down every path, to find the most stack that it really uses.
//
// It's written from README.md's description of the processor, and shares no code with the command.
// It has no notion of a function's frame: only a stack pointer, and the return addresses on the
// stack.

pub data Machine {
  memory: List<u8>,
  handlers: List<(Int, Int)> = [],  // each one's address and priority
  targets: Map<Int, List<Int>> = Map(),
  limits: Map<Int, Int> = Map(),
  assumed: Map<Int, Int> = Map(),
  never_return: Set<Int> = Set(),  // some of the assumed functions
  stacks: List<Int> = [],          // the priority that each interrupt stack starts from
}

// The program did something after which anything could happen.
pub data Fault { address: Int }

// `used` is the stack's size just after the address was pushed.
pub data Saved { used: Int, address: Int, chain_size: Int }

// `chain` has the entry of each function that hasn't returned, for the limits to count.
pub data State { pc: Int, used: Int, saved: List<Saved>, chain: List<Int> }

pub const finished = -1

pub fn start(entry: Int) -> State {
  State {
    pc: entry,
    used: 4,
    saved: [Saved { used: 4, address: finished, chain_size: 0 }],
    chain: [entry],
  }
}

// A stack is known by the priority that it starts from, and a task's by 0.
pub fn Machine.stack_at(self, priority: Int) -> Int {
  @stacks.filter(start => start <= priority).max() else 0
}

// It doesn't end if the stack can grow forever.
pub fn Machine.most_stack_used(self, entry: Int, priority: Int = 0, stack: Int = 0) -> Int
    fails Fault {
  own = @states_from(entry).map(state => state.used).max() else 0
  @most_on_top(priority, stack) + if @stack_at(priority) == stack { own } else { 0 }
}

// The most that interrupts add to a stack while code of this priority runs. A handler leaves things
// as it found them, so it can do the same from any state.
pub fn Machine.most_on_top(self, priority: Int, stack: Int) -> Int fails Fault {
  pushed = if @stack_at(priority) == stack { 20 } else { 0 }
  var most = 0
  for (handler, level) in @handlers {
    if level > priority {
      most = max(most, pushed + @most_stack_used(handler, level, stack))
    }
  }

  most
}

// Every state that the code can get to, with no interrupts.
pub fn Machine.states_from(self, entry: Int) -> Set<State> fails Fault {
  var seen = Set.of([start(entry)]), pending: List<State> = [start(entry)]
  while pending.pop() is some(state) {
    for next in @step(state) {
      if next.pc != finished and @is_within_limits(next) and seen.add(next) { pending.push(next) }
    }
  }

  seen
}

fn Machine.is_within_limits(self, state: State) -> Bool {
  @limits.all((entry, limit) => state.chain.count(it => it == entry) <= limit)
}

// The states that can come next.
pub fn Machine.step(self, state: State) -> List<State> fails Fault {
  fault = Fault { address: state.pc }
  function = state.chain[state.chain.size - 1]
  if @assumed.get(function) is some(bytes) {
    // It returns, or takes all that it may. That's counted from below its return address.
    top = state.saved.last() else fail fault
    deepest = State { ..state, used: top.used - 4 + bytes }
    return if @never_return.has(function) { [deepest] } else { [returned(state, top), deepest] }
  }

  if state.pc % 4 != 0 or state.pc + 4 > @memory.size { fail fault }
  opcode = @memory[state.pc]
  operand =
    Int(@memory[state.pc + 1]) * 65536 + Int(@memory[state.pc + 2]) * 256 + @memory[state.pc + 3]
  if operand >= operand_limit(opcode) { fail fault }
  register_bytes = 4 * operand.to_radix(2, 0).count("1")
  destinations: List<Int> = if opcode is 0x40..=0x43 {
    @targets.get(state.pc) else fail fault
  } else {
    [operand]
  }

  next = State { ..state, pc: state.pc + 4 }
  match opcode {
    0x01 => []
    0x02 => {
      top = state.saved.last() else fail fault
      if top.used != state.used { fail fault }
      [returned(state, top)]
    }
    0x10..=0x1f => [next]
    0x20 => [State { ..next, used: state.used + register_bytes }]
    0x21 => [popped(next, register_bytes)]
    0x22 => [State { ..next, used: state.used + operand }]
    0x23 => [popped(next, operand)]
    0x30 | 0x40 => destinations.map(pc => State { ..state, pc })
    0x31 => [next, State { ..state, pc: operand }]
    0x32 | 0x42 => {
      used = state.used + 4
      saved = state.saved + [Saved { used, address: next.pc, chain_size: state.chain.size }]
      destinations.map(pc => State { pc, used, saved, chain: state.chain + [pc] })
    }
    0x33 | 0x43 => destinations.map(pc => State { ..state, pc, chain: state.chain + [pc] })
    else => fail fault
  }
}

// The bits of an operand that an instruction doesn't use have to be zero.
table operand_limit(opcode: u8) -> Int {
  0x01 or 0x02        => 1
  0x20..=0x23         => 0x1_0000
  0x24 or 0x40..=0x43 => 16
  else                => 0x100_0000
}

fn returned(state: State, top: Saved) -> State {
  State {
    ..popped(State { ..state, used: top.used }, 4),
    pc: top.address,
    chain: copy state.chain[..top.chain_size],
  }
}

// A return address that's been popped is lost, since an interrupt can overwrite it.
fn popped(state: State, bytes: Int) -> State {
  used = state.used - bytes
  State { ..state, used, saved: state.saved.filter(it => it.used <= used) }
}
