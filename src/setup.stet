// What the engineer says that the image can't. task_file.stet reads it.
import bitset { BitSet }
import ./isa { Address, Priority, address_text }
import ./program { Hints, StatedBytes }

pub data Setup {
  names: Map<Address, Text> = Map(),
  tasks: List<Address> = [],
  task_set: BitSet = BitSet(),  // the same addresses, which `add_task` keeps in step
  interrupts: List<Interrupt> = [],
  hints: Hints = Hints {},

  // The name of each interrupt stack, by the priority that it starts from.
  interrupt_stacks: Map<Priority, Text> = Map(),
  sizes: Map<Stack, StatedBytes> = Map(),

  // What each name of a function or an interrupt stack stands for.
  addresses: Map<Text, Address> = Map(),
  stack_starts: Map<Text, Priority> = Map(),
}

pub data Interrupt { handler: Address, priority: Priority }

pub type Stack = of_task(Address) | from_priority(Priority)

pub fn Setup.add_task(edit self, entry: Address) {
  @tasks.push(entry)
  @task_set.add(entry)
}

// A function's name, or its address if it has none.
pub fn Setup.name(self, entry: Address) -> Text {
  if @names.get(entry) is some(name) { name } else { address_text(entry) }
}

// Every stack, in the order in which they're reported.
pub fn Setup.stacks(self) -> List<Stack> {
  claim every task in @tasks { result.has(:of_task(task)) }
  claim every start, _ in @interrupt_stacks { result.has(:from_priority(start)) }

  @tasks.map(task => Stack.of_task(task))
    + @interrupt_stacks.keys().sorted().map(start => Stack.from_priority(start))
}

// Finds a task by any of its names or its address, or an interrupt stack by its name.
pub fn Setup.find_stack(self, word: Str) -> Stack? {
  if hex_number(word) is some(number) { return @task_at(try Address.of(number)) }
  if @stack_starts.get(word) is some(start) { return :from_priority(start) }
  @task_at(try @addresses.get(word))
}

pub fn Setup.task_at(self, entry: Address) -> Stack? {
  if @task_set.has(entry) { :of_task(entry) } else { none }
}

pub fn Setup.title(self, stack: Stack) -> Text {
  match stack {
    :of_task(entry) => "task {@name(entry)}"
    :from_priority(start) => "stack {@interrupt_stacks[start]}"
  }
}

pub fn hex_number(word: Str) -> Int? { word.strip_prefix("0x")?.parse_digits(16) }
