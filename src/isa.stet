// The instruction set of the Wren, the invented processor. README.md has the table of encodings.
//
// An instruction is a big-endian word of four bytes: an opcode, and then a 24-bit operand.

// An image may hold anything, so every index and shift here has to be proved safe.
must not panic

pub const word_size = 4
pub const max_image_size = 1 << 24

// A call pushes the address to return to. A task or a handler starts with one on its stack too.
pub const return_address_size = 4

// On an interrupt, the processor pushes the status word and r0 to r3, and then calls the handler.
pub const interrupt_entry_size = 20

const register_count = 16

// A handler is only interrupted by one with a higher priority. Tasks run below them all.
pub const max_priority = 255
pub type Priority = Int where 1 <= it <= max_priority

// A handler's priority, or the tasks'.
pub type Level = Int where 0 <= it <= max_priority
pub const task_level = 0

// The processor's memory, from address 0.
pub data Image { bytes: List<u8> } where bytes.size <= max_image_size

// The largest is just past the end of a full image, where its last instruction falls through to.
pub type Address = Int where 0 <= it <= max_image_size

// An indirect target is in a register, so the image doesn't say where it is.
pub type Target = direct(Address) | indirect

// What an instruction does to the stack pointer and the program counter. Nothing else matters here.
pub type Instruction =
  | work
  | grow(u16)
  | shrink(u16)
  | set_stack_pointer
  | jump(Target)
  | branch(Address)
  | call(Target)
  | tail_call(Target)
  | ret
  | halt

pub fn Instruction.is_indirect(self) -> Bool {
  self is :jump(:indirect) | :call(:indirect) | :tail_call(:indirect)
}

// Whether the image has a whole, aligned word at this address.
pub fn Image.has_word(self, address: Int) -> Bool {
  0 <= address <= @bytes.size - word_size and address % word_size == 0
}

// Returns none if there's no word at this address, or it isn't an instruction.
pub fn Image.fetch(self, address: Address) -> Instruction? {
  if not @has_word(address) { return none }
  decode(@bytes.load_be32(address))
}

// Bits that an instruction doesn't use have to be zero, so that data is seldom mistaken for code.
fn decode(word: u32) -> Instruction? {
  operand = Int(word & 0xff_ffff)
  match word >> 24 {
    0x01 if operand == 0 => :halt
    0x02 if operand == 0 => :ret
    0x10..=0x1f => :work
    0x20 => :grow(saved_size(try u16.of(operand)))
    0x21 => :shrink(saved_size(try u16.of(operand)))
    0x22 => :grow(try u16.of(operand))
    0x23 => :shrink(try u16.of(operand))
    0x24 if operand < register_count => :set_stack_pointer
    0x30 => :jump(:direct(operand))
    0x31 => :branch(operand)
    0x32 => :call(:direct(operand))
    0x33 => :tail_call(:direct(operand))
    0x40 if operand < register_count => :jump(:indirect)
    0x42 if operand < register_count => :call(:indirect)
    0x43 if operand < register_count => :tail_call(:indirect)
    else => none
  }
}

// The bytes that a push or a pop moves. Its mask has a bit for each register.
fn saved_size(mask: u16) -> u16 { u16(mask.count_ones() * word_size) }

pub fn address_text(address: Address) -> Text { "0x{address.hex(6)}" }
