// The programs that the tests of several files share, as source for the assembler.

// A linker has made two functions into one.
pub const folded = "a: b: reserve 16; branch out; call a; out: release 16; ret"

pub const even_and_odd = """
  even: reserve 6; branch a; call odd; a: release 6; ret
  odd: reserve 16; branch b; call even; b: release 16; ret
  """

// Two tasks and two handlers. yield switches context, so its code can't be followed.
pub const kernel_core = """
  control: reserve 8; again: call parse; call yield; jump again
  idle: call yield; jump idle
  parse: reserve 60; release 60; ret
  yield: push 7; setsp r; pop 7; ret
  uart: reserve 16; call parse; release 16; ret
  adc: reserve 24; release 24; ret
  """

pub const kernel = """
  {kernel_core}
  tick: tail yield
  fault: reserve 8; halt
  boot: jump yield
  """
