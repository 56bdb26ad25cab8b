// Examples of a task's block, with its calls and handlers, and of the problems that leave it
// unknown.
import server/scenarios
import ./command { printed, run }

test "each task gets its bound and the chain responsible" with scenarios {
  source = """
    main: push 2; call filter; halt
    filter: push 1; pop 1; tail scale
    scale: reserve 20; release 20; ret
    idle: jump idle
    """
  expect run(source, "task main\ntask idle") == printed(0, """
    task main: 36 bytes
          12  main calls filter at 0x000004
           0  filter tail-calls scale at 0x000014
          24  scale is deepest at 0x000018

    task idle: 4 bytes
           4  idle is deepest at 0x000024
    """)
}

test "an unknown task says why, and doesn't spoil the others" with scenarios {
  source =
    "main: call parse; call r; halt; parse: branch 20; call parse; ret; a: call parse; idle: halt"
  expect run(source, "task main\ntask a\ntask idle") == printed(1, """
    task main: unknown, because of main

    task a: unknown, because of a > parse

    task idle: 4 bytes
           4  idle is deepest at 0x00001c

    problems:
      0x000004 in main: an indirect call or jump has no target list
      0x000010 in parse: a recursive call has no limit
    """)
}

test "each kind of code that can't be followed has its own explanation" with scenarios {
  source = "a: word 0; b: jump 64; c: release 4; d: reserve 8; ret"
  expect run(source, "task a\ntask b\ntask c\ntask d") == printed(1, """
    task a: unknown, because of a

    task b: unknown, because of b

    task c: unknown, because of c

    task d: unknown, because of d

    problems:
      0x000000 in a: the word isn't an instruction
      0x000004 in b: it goes on at an address that's unaligned or outside the image
      0x000008 in c: it pops more than it pushed
      0x000010 in d: it returns or tail-calls without popping all that it pushed
    """)
}

test "the heaviest handler of each priority is added to the task" with scenarios {
  source = """
    main: reserve 16; halt
    uart: push 1; call log; pop 1; ret
    spi: push 3; pop 3; ret
    tick: ret
    log: reserve 8; release 8; ret
    """
  tasks = "task main\ninterrupt tick 9\ninterrupt spi 2\ninterrupt uart 2"
  expect run(source, tasks) == printed(0, """
    task main: 84 bytes
          20  main is deepest at 0x000000
          20  interrupt at priority 2 enters uart
           8  uart calls log at 0x00000c
          12  log is deepest at 0x000028
          20  interrupt at priority 9 enters tick
           4  tick is deepest at 0x000024
    """)
}

test "of two handlers that are equally heavy, the first in the file is shown" with scenarios {
  source = "idle: halt; spi: reserve 8; release 8; ret; uart: push 2; pop 2; ret; tick: ret"
  tasks = "task idle\ninterrupt tick 255\ninterrupt uart 2\ninterrupt spi 2"
  expect run(source, tasks) == printed(0, """
    task idle: 60 bytes
           4  idle is deepest at 0x000000
          20  interrupt at priority 2 enters uart
          12  uart is deepest at 0x000010
          20  interrupt at priority 255 enters tick
           4  tick is deepest at 0x00001c
    """)
}

test "an unknown handler makes every task unknown" with scenarios {
  source = "main: halt; light: setsp r; heavy: reserve 99; halt"
  expect run(source, "task main\ninterrupt heavy 1\ninterrupt light 1") == printed(1, """
    task main: unknown, because of light

    problems:
      0x000004 in light: the stack pointer is set from a register
    """)
}

test "an indirect call or jump goes to the worst of its targets" with scenarios {
  source = """
    main: push 1; call r; reserve 4; jump r
    small: ret
    thunk: tail r
    large: reserve 30; release 30; ret
    a: halt
    b: call large; halt
    """
  lists = "targets 0x4 small thunk\ntargets thunk small large\ntargets 0xc a"
  expect run(source, "task main\n{lists}") == printed(0, """
    task main: 42 bytes
           8  main calls thunk at 0x000004
           0  thunk tail-calls large at 0x000014
          34  large is deepest at 0x000018
    """)
  expect run(source, "task main\n{lists} b") == printed(0, """
    task main: 46 bytes
          12  main calls large at 0x000028
          34  large is deepest at 0x000018
    """)
}

test "a jump's target lists add up, and a function with no name is given by address"
    with scenarios {
  source = "push 2; jump r; halt; call 20; halt; reserve 20; release 20; ret"
  expect run(source, "task 0x0\ntargets 0x4 0xc\ntargets 0x4 0x8") == printed(0, """
    task 0x000000: 36 bytes
          12  0x000000 calls 0x000014 at 0x00000c
          24  0x000014 is deepest at 0x000014
    """)
}

test "a missing target list doesn't get the code after its callers blamed" with scenarios {
  source = """
    panic: {each("tail r", "call r", "jump r")}
    reset: halt
    check: branch bad; ret; bad: call panic
    main: call check; halt
    """
  expect run(source, "task main") == printed(1, """
    task main: unknown, because of main > check > panic

    problems:
      0x000000 in panic: an indirect call or jump has no target list
    """)
}

test "only the first missing target list on each path is found" with scenarios {
  source = """
    panic: call r
    check: branch bad; ret; bad: call panic
    main: call check; halt
    poll: branch other; call r; call r; other: call r; halt
    """
  expect run(source, "task main\ntask poll") == printed(1, """
    task main: unknown, because of main > check > panic

    task poll: unknown, because of poll

    problems:
      0x000000 in panic: an indirect call or jump has no target list
      0x00001c in poll: an indirect call or jump has no target list
      0x000024 in poll: an indirect call or jump has no target list
    """)
}
