// These tests run the real main on a simulated machine.
import server/scenarios { start_command }
import ./assembler { assemble }
import ./command { printed, refused, run, run_files }
import ./sources { even_and_odd, folded }

const parser = """
  main: call expr; halt
  expr: reserve 16; call term; release 16; ret
  term: reserve 16; call factor; release 16; ret
  factor: reserve 32; branch out; call expr; out: release 32; ret
  """

test "each task gets its bound and the chain responsible" with scenarios {
  source = """
    main: push 2; call filter; halt
    filter: push 1; pop 1; tail scale
    scale: reserve 20; release 20; ret
    idle: jump idle
    """
  expect run(source, "task main\ntask idle") == printed(0, """
    task main: 36 bytes
          12  main calls filter at 0x000004
           0  filter tail-calls scale at 0x000014
          24  scale is deepest at 0x000018

    task idle: 4 bytes
           4  idle is deepest at 0x000024
    """)
}

test "an unknown task says why, and doesn't spoil the others" with scenarios {
  source =
    "main: call parse; call r; halt; parse: branch 20; call parse; ret; a: call parse; idle: halt"
  expect run(source, "task main\ntask a\ntask idle") == printed(1, """
    task main: unknown, because of main

    task a: unknown, because of a > parse

    task idle: 4 bytes
           4  idle is deepest at 0x00001c

    problems:
      0x000004 in main: an indirect call or jump has no target list
      0x000010 in parse: a recursive call has no limit
    """)
}

test "each kind of code that can't be followed has its own explanation" with scenarios {
  source = "a: word 0; b: jump 64; c: release 4; d: reserve 8; ret"
  expect run(source, "task a\ntask b\ntask c\ntask d") == printed(1, """
    task a: unknown, because of a

    task b: unknown, because of b

    task c: unknown, because of c

    task d: unknown, because of d

    problems:
      0x000000 in a: the word isn't an instruction
      0x000004 in b: it goes on at an address that's unaligned or outside the image
      0x000008 in c: it pops more than it pushed
      0x000010 in d: it returns or tail-calls without popping all that it pushed
    """)
}

test "the heaviest handler of each priority is added to the task" with scenarios {
  source = """
    main: reserve 16; halt
    uart: push 1; call log; pop 1; ret
    spi: push 3; pop 3; ret
    tick: ret
    log: reserve 8; release 8; ret
    """
  tasks = "task main\ninterrupt tick 9\ninterrupt spi 2\ninterrupt uart 2"
  expect run(source, tasks) == printed(0, """
    task main: 84 bytes
          20  main is deepest at 0x000000
          20  interrupt at priority 2 enters uart
           8  uart calls log at 0x00000c
          12  log is deepest at 0x000028
          20  interrupt at priority 9 enters tick
           4  tick is deepest at 0x000024
    """)
}

test "of two handlers that are equally heavy, the first in the file is shown" with scenarios {
  source = "idle: halt; spi: reserve 8; release 8; ret; uart: push 2; pop 2; ret; tick: ret"
  tasks = "task idle\ninterrupt tick 255\ninterrupt uart 2\ninterrupt spi 2"
  expect run(source, tasks) == printed(0, """
    task idle: 60 bytes
           4  idle is deepest at 0x000000
          20  interrupt at priority 2 enters uart
          12  uart is deepest at 0x000010
          20  interrupt at priority 255 enters tick
           4  tick is deepest at 0x00001c
    """)
}

test "an unknown handler makes every task unknown" with scenarios {
  source = "main: halt; light: setsp r; heavy: reserve 99; halt"
  expect run(source, "task main\ninterrupt heavy 1\ninterrupt light 1") == printed(1, """
    task main: unknown, because of light

    problems:
      0x000004 in light: the stack pointer is set from a register
    """)
}

test "an indirect call or jump goes to the worst of its targets" with scenarios {
  source = """
    main: push 1; call r; reserve 4; jump r
    small: ret
    thunk: tail r
    large: reserve 30; release 30; ret
    a: halt
    b: call large; halt
    """
  lists = "targets 0x4 small thunk\ntargets thunk small large\ntargets 0xc a"
  expect run(source, "task main\n{lists}") == printed(0, """
    task main: 42 bytes
           8  main calls thunk at 0x000004
           0  thunk tail-calls large at 0x000014
          34  large is deepest at 0x000018
    """)
  expect run(source, "task main\n{lists} b") == printed(0, """
    task main: 46 bytes
          12  main calls large at 0x000028
          34  large is deepest at 0x000018
    """)
}

test "a jump's target lists add up, and a function with no name is given by address"
    with scenarios {
  source = "push 2; jump r; halt; call 20; halt; reserve 20; release 20; ret"
  expect run(source, "task 0x0\ntargets 0x4 0xc\ntargets 0x4 0x8") == printed(0, """
    task 0x000000: 36 bytes
          12  0x000000 calls 0x000014 at 0x00000c
          24  0x000014 is deepest at 0x000014
    """)
}

test "a missing target list doesn't get the code after its callers blamed" with scenarios {
  source = """
    panic: {each("tail r", "call r", "jump r")}
    reset: halt
    check: branch bad; ret; bad: call panic
    main: call check; halt
    """
  expect run(source, "task main") == printed(1, """
    task main: unknown, because of main > check > panic

    problems:
      0x000000 in panic: an indirect call or jump has no target list
    """)
}

test "only the first missing target list on each path is found" with scenarios {
  source = """
    panic: call r
    check: branch bad; ret; bad: call panic
    main: call check; halt
    poll: branch other; call r; call r; other: call r; halt
    """
  expect run(source, "task main\ntask poll") == printed(1, """
    task main: unknown, because of main > check > panic

    task poll: unknown, because of poll

    problems:
      0x000000 in panic: an indirect call or jump has no target list
      0x00001c in poll: an indirect call or jump has no target list
      0x000024 in poll: an indirect call or jump has no target list
    """)
}

test "a target list can make a recursion" with scenarios {
  expect run("main: call r; ret", "task main\ntargets main main") == printed(1, """
    task main: unknown, because of main

    problems:
      0x000000 in main: a recursive call has no limit
    """)
}

test "a recursion's frames are printed once, with how often they repeat" with scenarios {
  source = "walk: push 2; branch out; call visit; out: pop 2; ret; visit: call walk; ret"
  expect run(source, "task walk\nlimit walk 10") == printed(0, """
    task walk: 160 bytes
         108  walk calls visit at 0x000008 (9 x 12)
          36  visit calls walk at 0x000014 (9 x 4)
          12  walk calls visit at 0x000008
           4  visit is deepest at 0x000014
    """)
}

test "a limit on one of two folded functions isn't trusted for the other" with scenarios {
  expect run(folded, "task b\nlimit {each("a", "b")} 2")
    == refused("tasks:2: give this limit by address")
}

test "a limit by address counts appearances under every name" with scenarios {
  expect run(folded, "task b\nlimit 0x0 3") == printed(0, """
    task a: 60 bytes
          40  a calls a at 0x000008 (2 x 20)
          20  a is deepest at 0x000000
    """)
}

test "a second limit that's true doesn't spoil the answer" with scenarios {
  expect run(parser, "task main\nlimit expr 8\nlimit term 100") == printed(0, """
    task main: 612 bytes
           4  main calls expr at 0x000000
         160  expr calls term at 0x00000c (8 x 20)
         160  term calls factor at 0x00001c (8 x 20)
         252  factor calls expr at 0x000030 (7 x 36)
          36  factor is deepest at 0x000028
    """)
}

test "a recursion with one limit keeps its rounds apart from its exit, whatever its size"
    with scenarios {
  expect run(parser, "task main\nlimit expr 1000000") == printed(0, """
    task main: 76000004 bytes
           4  main calls expr at 0x000000
    19999980  expr calls term at 0x00000c (999999 x 20)
    19999980  term calls factor at 0x00001c (999999 x 20)
    35999964  factor calls expr at 0x000030 (999999 x 36)
          20  expr calls term at 0x00000c
          20  term calls factor at 0x00001c
          36  factor is deepest at 0x000028
    """)
}

test "a chain keeps several limits at once, from where it enters the recursion" with scenarios {
  expect run(even_and_odd, "task even\ntask odd\nlimit even 1\nlimit odd 5") == printed(0, """
    task even: 30 bytes
          10  even calls odd at 0x000008
          20  odd is deepest at 0x000014

    task odd: 50 bytes
          20  odd calls even at 0x00001c
          10  even calls odd at 0x000008
          20  odd is deepest at 0x000014
    """)
}

test "calls are listed in the order in which the chain first makes them" with scenarios {
  source = """
    value: reserve 4; branch a; call object; jump b; a: branch b; call array; b: release 4; ret
    object: reserve 20; branch c; call value; c: call string; release 20; ret
    array: reserve 12; branch d; call value; d: release 12; ret
    string: reserve 60; release 60; ret
    """
  expect run(source, "task value\nlimit object 1\nlimit array 3") == printed(0, """
    task value: 168 bytes
          24  value calls array at 0x000014 (3 x 8)
          48  array calls value at 0x000040 (3 x 16)
           8  value calls object at 0x000008
          24  object calls string at 0x00002c
          64  string is deepest at 0x00004c
    """)
}

test "a handler's chain keeps several limits too, and its tail calls count" with scenarios {
  source = """
    idle: halt
    uart: call scan; ret
    scan: reserve 8; branch out; call skip; out: release 8; ret
    skip: tail scan
    """
  expect run(source, "task idle\ninterrupt uart 3\nlimit scan 9\nlimit skip 2") == printed(0, """
    task idle: 64 bytes
           4  idle is deepest at 0x000000
          20  interrupt at priority 3 enters uart
           4  uart calls scan at 0x000004
          24  scan calls skip at 0x000014 (2 x 12)
           0  skip tail-calls scan at 0x000020 (2 x 0)
          12  scan is deepest at 0x00000c
    """)
}

test "a target that's listed twice is one call, but one in shared code is each caller's own"
    with scenarios {
  source = """
    hub: branch out; call r; out: ret
    light: reserve 4; jump again
    heavy: reserve 8
    again: call hub; halt
    """
  hints = "targets 0x4 light heavy light\nlimit light 2\nlimit heavy 1"
  expect run(source, "task heavy\n{hints}") == printed(0, """
    task heavy: 40 bytes
          12  heavy calls hub at 0x000018
           8  hub calls light at 0x000004 (2 x 4)
          16  light calls hub at 0x000018 (2 x 8)
           4  hub is deepest at 0x000000
    """)
}

test "a recursion with a size of 1,000,000 gets the real chain" with scenarios {
  expect run(even_and_odd, "task even\nlimit even 499\nlimit odd 999") == printed(0, """
    task even: 14970 bytes
        4990  even calls odd at 0x000008 (499 x 10)
        9960  odd calls even at 0x00001c (498 x 20)
          20  odd is deepest at 0x000014
    """)
}

test "frames that may not be one call chain aren't passed off as one" with scenarios {
  expect run(even_and_odd, "task even\nlimit even 499\nlimit odd 1000") == printed(0, """
    task even: 24990 bytes
           0  even enters a recursion with several limits, whose frames may not form one chain
        4980  even calls odd at 0x000008 (498 x 10)
       20000  odd calls even at 0x00001c (1000 x 20)
          10  even is deepest at 0x000000
    """)
}

test "a cycle of tail calls is unknown, and so are paths that meet unevenly" with scenarios {
  source = "ping: tail pong; pong: tail ping; odd: branch a; reserve 4; a: halt"
  expect run(source, "task ping\ntask odd") == printed(1, """
    task ping: unknown, because of ping

    task odd: unknown, because of odd

    problems:
      0x000000 in ping: a recursive call has no limit
      0x000004 in pong: a recursive call has no limit
      0x000010 in odd: two paths meet with different amounts on the stack
    """)
}

test "the help gives --only" with scenarios {
  expect run_files([], "", "--help").stdout.contains("--only WHAT")
}

test "the help gives exit 4" with scenarios {
  expect run_files([], "", "--help").stdout.contains("4 if any size is short")
}

test "a mistake in the task file is reported with its line" with scenarios {
  expect run("main: halt", "\ntask mian") == refused("tasks:2: no function is named mian")
}

test "a refusal quotes at most 80 characters of a word" with scenarios {
  character = each("x", "é", "😀")
  (length, ending) = each((80, ""), (81, "..."), (200, "..."))
  (word, quote) = (character.repeat(length), character.repeat(80) + ending)
  expect run("main: halt", "task main\n\n{word}")
    == refused("tasks:3: {quote} isn't a kind of line")
  expect run("main: halt", "task main", "--only {word}")
    == refused("{quote} isn't a task or an interrupt stack")
}

test "a task file that isn't UTF-8 is refused at its first bad line" with scenarios {
  latin_1: [u8] = [0xe9]
  tasks = concat(["task 0x0 # é\r\n\n# caf", latin_1, "\n# ", latin_1])
  expect run_files(assemble("halt").image.bytes, tasks) == refused("tasks:3: it isn't UTF-8 text")
}

test "a handler that a lone CR hides in a comment gets the file refused" with scenarios {
  expect run("main: halt; tick: ret", "\n\ntask main # boots\rinterrupt tick 1")
    == refused("tasks:3: a line has to end with LF, and not just CR")
}

test "a task file needs a task" with scenarios {
  expect run("main: halt", "") == refused("tasks: there's no task")
}

test "an empty image has no place for a task" with scenarios {
  expect run_files([], "task 0x0") == refused("tasks:1: 0x0 is unaligned or outside the image")
}

test "a missing file is reported" with scenarios {
  expect run_files([], "", each("x tasks", "image x")) == refused("\"x\": no such file or folder")
}

test "both files have to be named" with scenarios {
  expect run_files([], "", "image").exit_code == 2
}

test "a reader that goes away ends the command quietly" with scenarios {
  image = assemble("halt").image.bytes
  tasks = "task 0x0{each("", "\nassume 0x0 8\nsize 0x0 4")}"
  scenarios.run(main, autostart: false, files: [("image", image), ("tasks", tasks)], () => {
    process = start_command("image tasks")
    process.close_output()
    expect process.wait_for_exit(1m) == 141
  })
}
