// These tests run the real main on a simulated machine.
import server/scenarios { CommandResult, run_command, start_command }
import ./assembler { assemble }

pub fn run_files(image: [u8], tasks: [u8], arguments: Str = "image tasks") -> CommandResult {
  var result = CommandResult {}
  scenarios.run(main, autostart: false, files: [("image", image), ("tasks", tasks)], () => {
    result = run_command(arguments)
  })

  result
}

// Every label in the source is given a `function` line, after the lines in `tasks`.
fn run(source: Str, tasks: Str) -> CommandResult {
  assembly = assemble(source)
  names = assembly.labels.map((name, address) => "\nfunction {name} 0x{address.hex(1)}")
  run_files(assembly.image.bytes, tasks + names.join(""))
}

fn printed(exit_code: u8, lines: Str) -> CommandResult {
  CommandResult { exit_code, stdout: "{lines}\n" }
}

fn refused(message: Str) -> CommandResult {
  CommandResult { exit_code: 2, stderr: "stackdepth: {message}\n" }
}

test "each task gets its bound and the chain responsible" with scenarios {
  source = """
    main: push 2; call filter; halt
    filter: push 1; pop 1; tail scale
    scale: reserve 20; release 20; ret
    idle: jump idle
    """
  expect run(source, "task main\ntask idle") == printed(0, """
    task main: 36 bytes
          12  main calls filter at 0x000004
           0  filter tail-calls scale at 0x000014
          24  scale is deepest at 0x000018

    task idle: 4 bytes
           4  idle is deepest at 0x000024
    """)
}

test "an unknown task says why, and doesn't spoil the others" with scenarios {
  source =
    "main: call parse; call r; halt; parse: branch 20; call parse; ret; a: call parse; idle: halt"
  expect run(source, "task main\ntask a\ntask idle") == printed(1, """
    task main: unknown, because of main

    task a: unknown, because of a > parse

    task idle: 4 bytes
           4  idle is deepest at 0x00001c

    problems:
      0x000004 in main: an indirect call or jump has no target list
      0x000010 in parse: a recursive call has no limit
    """)
}

test "the heaviest handler of each priority is added to the task" with scenarios {
  source = """
    main: reserve 16; halt
    uart: push 1; call log; pop 1; ret
    spi: push 3; pop 3; ret
    tick: ret
    log: reserve 8; release 8; ret
    """
  tasks = "task main\ninterrupt tick 9\ninterrupt spi 2\ninterrupt uart 2"
  expect run(source, tasks) == printed(0, """
    task main: 84 bytes
          20  main is deepest at 0x000000
          20  interrupt at priority 2 enters uart
           8  uart calls log at 0x00000c
          12  log is deepest at 0x000028
          20  interrupt at priority 9 enters tick
           4  tick is deepest at 0x000024
    """)
}

test "an unknown handler makes every task unknown" with scenarios {
  source = "main: halt; light: setsp r; heavy: reserve 99; halt"
  expect run(source, "task main\ninterrupt heavy 1\ninterrupt light 1") == printed(1, """
    task main: unknown, because of light

    problems:
      0x000004 in light: the stack pointer is set from a register
    """)
}

test "an indirect call or jump goes to the worst of its targets" with scenarios {
  source = """
    main: push 1; call r; reserve 4; jump r
    small: ret
    thunk: tail r
    large: reserve 30; release 30; ret
    a: halt
    b: call large; halt
    """
  lists = "targets 0x4 small thunk\ntargets thunk small large\ntargets 0xc a"
  expect run(source, "task main\n{lists}") == printed(0, """
    task main: 42 bytes
           8  main calls thunk at 0x000004
           0  thunk tail-calls large at 0x000014
          34  large is deepest at 0x000018
    """)
  expect run(source, "task main\n{lists} b") == printed(0, """
    task main: 46 bytes
          12  main calls large at 0x000028
          34  large is deepest at 0x000018
    """)
}

test "a target list can make a recursion" with scenarios {
  expect run("main: call r; ret", "task main\ntargets main main") == printed(1, """
    task main: unknown, because of main

    problems:
      0x000000 in main: a recursive call has no limit
    """)
}

test "a recursion's frames are printed once, with how often they repeat" with scenarios {
  source = "walk: push 2; branch out; call visit; out: pop 2; ret; visit: call walk; ret"
  expect run(source, "task walk\nlimit walk 10") == printed(0, """
    task walk: 160 bytes
         108  walk calls visit at 0x000008 (9 x 12)
          36  visit calls walk at 0x000014 (9 x 4)
          12  walk calls visit at 0x000008
           4  visit is deepest at 0x000014
    """)
}

test "frames that may not be one call chain aren't passed off as one" with scenarios {
  source = """
    even: reserve 6; branch a; call odd; a: release 6; ret
    odd: reserve 16; branch b; call even; b: release 16; ret
    """
  expect run(source, "task even\nlimit even 1\nlimit odd 5") == printed(0, """
    task even: 110 bytes
           0  even enters a recursion with several limits, whose frames may not form one chain
         100  odd calls even at 0x00001c (5 x 20)
          10  even is deepest at 0x000000
    """)
}

test "a cycle of tail calls is unknown, and so are paths that meet unevenly" with scenarios {
  source = "ping: tail pong; pong: tail ping; odd: branch a; reserve 4; a: halt"
  expect run(source, "task ping\ntask odd") == printed(1, """
    task ping: unknown, because of ping

    task odd: unknown, because of odd

    problems:
      0x000000 in ping: a recursive call has no limit
      0x000004 in pong: a recursive call has no limit
      0x000010 in odd: two paths meet with different amounts on the stack
    """)
}

test "a mistake in the task file is reported with its line" with scenarios {
  expect run("main: halt", "\ntask mian") == refused("tasks:2: no function is named mian")
}

test "a task file needs a task" with scenarios {
  expect run("main: halt", "") == refused("tasks: there's no task")
}

test "an empty image has no place for a task" with scenarios {
  expect run_files([], "task 0x0") == refused("tasks:1: 0x0 is unaligned or outside the image")
}

test "a missing file is reported" with scenarios {
  expect run_files([], "", each("x tasks", "image x")) == refused("\"x\": no such file or folder")
}

test "both files have to be named" with scenarios {
  expect run_files([], "", "image").exit_code == 2
}

test "a reader that goes away ends the command quietly" with scenarios {
  image = assemble("halt").image.bytes
  scenarios.run(main, autostart: false, files: [("image", image), ("tasks", "task 0x0")], () => {
    process = start_command("image tasks")
    process.close_output()
    expect process.wait_for_exit(1m) == 141
  })
}
