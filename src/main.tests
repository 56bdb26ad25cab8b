// These tests run the real main on a simulated machine.
import server/scenarios { CommandResult, run_command }
import ./assembler { assemble }

fn run_files(image: [u8], tasks: [u8], arguments: Str = "image tasks") -> CommandResult {
  var result = CommandResult {}
  scenarios.run(main, autostart: false, files: [("image", image), ("tasks", tasks)], () => {
    result = run_command(arguments)
  })

  result
}

// Every label in the source is given a `function` line, after the lines in `tasks`.
fn run(source: Str, tasks: Str) -> CommandResult {
  assembly = assemble(source)
  names = assembly.labels.map((name, address) => "\nfunction {name} 0x{address.hex(1)}")
  run_files(assembly.image.bytes, tasks + names.join(""))
}

fn printed(exit_code: u8, lines: Str) -> CommandResult {
  CommandResult { exit_code, stdout: "{lines}\n" }
}

fn refused(message: Str) -> CommandResult {
  CommandResult { exit_code: 2, stderr: "stackdepth: {message}\n" }
}

test "each task gets its bound and the chain responsible" with scenarios {
  source = """
    main: push 2; call filter; halt
    filter: push 1; pop 1; tail scale
    scale: reserve 20; release 20; ret
    idle: jump idle
    """
  expect run(source, "task main\ntask idle") == printed(0, """
    task main: 36 bytes
          12  main calls filter at 0x000004
           0  filter tail-calls scale at 0x000014
          24  scale is deepest at 0x000018

    task idle: 4 bytes
           4  idle is deepest at 0x000024
    """)
}

test "an unknown task says why, and doesn't spoil the others" with scenarios {
  source =
    "main: call parse; call r; halt; parse: branch 20; call parse; ret; a: call parse; idle: halt"
  expect run(source, "task main\ntask a\ntask idle") == printed(1, """
    task main: unknown, because of main

    task a: unknown, because of a > parse

    task idle: 4 bytes
           4  idle is deepest at 0x00001c

    problems:
      0x000004 in main: an indirect call or jump has no target list
      0x000010 in parse: a recursive call has no limit
    """)
}

test "a mistake in the task file is reported with its line" with scenarios {
  expect run("main: halt", "\ntask mian") == refused("tasks:2: no function is named mian")
}

test "a task file needs a task" with scenarios {
  expect run("main: halt", "") == refused("tasks: there's no task")
}

test "an empty image has no place for a task" with scenarios {
  expect run_files([], "task 0x0") == refused("tasks:1: 0x0 is unaligned or outside the image")
}

test "a missing file is reported" with scenarios {
  expect run_files([], "", each("x tasks", "image x")) == refused("\"x\": no such file or folder")
}
