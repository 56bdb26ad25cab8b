// Examples of `--only`. choice.tests tries it on random programs.
import server/scenarios
import ./assembler { assemble }
import ./command { printed, printed_with_reason, refused, run, run_files }
import ./sources { kernel, kernel_core }

const kernel_tasks = """
  task control\ntask idle\nassume yield 36\ninterrupt uart 2\ninterrupt adc 3\nstack irq from 2
  """

const irq_block = """
  stack irq: 132 bytes
         0  interrupt at priority 2 enters uart
        20  uart calls parse at 0x000038
        64  parse is deepest at 0x000018
        20  interrupt at priority 3 enters adc
        28  adc is deepest at 0x000044
  """

const four_tasks =
  "control: reserve 8; halt; boot: setsp r; idle: reserve 28; halt; log: reserve 60; halt"

const control_block = "task control: 12 bytes\n      12  control is deepest at 0x000000"

test "--only shows a task's block and its size" with scenarios {
  tasks = "{kernel_tasks}\nsize control 128\nsize idle 64\nsize irq 132"
  expect run(kernel, tasks, "--only control") == printed(0, """
    task control: 96 bytes
          12  control calls parse at 0x000004
          64  parse is deepest at 0x000018
          20  interrupt leaves for another stack

    sizes:
      task control: 128 given, 32 spare
    """)
}

test "--only leaves out the sizes if no chosen stack has one" with scenarios {
  expect run(kernel, "{kernel_tasks}\nsize control 128", "--only irq") == printed(0, irq_block)
}

test "chosen stacks come in the usual order, however often they're chosen" with scenarios {
  tasks = "{kernel_tasks}\nsize control 128\nsize idle 56\nsize irq 132"
  expect run(kernel, tasks, "--only irq --only 0x10 --only idle") == printed(4, """
    task idle: 60 bytes
           4  idle calls yield at 0x000010
          36  yield is assumed
          20  interrupt leaves for another stack

    {irq_block}

    sizes:
      task idle: 56 given, 4 short
      stack irq: 132 given, 0 spare
    """)
}

test "a task is chosen by any of its names, and keeps both blocks if it's listed twice"
    with scenarios {
  name = each("sleep", "-sleep")
  tasks = """
    function idle 0x10\nfunction yield 0x24\nfunction adc 0x44\nfunction {name} 0x10
    task idle\ntask 0x0\ntask {name}\nassume yield 36\ninterrupt adc 1
    """
  block = """
    task idle: 88 bytes
           4  idle calls yield at 0x000010
          36  yield is assumed
          20  interrupt at priority 1 enters adc
          28  adc is deepest at 0x000044
    """
  expect run_files(assemble(kernel).image.bytes, tasks, "--only {name} image tasks")
    == printed(0, "{block}\n\n{block}")
}

test "a stack that isn't shown still counts toward the exit code" with scenarios {
  expect run(kernel, "{kernel_tasks}\nsize idle 59", "--only irq")
    == printed_with_reason(4, irq_block, "task idle isn't shown, and is 1 short")
  expect run(kernel, "{kernel_tasks}\nsize idle 60", "--only irq") == printed(0, irq_block)
  expect run(kernel, "{kernel_tasks}\nsize irq 131", "--only idle").exit_code == 4
  expect run(kernel, "{kernel_tasks}\ntask boot\nsize boot 64", "--only idle").exit_code == 1
}

test "if no shown stack gives the exit code, the first that does is named" with scenarios {
  tasks = "task control\ntask boot\ntask idle\ntask log"
  expect run(four_tasks, "{tasks}\nsize log 32\nsize idle 28\nsize control 16", "--only control")
    == printed_with_reason(
      4,
      "{control_block}\n\nsizes:\n  task control: 16 given, 4 spare",
      "task idle isn't shown, and is 4 short",
    )
  expect run(four_tasks, "task control\ntask idle\ntask boot", "--only control")
    == printed_with_reason(1, control_block, "task boot isn't shown, and is unknown")
}

test "a shown stack that's unknown doesn't explain exit 4" with scenarios {
  result = run(kernel, "{kernel_tasks}\ntask boot\nsize irq 100", "--only boot")
  expect result.exit_code == 4
  expect result.stderr == "stackdepth: stack irq isn't shown, and is 32 short\n"
}

test "an interrupt stack that isn't shown is named after the whole report" with scenarios {
  source = "boot: setsp r; uart: reserve 28; release 28; ret"
  tasks = "task boot\ninterrupt uart 2\nstack irq from 2\nsize irq 24\nsize boot 64"
  report = """
    task boot: unknown, because of boot

    sizes:
      task boot: 64 given, unknown

    problems:
      0x000000 in boot: the stack pointer is set from a register
    """
  expect run(source, tasks, "--only boot")
    == printed_with_reason(4, report, "stack irq isn't shown, and is 8 short")
}

test "no other stack is named if a shown one gives the exit code" with scenarios {
  (tasks, exit_code): (Str, u8) = each(
    ("task boot\ntask idle\ntask log\nsize idle 4\nsize log 4", 4),
    ("task boot\ntask log\ninterrupt boot 1", 1),
  )
  result = run(four_tasks, tasks, "--only log")
  expect result.exit_code == exit_code and result.stderr == ""
}

test "--only leaves out another task's problem, even at the same address" with scenarios {
  expect run(kernel, "task control\ntask boot", "--only boot") == printed(1, """
    task boot: unknown, because of boot

    problems:
      0x000028 in boot: the stack pointer is set from a register
    """)
}

test "--only gives an unknown task its size and its problems" with scenarios {
  source = "{kernel_core}\nboot: call r; ret"
  expect run(source, "task control\ntask boot\nsize boot 64", "--only boot") == printed(1, """
    task boot: unknown, because of boot

    sizes:
      task boot: 64 given, unknown

    problems:
      0x000050 in boot: an indirect call or jump has no target list
    """)
}

test "--only leaves out the problems if only other tasks have any" with scenarios {
  expect run(kernel, "{kernel_tasks}\ntask boot", "--only irq")
    == printed_with_reason(1, irq_block, "task boot isn't shown, and is unknown")
}

test "--only shows a handler's problems, whichever stack is chosen" with scenarios {
  (kind, name) = each(("stack", "irq"), ("stack", "nmi"), ("task", "parse"))
  tasks = "task boot\ntask parse\ninterrupt idle 2\nstack irq from 2\nstack nmi from 9"
  expect run(kernel, tasks, "--only {name}") == printed(1, """
    {kind} {name}: unknown, because of idle > yield

    problems:
      0x000028 in yield: the stack pointer is set from a register
    """)
}

test "--only shows all that a task can reach, but nothing behind an assumed function"
    with scenarios {
  source = """
    far: word 0
    main: call r; call rom; call near; halt
    thunk: tail far
    near: branch out; call near; out: ret
    rom: call other; ret
    other: setsp r
    """
  tasks = "task other\ntask main\ntargets main thunk near\nassume rom 8"
  expect run(source, tasks, "--only main") == printed(1, """
    task main: unknown, because of main > near

    problems:
      0x000000 in far: the word isn't an instruction
      0x00001c in near: a recursive call has no limit
    """)
}

test "--only refuses anything but a task or an interrupt stack" with scenarios {
  what = each("uart", "0x34", "parse", "Idle", "2", "0x", "0x11", "0x1000", "-x", "é", "")
  expect run(kernel, kernel_tasks, "--only control --only={what} --only adc")
    == refused("{what} isn't a task or an interrupt stack")
}

test "--only hides no mistake in the task file" with scenarios {
  expect run(kernel, "size idle 3\n{kernel_tasks}", "--only {each("control", "uart")}")
    == refused("tasks:1: a number of bytes has to be from 4 to 4294967295")
}
