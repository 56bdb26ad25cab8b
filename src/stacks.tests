// Examples of interrupt stacks and of sizes.
import server/scenarios
import ./command { printed, refused, run }
import ./sources { kernel }

test "each interrupt stack gets a block, and pays only for the interrupts that come on it"
    with scenarios {
  tasks = """
    task idle\nassume yield 36\ninterrupt adc 2\ninterrupt uart 2\ninterrupt fault 9
    stack top from 255\nstack nmi from 9\nstack irq from 1\nstack fast from 3
    """
  expect run(kernel, "{tasks}\nsize irq 103\nsize top 4") == printed(4, """
    task idle: 60 bytes
           4  idle calls yield at 0x000010
          36  yield is assumed
          20  interrupt leaves for another stack

    stack irq: 104 bytes
           0  interrupt at priority 2 enters uart
          20  uart calls parse at 0x000038
          64  parse is deepest at 0x000018
          20  interrupt leaves for another stack

    stack fast: 0 bytes

    stack nmi: 12 bytes
           0  interrupt at priority 9 enters fault
          12  fault is deepest at 0x000054

    stack top: 0 bytes

    sizes:
      stack irq: 103 given, 1 short
      stack top: 4 given, 4 spare
    """)
}

test "an unknown handler makes every stack unknown, even an empty one" with scenarios {
  tasks = "task parse\ninterrupt adc 1\ninterrupt tick 2\nstack irq from 2\nstack nmi from 9"
  expect run(kernel, "{tasks}\nsize parse 4\nsize irq 512") == printed(1, """
    task parse: unknown, because of tick > yield

    stack irq: unknown, because of tick > yield

    stack nmi: unknown, because of tick > yield

    sizes:
      task parse: 4 given, unknown
      stack irq: 512 given, unknown

    problems:
      0x000028 in yield: the stack pointer is set from a register
    """)
}

test "two stacks can't start from the same priority" with scenarios {
  expect run(kernel, "\ntask parse\nstack irq from 2\nstack fast from 2")
    == refused("tasks:4: stack irq already starts from priority 2")
}

test "sizes are compared in the order of the blocks" with scenarios {
  tasks = """
    size irq 256\nsize 0x10 128\nsize control 152\ntask control\ntask idle
    interrupt tick 1\ninterrupt uart 2\ninterrupt adc 3\nassume yield 36\nstack irq from 2
    """
  expect run(kernel, tasks) == printed(0, """
    task control: 152 bytes
          12  control calls parse at 0x000004
          64  parse is deepest at 0x000018
          20  interrupt at priority 1 enters tick
           0  tick tail-calls yield at 0x000050
          36  yield is assumed
          20  interrupt leaves for another stack

    task idle: 116 bytes
           4  idle calls yield at 0x000010
          36  yield is assumed
          20  interrupt at priority 1 enters tick
           0  tick tail-calls yield at 0x000050
          36  yield is assumed
          20  interrupt leaves for another stack

    stack irq: 132 bytes
           0  interrupt at priority 2 enters uart
          20  uart calls parse at 0x000038
          64  parse is deepest at 0x000018
          20  interrupt at priority 3 enters adc
          28  adc is deepest at 0x000044

    sizes:
      task control: 152 given, 0 spare
      task idle: 128 given, 12 spare
      stack irq: 256 given, 124 spare
    """)
}

test "a short stack outranks an unknown task, which affects only its own block" with scenarios {
  tasks = "task boot\ntask idle\nassume yield 36\ninterrupt adc 1\nstack irq from 2"
  expect run(kernel, "{tasks}\nsize idle 64\nsize boot 64") == printed(4, """
    task boot: unknown, because of boot

    task idle: 88 bytes
           4  idle calls yield at 0x000010
          36  yield is assumed
          20  interrupt at priority 1 enters adc
          28  adc is deepest at 0x000044

    stack irq: 0 bytes

    sizes:
      task boot: 64 given, unknown
      task idle: 64 given, 24 short

    problems:
      0x000028 in boot: the stack pointer is set from a register
    """)
}

test "a task that's listed twice has its size compared twice" with scenarios {
  source = "main: push 1; call stop; word 0; stop: halt"
  spare = each(0, 1)
  expect run(source, "task main\ntask 0x0\nsize main {12 + spare}") == printed(0, """
    task main: 12 bytes
           8  main calls stop at 0x000004
           4  stop is deepest at 0x00000c

    task main: 12 bytes
           8  main calls stop at 0x000004
           4  stop is deepest at 0x00000c

    sizes:
      task main: {12 + spare} given, {spare} spare
      task main: {12 + spare} given, {spare} spare
    """)
}

test "a handler can't be given a size" with scenarios {
  expect run(kernel, "\n\ntask parse\ninterrupt adc 1\nsize adc 64")
    == refused("tasks:5: adc isn't a task or an interrupt stack")
}
