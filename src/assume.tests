// Examples of assumed functions, including those that never return.
import server/scenarios
import ./command { printed, run }
import ./sources { folded, kernel }

test "a context switch that's assumed is one frame" with scenarios {
  expect run(kernel, "task control\ntask idle\nassume yield 36") == printed(0, """
    task control: 76 bytes
          12  control calls parse at 0x000004
          64  parse is deepest at 0x000018

    task idle: 40 bytes
           4  idle calls yield at 0x000010
          36  yield is assumed
    """)
}

test "a task, a handler or any callee can be assumed, and then joins no recursion" with scenarios {
  source = """
    main: call yield; call r; halt
    walk: reserve 12; call visit; release 12; ret
    visit: reserve 100; branch out; call walk; out: release 100; ret
    yield: setsp r
    rom: word 0
    """
  tasks = "task main\ntask rom\ninterrupt yield 1\ntargets 0x4 rom walk"
  hints = "assume visit 500\nassume yield 4\nassume 0x34 48\n{each("", "limit visit 3")}"
  expect run(source, "{tasks}\n{hints}") == printed(0, """
    task main: 544 bytes
           4  main calls walk at 0x000004
          16  walk calls visit at 0x000010
         500  visit is assumed
          20  interrupt at priority 1 enters yield
           4  yield is assumed

    task rom: 72 bytes
          48  rom is assumed
          20  interrupt at priority 1 enters yield
           4  yield is assumed
    """)
}

test "an assumption by name holds for every name of its address" with scenarios {
  expect run("{folded}; main: call a; halt", "task main\nassume b 100") == printed(0, """
    task main: 104 bytes
           4  main calls a at 0x000014
         100  a is assumed
    """)
}

test "an assumed function may return, even if its code doesn't" with scenarios {
  source = "main: call {each("stop", "thunk")}; reserve 50; halt; thunk: tail stop; stop: halt"
  expect run(source, "task main\nassume stop 8") == printed(0, """
    task main: 54 bytes
          54  main is deepest at 0x000004
    """)
}

test "what comes after a function that never returns isn't paid for" with scenarios {
  source = "panic: halt; small: call panic; big: reserve 1024; halt"
  expect run(source, "task small\nassume panic 4 noreturn") == printed(0, """
    task small: 8 bytes
           4  small calls panic at 0x000004
           4  panic is assumed
    """)
}

test "noreturn holds through a tail call, but another listed target may still return"
    with scenarios {
  source = """
    panic: setsp r
    fail: tail panic
    ok: ret
    small: branch bad; call panic; reserve 512; halt; bad: reserve 8; call fail
    big: call r; reserve 1024; halt
    """
  tasks = "task small\ntask big\nassume panic 12 noreturn\ntargets 0x24 panic ok\nsize small 64"
  expect run(source, tasks) == printed(0, """
    task small: 24 bytes
          12  small calls fail at 0x000020
           0  fail tail-calls panic at 0x000004
          12  panic is assumed

    task big: 1028 bytes
        1028  big is deepest at 0x000028

    sizes:
      task small: 64 given, 40 spare
    """)
}

test "a jump into the code of a function that never returns is followed too" with scenarios {
  source = "main: call stop; reserve 50; halt; stop: jump panic; panic: ret"
  expect run(source, "task main\nassume panic 4 noreturn") == printed(0, """
    task main: 54 bytes
          54  main is deepest at 0x000004
    """)
}

test "a jump into an assumed function's code is followed" with scenarios {
  expect run(kernel, "task boot\ntask tick\nassume yield 36") == printed(1, """
    task boot: unknown, because of boot

    task tick: 36 bytes
           0  tick tail-calls yield at 0x000050
          36  yield is assumed

    problems:
      0x000028 in boot: the stack pointer is set from a register
    """)
}
