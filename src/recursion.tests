// Examples of recursions, with one limit or several.
import server/scenarios
import ./command { printed, refused, run }
import ./sources { even_and_odd, folded }

const parser = """
  main: call expr; halt
  expr: reserve 16; call term; release 16; ret
  term: reserve 16; call factor; release 16; ret
  factor: reserve 32; branch out; call expr; out: release 32; ret
  """

test "a target list can make a recursion" with scenarios {
  expect run("main: call r; ret", "task main\ntargets main main") == printed(1, """
    task main: unknown, because of main

    problems:
      0x000000 in main: a recursive call has no limit
    """)
}

test "a recursion's frames are printed once, with how often they repeat" with scenarios {
  source = "walk: push 2; branch out; call visit; out: pop 2; ret; visit: call walk; ret"
  expect run(source, "task walk\nlimit walk 10") == printed(0, """
    task walk: 160 bytes
         108  walk calls visit at 0x000008 (9 x 12)
          36  visit calls walk at 0x000014 (9 x 4)
          12  walk calls visit at 0x000008
           4  visit is deepest at 0x000014
    """)
}

test "a limit on one of two folded functions isn't trusted for the other" with scenarios {
  expect run(folded, "task b\nlimit {each("a", "b")} 2")
    == refused("tasks:2: give this limit by address")
}

test "a limit by address counts appearances under every name" with scenarios {
  expect run(folded, "task b\nlimit 0x0 3") == printed(0, """
    task a: 60 bytes
          40  a calls a at 0x000008 (2 x 20)
          20  a is deepest at 0x000000
    """)
}

test "a second limit that's true doesn't spoil the answer" with scenarios {
  expect run(parser, "task main\nlimit expr 8\nlimit term 100") == printed(0, """
    task main: 612 bytes
           4  main calls expr at 0x000000
         160  expr calls term at 0x00000c (8 x 20)
         160  term calls factor at 0x00001c (8 x 20)
         252  factor calls expr at 0x000030 (7 x 36)
          36  factor is deepest at 0x000028
    """)
}

test "a recursion with one limit keeps its rounds apart from its exit, whatever its size"
    with scenarios {
  expect run(parser, "task main\nlimit expr 1000000") == printed(0, """
    task main: 76000004 bytes
           4  main calls expr at 0x000000
    19999980  expr calls term at 0x00000c (999999 x 20)
    19999980  term calls factor at 0x00001c (999999 x 20)
    35999964  factor calls expr at 0x000030 (999999 x 36)
          20  expr calls term at 0x00000c
          20  term calls factor at 0x00001c
          36  factor is deepest at 0x000028
    """)
}

test "a chain keeps several limits at once, from where it enters the recursion" with scenarios {
  expect run(even_and_odd, "task even\ntask odd\nlimit even 1\nlimit odd 5") == printed(0, """
    task even: 30 bytes
          10  even calls odd at 0x000008
          20  odd is deepest at 0x000014

    task odd: 50 bytes
          20  odd calls even at 0x00001c
          10  even calls odd at 0x000008
          20  odd is deepest at 0x000014
    """)
}

test "calls are listed in the order in which the chain first makes them" with scenarios {
  source = """
    value: reserve 4; branch a; call object; jump b; a: branch b; call array; b: release 4; ret
    object: reserve 20; branch c; call value; c: call string; release 20; ret
    array: reserve 12; branch d; call value; d: release 12; ret
    string: reserve 60; release 60; ret
    """
  expect run(source, "task value\nlimit object 1\nlimit array 3") == printed(0, """
    task value: 168 bytes
          24  value calls array at 0x000014 (3 x 8)
          48  array calls value at 0x000040 (3 x 16)
           8  value calls object at 0x000008
          24  object calls string at 0x00002c
          64  string is deepest at 0x00004c
    """)
}

test "a handler's chain keeps several limits too, and its tail calls count" with scenarios {
  source = """
    idle: halt
    uart: call scan; ret
    scan: reserve 8; branch out; call skip; out: release 8; ret
    skip: tail scan
    """
  expect run(source, "task idle\ninterrupt uart 3\nlimit scan 9\nlimit skip 2") == printed(0, """
    task idle: 64 bytes
           4  idle is deepest at 0x000000
          20  interrupt at priority 3 enters uart
           4  uart calls scan at 0x000004
          24  scan calls skip at 0x000014 (2 x 12)
           0  skip tail-calls scan at 0x000020 (2 x 0)
          12  scan is deepest at 0x00000c
    """)
}

test "a target that's listed twice is one call, but one in shared code is each caller's own"
    with scenarios {
  source = """
    hub: branch out; call r; out: ret
    light: reserve 4; jump again
    heavy: reserve 8
    again: call hub; halt
    """
  hints = "targets 0x4 light heavy light\nlimit light 2\nlimit heavy 1"
  expect run(source, "task heavy\n{hints}") == printed(0, """
    task heavy: 40 bytes
          12  heavy calls hub at 0x000018
           8  hub calls light at 0x000004 (2 x 4)
          16  light calls hub at 0x000018 (2 x 8)
           4  hub is deepest at 0x000000
    """)
}

test "a recursion with a size of 1,000,000 gets the real chain" with scenarios {
  expect run(even_and_odd, "task even\nlimit even 499\nlimit odd 999") == printed(0, """
    task even: 14970 bytes
        4990  even calls odd at 0x000008 (499 x 10)
        9960  odd calls even at 0x00001c (498 x 20)
          20  odd is deepest at 0x000014
    """)
}

test "frames that may not be one call chain aren't passed off as one" with scenarios {
  expect run(even_and_odd, "task even\nlimit even 499\nlimit odd 1000") == printed(0, """
    task even: 24990 bytes
           0  even enters a recursion with several limits, whose frames may not form one chain
        4980  even calls odd at 0x000008 (498 x 10)
       20000  odd calls even at 0x00001c (1000 x 20)
          10  even is deepest at 0x000000
    """)
}

test "a cycle of tail calls is unknown, and so are paths that meet unevenly" with scenarios {
  source = "ping: tail pong; pong: tail ping; odd: branch a; reserve 4; a: halt"
  expect run(source, "task ping\ntask odd") == printed(1, """
    task ping: unknown, because of ping

    task odd: unknown, because of odd

    problems:
      0x000000 in ping: a recursive call has no limit
      0x000004 in pong: a recursive call has no limit
      0x000010 in odd: two paths meet with different amounts on the stack
    """)
}
