// Examples of the command line, and of input that the command refuses.
import server/scenarios { start_command }
import ./assembler { assemble }
import ./command { refused, run, run_files }

test "the help gives --only" with scenarios {
  expect run_files([], "", "--help").stdout.contains("--only WHAT")
}

test "the help gives exit 4" with scenarios {
  expect run_files([], "", "--help").stdout.contains("4 if any size is short")
}

test "a mistake in the task file is reported with its line" with scenarios {
  expect run("main: halt", "\ntask mian") == refused("tasks:2: no function is named mian")
}

test "a refusal quotes at most 80 characters of a word" with scenarios {
  character = each("x", "é", "😀")
  (length, ending) = each((80, ""), (81, "..."), (200, "..."))
  (word, quote) = (character.repeat(length), character.repeat(80) + ending)
  expect run("main: halt", "task main\n\n{word}")
    == refused("tasks:3: {quote} isn't a kind of line")
  expect run("main: halt", "task main", "--only {word}")
    == refused("{quote} isn't a task or an interrupt stack")
}

test "a task file that isn't UTF-8 is refused at its first bad line" with scenarios {
  latin_1: [u8] = [0xe9]
  tasks = concat(["task 0x0 # é\r\n\n# caf", latin_1, "\n# ", latin_1])
  expect run_files(assemble("halt").image.bytes, tasks) == refused("tasks:3: it isn't UTF-8 text")
}

test "a handler that a lone CR hides in a comment gets the file refused" with scenarios {
  expect run("main: halt; tick: ret", "\n\ntask main # boots\rinterrupt tick 1")
    == refused("tasks:3: a line has to end with LF, and not just CR")
}

test "a task file needs a task" with scenarios {
  expect run("main: halt", "") == refused("tasks: there's no task")
}

test "an empty image has no place for a task" with scenarios {
  expect run_files([], "task 0x0") == refused("tasks:1: 0x0 is unaligned or outside the image")
}

test "a missing file is reported" with scenarios {
  expect run_files([], "", each("x tasks", "image x")) == refused("\"x\": no such file or folder")
}

test "both files have to be named" with scenarios {
  expect run_files([], "", "image").exit_code == 2
}

test "a reader that goes away ends the command quietly" with scenarios {
  image = assemble("halt").image.bytes
  tasks = "task 0x0{each("", "\nassume 0x0 8\nsize 0x0 4")}"
  scenarios.run(main, autostart: false, files: [("image", image), ("tasks", tasks)], () => {
    process = start_command("image tasks")
    process.close_output()
    expect process.wait_for_exit(1m) == 141
  })
}
