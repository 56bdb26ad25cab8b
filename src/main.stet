import cli
import io
import system
import ./analysis { Analysis }
import ./choice { Choice }
import ./isa { Image }
import ./machine
import ./outcome { Outcome }
import ./report { Report }
import ./setup { Setup, Stack }
import ./task_file
import ./walk

// Bounds each task's stack and each interrupt stack, from a Wren's IMAGE and a file of TASKS.
//
// Exits with 0 if every stack has a bound and every size is enough, 1 if any is unknown,
// 2 if the input can't be used, 3 if the output couldn't be written,
// and 4 if any size is short, even if something is unknown.
// The exit code covers every stack, even those that --only leaves out.
data Options {
  image: cli.File,
  tasks: cli.File,
  only: List<cli.AnyText>,  // show only this task, by name or address, or this interrupt stack
}

Options is cli.Cli { image as "IMAGE", tasks as "TASKS", only as "--only WHAT" }

fn main() -> u8 {
  // Apart from `--help`, only a report can end with 0.
  claim if succeeds and result == 0 { read_image never called or check_stacks returned 0 }

  options = cli.read<Options>("stackdepth") catch e { return cli.report(e) }
  image = read_image(options.image) catch e { return complain(2, "{e}") }
  setup = read_setup(options.tasks, image) catch e {
    return match e {
      io.Error(reason) => complain(2, "{reason}")
      task_file.Error(mistake) => {
        line = if mistake.line_number is some(number) { ":{number}" } else { "" }
        complain(2, "{options.tasks.text()}{line}: {mistake.message}")
      }
    }
  }

  shown = Choice(setup, options.only.map(it => it.text())) catch e {
    return complain(2, "{task_file.shortened(e.word)} isn't a task or an interrupt stack")
  }

  check_stacks(image, setup, shown) catch e {
    return match e {
      walk.TooMuchCode(_) => complain(2, "too much code to follow")
      io.Error(reason) => complain(3, "output was lost: {reason}")
    }
  }
}

fn read_image(file: cli.File) -> Image {
  Image { bytes: io.read(file.path(), max_bytes: isa.max_image_size) }
}

fn read_setup(file: cli.File, image: Image) -> Setup {
  task_file.parse(io.read(file.path(), max_bytes: task_file.max_file_size), image)
}

spec fn is_enough(image: Image, setup: Setup, stack: Stack, bytes: Int) -> Bool {
  starts = setup.interrupt_stacks.keys()
  machine.is_enough(image, setup.hints, setup.interrupts, starts, stack, bytes)
}

spec fn are_sizes_enough(image: Image, setup: Setup, stacks: [Stack]) -> Bool {
  every stack in stacks {
    if setup.sizes.get(stack) is some(given) { is_enough(image, setup, stack, given) }
  }
}

// Prints the report, and returns the exit code.
fn check_stacks(image: Image, setup: Setup, shown: Choice) -> u8 {
  // A number that's reported under a stack's title is enough for that stack.
  claim before Report.block(_, title, answer) {
    any stack in setup.stacks() {
      title == setup.title(stack)
        and if answer is :bounded(chain) { is_enough(image, setup, stack, chain.bytes) }
    }
  }

  // Exit 0 means that every stack's size is enough, whichever stacks are shown.
  claim if succeeds and result == 0 { are_sizes_enough(image, setup, setup.stacks()) }

  // Every task is analyzed, shown or not: the exit code covers them all, and they share the limit
  // on searches, so leaving one out could change another's bound.
  found = analysis.analyze(image, setup)
  outcomes = judge_stacks(setup, found)
  report = Report { setup, functions: found.functions() }
  print_report(report, found, outcomes, shown)

  cause = outcome.deciding(outcomes, shown) else return 0
  if shown.has(cause.stack) { return cause.exit_code() }
  complain(cause.exit_code(), report.not_shown(cause))
}

fn judge_stacks(setup: Setup, found: Analysis) -> List<Outcome> {
  proved require identical(found.checked.hints, setup.hints)
  proved require found.sources == setup.interrupts, found.starts == setup.interrupt_stacks.keys()
  spec image = found.checked.image
  claim if every it in result { it.exit_code() == 0 } {
    are_sizes_enough(image, setup, setup.stacks())
  }

  stacks = setup.stacks()
  var outcomes = List<Outcome>()
  for index, stack in stacks {
    invariant if every it in outcomes { it.exit_code() == 0 } {
      are_sizes_enough(image, setup, stacks[..index])
    }

    // With millions of tasks, it pays not to look up a bound that can't give an outcome.
    given = setup.sizes.get(stack)
    if given is none and not found.checked.bounds.is_any_unknown() { continue }

    bound = found.bound(stack)
    if outcome.judge(stack, bound, given) is some(it) { outcomes.push(it) }
    if bound is some(needed) and given is some(size) {
      proof machine.more_is_enough(
        image, setup.hints, setup.interrupts, found.starts, stack, needed, size,
      )
    }
  }

  outcomes
}

fn print_report(report: Report, found: Analysis, outcomes: [Outcome], shown: Choice) {
  setup = report.setup
  io.with_stdout(add => {
    for index, stack in setup.stacks().filter(it => shown.has(it)) {
      if index > 0 { add("\n") }
      add(report.block(setup.title(stack), found.answer(stack)))
    }

    add(report.sizes(outcomes.filter(it => shown.has(it.stack))))
    add(report.problems(shown.reached_functions(setup, found.checked)))
  })
}

fn complain(exit_code: u8, message: Str) -> u8 {
  io.report(exit_code, "stackdepth: {system.unquoted_line(message)}")
}
