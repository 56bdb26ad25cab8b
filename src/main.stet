import cli
import io
import system
import ./allocation { Allocation }
import ./analysis
import ./choice { Choice }
import ./failure { Failure }
import ./isa { Image }
import ./machine
import ./report { Report }
import ./setup { Setup, Stack }
import ./walk

// Bounds each task's stack and each interrupt stack, from a Wren's IMAGE and a file of TASKS.
//
// Exits with 0 if every stack has a bound and every size is enough, 1 if any is unknown,
// 2 if the input can't be used, 3 if the output couldn't be written,
// and 4 if any size is short, even if something is unknown.
// The exit code covers every stack, even those that --only leaves out.
data Options {
  image: cli.File,
  tasks: cli.File,
  only: List<cli.AnyText>,  // show only this task, by name or address, or this interrupt stack
}

Options is cli.Cli { image as "IMAGE", tasks as "TASKS", only as "--only WHAT" }

fn main() -> u8 {
  // Apart from `--help`, only a report can end with 0.
  claim if succeeds and result == 0 { read_image never called or print_report returned 0 }

  options = cli.read<Options>("stackdepth") catch e { return cli.report(e) }
  image = read_image(options.image) catch e { return complain(2, "{e}") }
  tasks = read_setup(options.tasks, image) catch e {
    return match e {
      io.Error(reason) => complain(2, "{reason}")
      setup.Error(mistake) => {
        line = if mistake.line_number is some(number) { ":{number}" } else { "" }
        complain(2, "{options.tasks.text()}{line}: {mistake.message}")
      }
    }
  }

  shown = Choice(tasks, options.only.map(it => it.text())) catch e {
    return complain(2, "{setup.shortened(e.word)} isn't a task or an interrupt stack")
  }

  print_report(image, tasks, shown) catch e {
    return match e {
      walk.TooMuchCode(_) => complain(2, "too much code to follow")
      io.Error(reason) => complain(3, "output was lost: {reason}")
    }
  }
}

fn read_image(file: cli.File) -> Image {
  Image { bytes: io.read(file.path(), max_bytes: isa.max_image_size) }
}

fn read_setup(file: cli.File, image: Image) -> Setup {
  setup.parse(io.read(file.path(), max_bytes: setup.max_file_size), image)
}

spec fn is_enough(image: Image, tasks: Setup, stack: Stack, bytes: Int) -> Bool {
  starts = tasks.interrupt_stacks.keys()
  machine.is_enough(image, tasks.hints, tasks.interrupts, starts, stack, bytes)
}

spec fn are_sizes_enough(image: Image, tasks: Setup, stacks: [Stack]) -> Bool {
  every stack in stacks {
    if tasks.sizes.get(stack) is some(given) { is_enough(image, tasks, stack, given) }
  }
}

// Returns the exit code.
fn print_report(image: Image, tasks: Setup, shown: Choice) -> u8 {
  // A number that's reported under a stack's title is enough for that stack.
  claim before Report.block(_, title, answer) {
    any stack in tasks.stacks() {
      title == tasks.title(stack)
        and if answer is :bounded(chain) { is_enough(image, tasks, stack, chain.bytes) }
    }
  }

  // Exit 0 means that every stack's size is enough, whichever stacks are shown.
  claim if succeeds and result == 0 { are_sizes_enough(image, tasks, tasks.stacks()) }

  stacks = tasks.stacks()
  var outcome: Failure? = none
  io.with_stdout(add => { outcome = write_report(image, tasks, stacks, shown, add) })
  cause = outcome else return 0
  if shown.has(cause.stack) { return cause.exit_code() }

  verdict = match cause.reason {
    :unknown => "unknown"
    :short_by(bytes) => "{bytes} short"
  }

  complain(cause.exit_code(), "{tasks.title(cause.stack)} isn't shown, and is {verdict}")
}

// Returns the stack that gives the exit code, or none if that's 0.
fn write_report(
  image: Image,
  tasks: Setup,
  stacks: [Stack],
  shown: Choice,
  add: fn([u8]) fails io.Error,
) -> Failure? {
  claim if succeeds and result is none { are_sizes_enough(image, tasks, stacks) }

  // Every task is analyzed, shown or not: the exit code covers them all, and they share the limit
  // on searches, so leaving one out could change another's bound.
  found = analysis.analyze(image, tasks)
  report = Report { setup: tasks, functions: found.functions() }
  var is_first_block = true, allocations = List<Allocation>(), failures = List<Failure>()
  for index, stack in stacks {
    invariant if failures.is_empty() { are_sizes_enough(image, tasks, stacks[..index]) }

    bound = if shown.has(stack) {
      answer = found.answer(stack)
      if not is_first_block { add("\n") }
      add(report.block(tasks.title(stack), answer))
      is_first_block = false
      answer.bound()
    } else {
      found.bound(stack)
    }

    if bound is none { failures.push(Failure { stack, reason: :unknown }) }
    if tasks.sizes.get(stack) is some(given) {
      allocation = Allocation { stack, given, bound }
      allocations.push(allocation)
      if allocation.shortfall() is some(bytes) {
        failures.push(Failure { stack, reason: :short_by(bytes) })
      }

      if bound is some(needed) {
        proof machine.more_is_enough(
          image, tasks.hints, tasks.interrupts, found.starts, stack, needed, given,
        )
      }
    }
  }

  add(report.sizes(allocations.filter(it => shown.has(it.stack))))
  add(report.problems(shown.reached_functions(tasks, found.checked)))
  failure.deciding(failures, shown)
}

fn complain(exit_code: u8, message: Str) -> u8 {
  io.report(exit_code, "stackdepth: {system.unquoted_line(message)}")
}
