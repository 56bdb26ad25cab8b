import cli
import io
import system
import ./analysis
import ./isa { Image }
import ./machine
import ./report { Report }
import ./setup { Setup, Stack }
import ./walk

// Bounds each task's stack use, from a Wren processor's IMAGE and a file of TASKS.
//
// Exits with 0 if every stack has a bound, 1 if any is unknown, and 2 if the input can't be used.
data Options { image: cli.File, tasks: cli.File }

Options is cli.Cli { image as "IMAGE", tasks as "TASKS" }

fn main() -> u8 {
  options = cli.read<Options>("stackdepth") catch e { return cli.report(e) }
  image = read_image(options.image) catch e { return complain(2, "{e}") }
  tasks = read_setup(options.tasks, image) catch e {
    return match e {
      io.Error(reason) => complain(2, "{reason}")
      setup.Error(mistake) => {
        line = if mistake.line_number is some(number) { ":{number}" } else { "" }
        complain(2, "{options.tasks.text()}{line}: {mistake.message}")
      }
    }
  }

  is_bounded = print_report(image, tasks) catch e {
    return match e {
      walk.TooMuchCode(_) => complain(2, "too much code to follow")
      io.Error(reason) => complain(3, "output was lost: {reason}")
    }
  }

  if is_bounded { 0 } else { 1 }
}

fn read_image(file: cli.File) -> Image {
  Image { bytes: io.read(file.path(), max_bytes: isa.max_image_size) }
}

fn read_setup(file: cli.File, image: Image) -> Setup {
  setup.parse(io.read_text(file.path()), image)
}

spec fn is_enough(image: Image, tasks: Setup, stack: Stack, bytes: Int) -> Bool {
  starts = tasks.interrupt_stacks.keys()
  machine.is_enough(image, tasks.hints, tasks.interrupts, starts, stack, bytes)
}

// Returns whether every stack has a bound.
fn print_report(image: Image, tasks: Setup) -> Bool {
  // A number that's reported under a stack's title is enough for that stack.
  claim before Report.block(_, title, answer) {
    any stack in tasks.stacks() {
      title == tasks.title(stack)
        and if answer is :bounded(chain) { is_enough(image, tasks, stack, chain.bytes) }
    }
  }

  found = analysis.analyze(image, tasks)
  report = Report { setup: tasks, functions: found.functions() }
  var is_bounded = true
  io.with_stdout(add => {
    for index, stack in tasks.stacks() {
      answer = found.answer(stack)
      if answer is :unknown(_) { is_bounded = false }
      if index > 0 { add("\n") }
      add(report.block(tasks.title(stack), answer))
    }

    add(report.problems())
  })

  is_bounded
}

fn complain(exit_code: u8, message: Str) -> u8 {
  io.report(exit_code, "stackdepth: {system.unquoted_line(message)}")
}
