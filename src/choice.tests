// Compares what `--only` prints with the full report, cut down as README.md says.
import random { Rng }
import server/scenarios { CommandResult }
import ./command { run_files }
import ./samples { Assumed, Sample, random_functions, stack_name }

// Keeps the parts of a report that are about stacks with these titles, or these functions.
fn cut_down(report: Str, titles: [Text], functions: [Text]) -> Text {
  var kept = List<Text>()
  for section in report.split_text("\n\n") {
    lines = section.lines()
    if lines[0] is not "sizes:" | "problems:" {
      if titles.has(lines[0].cut(':').0) { kept.push(lines.join("\n")) }
      continue
    }

    wanted = lines[1..].filter(line => {
      subject = line.trim().cut(':').0
      if lines[0] == "sizes:" {
        titles.has(subject)
      } else {
        functions.has(subject.words().list()[2])
      }
    })

    if not wanted.is_empty() { kept.push("{lines[0]}\n{wanted.join("\n")}") }
  }

  kept.join("\n\n") + "\n"
}

// Each stack of a report that gives this exit code, in order, with what's wrong with it.
fn causes_in(report: Str, exit_code: Int) -> List<(Text, Text)> {
  report.lines().filter_map(line => {
    (title, rest) = line.trim().cut_text(": ")
    verdict = try rest
    if exit_code == 4 and verdict.ends_with(" short") {
      ("{title}", "{try verdict.cut_text(", ").1}")
    } else if exit_code == 1 and verdict.starts_with("unknown, because of ") {
      ("{title}", "unknown")
    } else {
      none
    }
  })
}

fn add_reached(callees: [List<Int>], function: Int, edit reached: Set<Text>) {
  if not reached.add("f{function}") { return }
  for callee in callees[function] { add_reached(callees, callee, edit reached) }
}

fn random_few(edit rng: Rng, count: Size) -> List<Int> {
  List.filled_by(count, f => f).filter(_ => rng.below(5) == 0)
}

test "--only prints parts of the full report, and has its exit code with a reason" (seed: u32)
    with scenarios {
  set_time_limit(120s)
  var rng = random.new(seed)

  // Only about one program in ten has a stack that fails while another doesn't.
  for _ in 0..5 { try_choices(edit rng) }
}

fn try_choices(edit rng: Rng) {
  count = 1 + rng.below(8)
  (functions, callees) = random_functions(edit rng, count)
  tasks = List.filled_by(1 + rng.below(5), _ => rng.below(count))
  handlers = random_few(edit rng, count)
  var sample = Sample {
    ..functions,
    tasks: tasks.map(f => "f{f}"),
    handlers: handlers.map(f => ("f{f}", 1 + rng.below(4))),
    limits: List.filled_by(rng.below(count + 1), i => ("f{count - 1 - i}", 2)),
  }

  assumed = random_few(edit rng, count)
  sample.assumed = assumed.map(f => Assumed { function: "f{f}", bytes: 40 })
  sample.stacks = List.filled_by(rng.below(3), i => 2 * (i + 1)).reversed()
  stacks = Set.of(sample.tasks).keys() + sample.stacks.map(start => stack_name(start))
  for name in stacks {
    if rng.below(2) == 0 { sample.sizes.push((name, rng.between(4, 300))) }
  }

  firmware = sample.build()
  var followed = copy callees
  for f in assumed { followed[f].clear() }

  full = run_files(firmware.machine.memory, firmware.task_file)
  several = List.filled_by(1 + rng.below(3), _ => "{stacks[rng.below(stacks.size)]}")
  for chosen in [several] + stacks.map(name => List.filled(1, name)) {
    var options = "", titles = List<Text>()
    for name in chosen {
      if firmware.names.get(name) is some(entry) {
        options.add(if rng.below(2) == 0 { "--only {name} " } else { "--only 0x{entry.hex(1)} " })
        titles.push("task {name}")
      } else {
        options.add("--only {name} ")
        titles.push("stack {name}")
      }
    }

    var reached = Set<Text>()
    for f in handlers + tasks.filter(it => chosen.has("f{it}")) {
      add_reached(followed, f, edit reached)
    }

    result = run_files(firmware.machine.memory, firmware.task_file, "{options}image tasks")
    expect_parts(result, full, titles, reached.keys())
  }
}

fn expect_parts(result: CommandResult, full: CommandResult, titles: [Text], functions: [Text]) {
  causes = causes_in(full.stdout, full.exit_code)
  expect causes.is_empty() == (full.exit_code == 0) and full.stderr == ""

  var stderr = ""
  if causes.first() is some((title, verdict)) and not causes.any(it => titles.has(it.0)) {
    stderr = "stackdepth: {title} isn't shown, and is {verdict}\n"
  }

  stdout = cut_down(full.stdout, titles, functions)
  expect result == CommandResult { exit_code: full.exit_code, stdout, stderr }

  // Whatever the rule for that line, the command never fails without naming a stack that causes it.
  expect result.exit_code == 0
    or not causes_in(result.stdout, result.exit_code).is_empty()
    or causes.any(it => result.stderr.contains("{it.0} "))
}
