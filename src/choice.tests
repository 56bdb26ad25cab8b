// Compares what `--only` prints with the full report, cut down as README.md says.
import random { Rng }
import server/scenarios { CommandResult }
import ./main
import ./samples { Sample, random_functions }

// Keeps the parts of a report that are about stacks with these titles, or these functions.
fn cut_down(report: Str, titles: [Text], functions: [Text]) -> Text {
  var kept = List<Text>()
  for section in report.split_text("\n\n") {
    lines = section.lines()
    if lines[0] is not "sizes:" | "problems:" {
      if titles.has(lines[0].cut(':').0) { kept.push(lines.join("\n")) }
      continue
    }

    wanted = lines[1..].filter(line => {
      subject = line.trim().cut(':').0
      if lines[0] == "sizes:" {
        titles.has(subject)
      } else {
        functions.has(subject.words().list()[2])
      }
    })

    if not wanted.is_empty() { kept.push("{lines[0]}\n{wanted.join("\n")}") }
  }

  kept.join("\n\n") + "\n"
}

fn add_reached(callees: [List<Int>], function: Int, edit reached: Set<Text>) {
  if not reached.add("f{function}") { return }
  for callee in callees[function] { add_reached(callees, callee, edit reached) }
}

fn random_few(edit rng: Rng, count: Size) -> List<Int> {
  List.filled_by(count, f => f).filter(_ => rng.below(5) == 0)
}

test "--only prints parts of the full report, and has its exit code" (seed: u32) with scenarios {
  var rng = random.new(seed)
  count = 1 + rng.below(8)
  (functions, callees) = random_functions(edit rng, count)
  tasks = List.filled_by(1 + rng.below(5), _ => rng.below(count))
  handlers = random_few(edit rng, count)
  var firmware = Sample {
    ..functions,
    tasks: tasks.map(f => "f{f}"),
    handlers: handlers.map(f => ("f{f}", 1 + rng.below(4))),
    limits: List.filled_by(rng.below(count + 1), i => ("f{count - 1 - i}", 2)),
  }.build()

  assumed = random_few(edit rng, count)
  for f in assumed { firmware.task_file.add("assume f{f} 40\n") }
  var stacks = Set.of(tasks.map(f => "f{f}")).keys()
  for start in reverse 1..1 + rng.below(3) {
    firmware.task_file.add("stack s{start} from {2 * start}\n")
    stacks.push("s{start}")
  }

  for name in stacks {
    if rng.below(2) == 0 {
      firmware.task_file.add("size {name} {rng.between(4, 300)}\n")
    }
  }

  chosen = List.filled_by(1 + rng.below(3), _ => "{stacks[rng.below(stacks.size)]}")
  var options = "", titles = List<Text>()
  for name in chosen {
    if firmware.names.get(name) is some(entry) {
      options.add(if rng.below(2) == 0 { "--only {name} " } else { "--only 0x{entry.hex(1)} " })
      titles.push("task {name}")
    } else {
      options.add("--only {name} ")
      titles.push("stack {name}")
    }
  }

  var followed = copy callees, reached = Set<Text>()
  for f in assumed { followed[f].clear() }
  for f in handlers + tasks.filter(it => chosen.has("f{it}")) {
    add_reached(followed, f, edit reached)
  }

  full = main.run_files(firmware.machine.memory, firmware.task_file)
  expect main.run_files(firmware.machine.memory, firmware.task_file, "{options}image tasks")
    == CommandResult {
      exit_code: full.exit_code,
      stdout: cut_down(full.stdout, titles, reached.keys()),
    }
}
