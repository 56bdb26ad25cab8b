// The proofs are only as good as this description of the processor, so it's compared with the
// emulator, which shares nothing with it.
import random
import ./emulator
import ./samples { Sample, random_bytes, random_code, random_functions, random_kernel }
import ./task_file

const most_steps = 40

// One path through a program, and where the emulator was at its end. That's none after a fault.
data Route { image: Image, hints: Hints, entry: Int, choices: List<Size>, end: emulator.State? }

// The description may give up sooner than the emulator does, since no bound is given if it can.
spec fn ends_alike(path: Route) -> Bool {
  state = run(path.image, path.hints, path.entry, path.choices)
  if state.status is :gone_wrong { return true }
  end = path.end else return false
  state.status is :running
    and state.current.pc == end.pc
    and bytes_used(state) == end.used
    and call_chain(state).map(it => it.entry) == end.chain
}

fn random_path(seed: u32) -> Route {
  tested claim succeeds and ends_alike(result)

  var rng = random.new(seed)
  sample = match rng.below(4) {
    0 => random_bytes(edit rng)
    1 => random_code(edit rng)
    2 => random_kernel(edit rng)
    else => Sample { ..random_functions(edit rng, 3).0, tasks: ["f0"] }
  }

  firmware = sample.build()
  image = Image { bytes: firmware.machine.memory }
  hints = task_file.parse(firmware.task_file, image).hints
  var path = Route { image, hints, entry: firmware.tasks[0], choices: [], end: none }
  var state = emulator.start(path.entry)
  for _ in 0..rng.below(most_steps) {
    ways = firmware.machine.step(state) catch _ {
      path.choices.push(0)
      return path
    }

    if ways.is_empty() { break }
    choice = rng.below(ways.size)
    if ways[choice].pc == emulator.finished { break }

    // An assumed function that doesn't return is asked for more than it may take.
    is_assumed = firmware.machine.assumed.has(state.chain[state.chain.size - 1])
    stays = ways[choice].chain == state.chain
    path.choices.push(if is_assumed and stays { 1 << 32 } else { choice })

    // The description takes a step for the `ret`, and then one for each function that it leaves.
    path.choices.grow_by(max(state.chain.size - ways[choice].chain.size, 0), 0)
    state = ways[choice]
  }

  Route { ..path, end: state }
}

test "the description follows the emulator down a random path" (seed: u32) {
  expect random_path(seed).choices.size <= 2 * most_steps
}
