// Compares the code that the walk follows with a slow model of what can be reached. The walk's own
// check only asks that it follows enough. If it followed more, sound code could be blamed or paid
// for, and the image refused.
import random
import ./emulator { Machine }
import ./isa { Image, Target }
import ./samples { random_kernel }
import ./task_file
import ./walk

const programs_per_seed = 50

// Functions are given by their entries, and a place is a function and an address that it gets to.
data Reach { functions: Set<Int>, places: Set<(Int, Int)> = Set(), returning: Set<Int> = Set() }

// Goes over all that it has found until there's nothing new. It takes no notice of the stack.
fn reach_from(machine: Machine, entries: [Int]) -> Reach {
  image = Image { bytes: machine.memory }
  var reach = Reach { functions: Set.of(entries) }
  loop {
    before = copy reach
    for function in before.functions {
      if not machine.assumed.has(function) {
        _ = reach.places.add((function, function))
      } else if not machine.never_return.has(function) {
        _ = reach.returning.add(function)
      }
    }

    for (function, address) in before.places {
      for next in reach.step(machine, image, function, address) {
        if image.has_word(next) { _ = reach.places.add((function, next)) }
      }
    }

    if reach == before { return reach }
  }
}

// Notes the instruction's callees and whether it returns, and gives the addresses that come next.
fn Reach.step(edit self, machine: Machine, image: Image, function: Int, address: Int) -> List<Int> {
  instruction = image.fetch(address) else return []
  var callees = List<Int>()
  if instruction is :call(target) | :tail_call(target) {
    callees = destinations(machine, address, target).filter(it => image.has_word(it))
  }

  @functions.extend(callees)
  comes_back = callees.any(it => @returning.has(it))
  if instruction is :ret or (instruction is :tail_call(_) and comes_back) {
    _ = @returning.add(function)
  }

  match instruction {
    :work | :grow(_) | :shrink(_) => [address + 4]
    :branch(destination) => [address + 4, destination]
    :jump(target) => destinations(machine, address, target)
    :call(_) if comes_back => [address + 4]
    :call(_) | :tail_call(_) | :ret | :halt | :set_stack_pointer => []
  }
}

fn destinations(machine: Machine, site: Int, target: Target) -> List<Int> {
  if target is :direct(address) { [address] } else { machine.targets.get(site) else [] }
}

test "the walk follows just the code that can be reached, or less if a frame is wrong" (seed: u32) {
  var rng = random.new(seed)
  for _ in 0..programs_per_seed {
    var firmware = random_kernel(edit rng).build()
    image = Image { bytes: firmware.machine.memory }
    var given = task_file.parse(firmware.task_file, image)
    for site in firmware.machine.targets.keys() {
      if rng.below(2) == 0 { continue }
      _ = firmware.machine.targets.swap_remove(site)
      _ = given.hints.targets.swap_remove(site)
    }

    reach = reach_from(firmware.machine, firmware.tasks)
    found = walk.find_functions(image, given.tasks, given.hints)
    var followed = Set<(Int, Int)>(), is_balanced = true
    for id, function in found.functions {
      expect reach.functions.has(function.entry)
      for address in 0..image.bytes.size by 4 {
        if found.trail.visit(u32(id), address) is not none {
          _ = followed.add((function.entry, address))
        }
      }

      for problem in function.problems {
        expect reach.places.has((function.entry, problem.site))
        if problem.kind is :pops_return_address | :leaves_frame { is_balanced = false }
      }
    }

    expect if is_balanced { followed == reach.places } else { reach.places.has_all(followed) }
  }
}
