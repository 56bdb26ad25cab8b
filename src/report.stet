// The text that the command prints.
import ./analysis { Answer }
import ./chain { Frame }
import ./isa { address_text }
import ./outcome { Outcome, Verdict }
import ./program { Function, FunctionId }
import ./setup { Setup }

const size_column_width = 8

pub data Report { setup: read Setup, functions: [Function] }

pub fn Report.block(self, title: Str, answer: Answer) -> Text {
  claim if answer is :bounded(chain) { result.starts_with("{title}: {chain.bytes} bytes\n") }

  match answer {
    :bounded(chain) => {
      var text = "{title}: {chain.bytes} bytes\n"
      for frame in chain.frames {
        bytes = "{frame.bytes()}".pad_start(size_column_width)
        repeats = if frame.times > 1 { " ({frame.times} x {frame.size})" } else { "" }
        text.add("{bytes}  {@describe(frame)}{repeats}\n")
      }

      text
    }
    :unknown(path) => "{title}: unknown, because of {path.map(id => @name(id)).join(" > ")}\n"
  }
}

fn Report.describe(self, frame: Frame) -> Text {
  match frame.use {
    :calling(id, call) => {
      verb = if call.held == 0 { "tail-calls" } else { "calls" }
      "{@name(id)} {verb} {@name(call.callee)} at {address_text(call.site)}"
    }
    :at_peak(id) if @setup.hints.assumed.has(@functions[id].entry) => "{@name(id)} is assumed"
    :at_peak(id) => "{@name(id)} is deepest at {address_text(@functions[id].peak_at)}"
    :entering_handler(id, priority) => "interrupt at priority {priority} enters {@name(id)}"
    :leaving_stack => "interrupt leaves for another stack"
    :warning_of_limits(id) =>
      "{@name(id)} enters a recursion with several limits, whose frames may not form one chain"
  }
}

// It's empty if none of these stacks was given a size.
pub fn Report.sizes(self, outcomes: [Outcome]) -> Text {
  var text = ""
  for it in outcomes {
    given = it.given else continue
    if text.is_empty() { text.add("\nsizes:\n") }
    text.add("  {@setup.title(it.stack)}: {given} given, {verdict_text(it.verdict)}\n")
  }

  text
}

// Explains an exit code that comes from a stack which the report leaves out.
pub fn Report.not_shown(self, cause: Outcome) -> Text {
  "{@setup.title(cause.stack)} isn't shown, and is {verdict_text(cause.verdict)}"
}

fn verdict_text(verdict: Verdict) -> Text {
  match verdict {
    :spare(bytes) => "{bytes} spare"
    :unknown => "unknown"
    :short_by(bytes) => "{bytes} short"
  }
}

// Lists every problem that was found in these functions. It's empty if there are none.
pub fn Report.problems(self, ids: [u32]) -> Text {
  var problems = ids.flat_map(id => @functions[id].problems.map(it => (it, @functions[id].entry)))
  if problems.is_empty() { return "" }

  problems.sort_by(((problem, entry)) => (problem.site, entry))
  var text = "\nproblems:\n"
  for (problem, entry) in problems {
    text.add("  {address_text(problem.site)} in {@setup.name(entry)}: {problem.kind.explanation}\n")
  }

  text
}

fn Report.name(self, id: FunctionId) -> Text { @setup.name(@functions[id].entry) }
