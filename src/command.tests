// Runs the real main on a simulated machine, and builds the results to compare with its own.
import server/scenarios { CommandResult, run_command }
import ./assembler { assemble }
import ./main

pub fn run_files(image: [u8], tasks: [u8], arguments: Str = "image tasks") -> CommandResult {
  var result = CommandResult {}
  scenarios.run(main.main, autostart: false, files: [("image", image), ("tasks", tasks)], () => {
    result = run_command(arguments)
  })

  result
}

// Every label in the source is given a `function` line, after the lines in `tasks`.
pub fn run(source: Str, tasks: Str, options: Str = "") -> CommandResult {
  assembly = assemble(source)
  names = assembly.labels.map((name, address) => "\nfunction {name} 0x{address.hex(1)}")
  run_files(assembly.image.bytes, tasks + names.join(""), "{options} image tasks")
}

pub fn printed(exit_code: u8, lines: Str) -> CommandResult {
  CommandResult { exit_code, stdout: "{lines}\n" }
}

pub fn printed_with_reason(exit_code: u8, lines: Str, reason: Str) -> CommandResult {
  CommandResult { ..printed(exit_code, lines), stderr: "stackdepth: {reason}\n" }
}

pub fn refused(message: Str) -> CommandResult {
  CommandResult { exit_code: 2, stderr: "stackdepth: {message}\n" }
}
