// The command line. Everything is worked out in the other modules.
import cli
import grants
import io
import system
import ./old_module

// Plans alpaca matings from a folder of herd records.
data Options {
  records: cli.File,  // the folder of CSV files
  command: Command,
}

type Command =
  | check  // check the records

// The folder is an option because a sandbox that's granted an operand can read every operand.
Options is cli.Cli { records as "-r --records FOLDER", command as "COMMAND" }

fn report_error(exit_code: u8, message: Str) -> u8 {
  io.report(exit_code, "alpaca: {system.unquoted_line(message)}")
}

fn main() -> u8 {
  options = cli.read<Options>("alpaca") catch e { return cli.report(e) }
  records = old_module.load(grants.readable(options.records.path())) catch e {
    return report_error(1, "can't load the records: {e.message}")
  }

  Console.print("{records.size.with_noun("animal", "animals")} loaded.")
  0
}
