must only panic explicitly

import cli
import command/commands
import storage/journal

// Nothing else writes to the disk.
claim never uses files except [files.read, journal.commit]

// Nothing saves or prints except by way of the command that was read, apart from the help.
claim never uses journal.commit except [commands.run]
claim never uses Stdout except [cli.read, cli.report, commands.run]

fn main() -> u8 {
  claim cli.read failed _ or commands.run called
  claim commands.run.calls.size <= 1
  claim before commands.run(folder, command) {
    any cli.read<commands.Options>(_, _, _, _, _) returned options {
      folder == options.folder.path() and command == options.command
    }
  }

  claim every commands.run(_, _) returned exit_code { result == exit_code }

  options = cli.read<commands.Options>("cuts") catch e { return cli.report(e) }
  commands.run(options.folder.path(), options.command)
}
