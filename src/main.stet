import cli
import command/commands
import storage/journal

// Nothing else writes to the disk.
claim never uses files except [files.read, journal.commit]

fn main() -> u8 {
  options = cli.read<commands.Options>("cuts") catch e { return cli.report(e) }
  commands.run(options.folder.path(), options.command)
}
