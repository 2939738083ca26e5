import cli
import command/commands

fn main() -> u8 {
  options = cli.read<commands.Options>("cuts") catch e { return cli.report(e) }
  commands.run(options.folder.path(), options.command)
}
