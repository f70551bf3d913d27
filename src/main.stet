// edit-tree BASE [LOWER...] --overlay FILE
import cli
import command
import io
import system

fn report(exit_code: u8, message: Str) -> u8 {
  io.report(exit_code, "edit-tree: {system.unquoted_line(message)}")
}

fn main() -> u8 {
  options = cli.read<command.Options>("edit-tree") catch e { return cli.report(e) }
  command.run(options) catch failure {
    return match failure {
      :not_saved(message) => report(1, message)
      :not_started(message) => report(2, message)
    }
  }

  0
}
