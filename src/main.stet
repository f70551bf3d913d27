import cli
import io
import tree

// Prints a tree of settings.
data Options { base: cli.File }

Options is cli.Cli { base as "BASE" }

fn main() -> u8 {
  options = cli.read<Options>("edit-tree") catch e { return cli.report(e) }
  io.write_stdout(tree.render(tree.parse(io.read_text(options.base.path()))))
  0
}
