import cli
import io
import overlay
import tree
import overlay/overlay_file

// Prints a tree of settings, merged with its overlays.
data Options { base: cli.File, lower: List<cli.File> }

Options is cli.Cli { base as "BASE", lower as "LOWER" }

fn main() -> u8 {
  options = cli.read<Options>("edit-tree") catch e { return cli.report(e) }
  var merged = tree.parse(io.read_text(options.base.path()))
  for file in options.lower {
    merged = overlay.apply(merged, overlay_file.parse(io.read_text(file.path())))
  }

  io.write_stdout(tree.render(merged))
  0
}
