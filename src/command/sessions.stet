// What a run reads before the editor opens.
import overlay
import tree { Tree }
import ./command_line { Options }
import ./layers { Layers }
import ./named_files { BadFile }
import ./resumed { Resumed }

// `today` is the tree that the opened files give.
internal data Session { opened: Layers, today: Tree, origin: Origin }

// An edit is a fresh one, of today's tree as this text, or it's an earlier run's.
internal type Origin = fresh(Text) | resumed(Resumed)

internal fn begin(options: Options) -> Session fails BadFile {
  opened = layers.read(options.base, options.lower, options.overlay)
  today = overlay.apply(opened.base, opened.overlay)
  origin: Origin = if options.resume is some(draft) {
    :resumed(resumed.read(draft, options.overlay))
  } else {
    :fresh(tree.render(today))
  }

  Session { opened, today, origin }
}

// Returns the text that there is to edit.
internal fn Session.text(self) -> Str {
  match @origin {
    :fresh(text) => text
    :resumed(earlier) => earlier.text
  }
}

// Returns the text of the tree that the edit began from, which goes beside each of its drafts.
internal fn Session.start_text(self) -> Str {
  match @origin {
    :fresh(text) => text
    :resumed(earlier) => earlier.start_text
  }
}
