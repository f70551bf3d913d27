// Sets up a simulated machine that runs the real main. The tests that use it are in scenes/, which
// has a file for each subject.
import server/scenarios { write_file }
import ./scenes/fake_editor as editor

pub const usual_base = `{"db": {"host": "a", "port": 1}, "debug": true}`
pub const usual_site = `{"db": {"host": "site"}}`

pub const edit_machine = "base.json site.json -o machine.json"
pub const resume_machine = "base.json site.json -o machine.json --resume d.json"
pub const resume_as_is = "base.json -o machine.json --resume d.json --no-edit"

// Runs the scene on a machine with the fake editor, whose files are base.json and site.json.
pub fn with_editor(scene: fn()) {
  scenarios.run(
    main,
    autostart: false,
    settings: ["EDITOR=fake"],
    files: [("base.json", usual_base), ("site.json", usual_site), (editor.shown_file, "")],
    other_programs: editor.run,
    scene,
  )
}

// Writes a draft whose edit began from the base and the site's overlay, as they are at first.
pub fn write_draft(text: [u8]) {
  write_file("d.json", text)
  write_file("d.json.start", `{"db": {"host": "site", "port": 1}, "debug": true}`)
}

// Runs the scene on a machine with no editor, whose files are base.json, d.json and its start.
pub fn with_draft(base: Str, start: Str, draft: Str, scene: fn()) {
  without_editor([("base.json", base), ("d.json.start", start), ("d.json", draft)], scene)
}

pub fn without_editor(files: [(Str, [u8])], scene: fn()) {
  scenarios.run(main, autostart: false, files: files, scene)
}
