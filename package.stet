stet 55 sha384:26ddffcae810c9e652173bd82c143449b901fbec22662ef3d37be99e9c436ea6b13803723d2f2c6d0cbd96cded67af8a

// The tree format and the overlays only compute, so they get no grants.
folder src/tree restricted
folder src/overlay restricted
folder src/command trusted

// All that this program may access. If its code needs more, stet check says what to add.
limits src/main.stet
  // The only `config` place is the start of the draft that --resume names.
  may read args, config
  // Check warns that it can't trace DRAFT.start, which is only ever written in the temporary folder.
  may edit $--overlay, $TMPDIR, /tmp
  // The editor is whatever VISUAL or EDITOR names.
  may run anything
  only src/command/ may use user.any_editor
  nobody may use other opt-outs
