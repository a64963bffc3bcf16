stet 55 sha384:26ddffcae810c9e652173bd82c143449b901fbec22662ef3d37be99e9c436ea6b13803723d2f2c6d0cbd96cded67af8a

// All that this program may access: the board's file, and the user's editor with its temporary file.
limits src/main.stet
  may edit args, $TMPDIR, /tmp, /dev/tty
  may run anything
  only src/editor may use user.any_editor
  // Loading a board skips its locks, so it's only for the file.
  only src/workspace may use src/app.App.load
