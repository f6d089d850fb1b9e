stet 55 sha384:26ddffcae810c9e652173bd82c143449b901fbec22662ef3d37be99e9c436ea6b13803723d2f2c6d0cbd96cded67af8a

// The game may access no host or program. It only edits the --save file and the lock beside it, but
// a name beside a file can't be listed here unless its folder is known.
limits src/main.stet
  may edit anything
  only src/save_file, src/pinned_file may use files except files.read
  only src/save_file may use file_details.resolve_link
  only src/pinned_file may use system.Path.parent
  may run nothing
