stet 55 sha384:26ddffcae810c9e652173bd82c143449b901fbec22662ef3d37be99e9c436ea6b13803723d2f2c6d0cbd96cded67af8a

// The game reads and prints lines, and may access no host or program, and no file but its save.
limits src/main.stet
  may edit $--save
  only src/save_file may use files except files.read
  may run nothing
