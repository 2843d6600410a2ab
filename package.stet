stet 55 sha384:26ddffcae810c9e652173bd82c143449b901fbec22662ef3d37be99e9c436ea6b13803723d2f2c6d0cbd96cded67af8a

// All that this program may access. If its code needs more, stet check says what to add.
limits src/main.stet
  // Any word of a command may name a file that the track mustn't overwrite.
  may read anything
  may edit args
  // The composer's ensemble file names the commands.
  may run anything
  only src/conductor may use exec.any_program
  only src/output may use file_details.resolve_link
  only src/overwrite may use system.any_path
