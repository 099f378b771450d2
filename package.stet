stet 55 sha384:26ddffcae810c9e652173bd82c143449b901fbec22662ef3d37be99e9c436ea6b13803723d2f2c6d0cbd96cded67af8a

// All that this program may access. If its code needs more, stet check says what to add.
limits src/main.stet
  // It reads only what the command line names. But it has to ask where any link in the past folder
  // ends. Under `may read args`, one that leads outside can't be told from one that leads nowhere,
  // and asking prints advice about this file. test/links.py tries both kinds.
  may read anything
  nobody may use other opt-outs
  only src/command/past_folder may use Path.any_links
  only src/command/ may use files
