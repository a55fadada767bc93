stet 55 sha384:26ddffcae810c9e652173bd82c143449b901fbec22662ef3d37be99e9c436ea6b13803723d2f2c6d0cbd96cded67af8a

// All that this program may access. If its code needs more, stet check says what to add.
limits src/main.stet
  may edit $--out
  // The rules that maker.make claims hold of every puzzle only if nothing else makes one.
  only src/maker may use src/puzzle.Puzzle.check
