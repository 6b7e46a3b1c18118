stet 55 sha384:26ddffcae810c9e652173bd82c143449b901fbec22662ef3d37be99e9c436ea6b13803723d2f2c6d0cbd96cded67af8a

// All that this program may access. If its code needs more, stet check says what to add.
limits src/main.stet
  may read args
  may edit $2
  only src/folder, src/store may use files except files.read
  only src/folder, src/input, src/store may use files.read
  // So the rules and the views can't reach a file through those either.
  only src/main, src/startup, src/actions, src/store may use src/folder.stet, src/input.stet, src/store.stet
  only src/main, src/event_loop may use src/startup.stet, src/event_loop.stet, src/actions.stet
