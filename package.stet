stet 55 sha384:26ddffcae810c9e652173bd82c143449b901fbec22662ef3d37be99e9c436ea6b13803723d2f2c6d0cbd96cded67af8a

// All that this program may access. If its code needs more, stet check says what to add.
limits src/main.stet
  may read args
  may edit $--marks, $--events
  only src/keeper may use io.update
  only src/events_file may use io.save
  // An explanation can take hours of readings to work out, so drawing the screen mustn't ask for one.
  only src/app may use src/report.stet
  only src/report may use src/causes.at_station
  // Nor may it work out the top row, which takes longer the more stations there are.
  only src/app may use src/overview.of
  may run nothing
