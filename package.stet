stet 56 sha384:658c0ceddce032c2ec93ad0d6c2df790ca35b82e3f3ce2910de0543e517042ed50e513aa28f6096ac7d51be6bb79e9c1

// The sites that the page may load from or send to. It checks each address against this as it runs (stet doc NEEDS, Pages).
limits site
  may connect to self

  // A river's number gives its hidden cards and dice to whoever can deal it or try out a move.
  only site/src/rules/deal, site/src/rules/team may use random
  only site/src/rules/crossing, site/src/rules/winning may use site/src/rules/deal.deal, site/src/rules/team.roll
  only site/src/rules/crossing may use site/src/rules/game.Game.new, site/src/rules/game.Game.drill
  only site/src/rules/crossing may use site/src/rules/game.Game.plank, site/src/rules/game.Game.take_up
  only site/src/rules/crossing, site/src/dealer may use site/src/rules/game.Game.haul
  only site/src/rules/logbook, site/src/rules/winning, site/src/dealer may use site/src/rules/crossing.Crossing.game
  only site/src/rules/logbook may use site/src/rules/crossing.Crossing.play
  only site/src/dealer may use site/src/rules/crossing.Crossing.roll
  only site/src/dealer may use site/src/rules/logbook.Logbook.record, site/src/rules/logbook.Logbook.start
  only site/src/dealer may use site/src/rules/winning.is_winnable

ui site/
