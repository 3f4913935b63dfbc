stet 55 sha384:26ddffcae810c9e652173bd82c143449b901fbec22662ef3d37be99e9c436ea6b13803723d2f2c6d0cbd96cded67af8a

// All that this program may access. If its code needs more, stet check says what to add.
limits src/main.stet
  may run nothing
  // A Round proves that each child plays the move that they chose, so nothing may go round it.
  only src/app may use src/game.Game.new, src/round.Round.new
  only src/round may use src/game.Game.play, src/game.Game.child_move, src/game.Game.outcome
  only src/game may use src/children.Child.choose
  // Code that's handed your hopes can't work out a child's guesses, or speak for one.
  only src/game, src/round may use src/gossip.guesses
  only src/gossip may use src/children.Child.belief
  only src/children may use src/odds.hopes
  only src/chatter may use src/children.Child.taunt
  only src/screens may use src/chatter.draw
  // No screen can listen for a letter and miss its capital, or for Backspace and miss Ctrl-H.
  only src/keys may use extra/term_ui.is_pressed, extra/term_ui.on_event, extra/term_ui.intercept_keys
