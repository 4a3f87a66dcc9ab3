fn Game.say(edit self, line: Str) -> Text { @respond(line) else "" }

test "what's put away is found by a closer look" {
  var game = Game.new()
  expect not game.say("look").contains("watch")
  expect game.say("look in drawer").ends_with("In the drawer: the watch (stopped).")
  expect game.say("look at watch").ends_with("The watch (stopped) is in the drawer.")
  expect game.say("look at orange") == "There's nothing like that in the room."
}

test "a move says what it did, and what time is left" {
  var game = Game.new()
  expect game.say("put ticket beside letter")
    == "You put the ticket on the desk, with the letter. (You have two spare minutes.)"
  expect game.say("stand photo up").ends_with("(You have one spare minute.)")
  expect game.say("look").contains("You have changed the ticket and the photograph.")
  expect game.say("put ticket back").contains("she'll never know. (You have two spare minutes.)")
  expect game.say("undo").contains("The ticket is as it was a moment ago.")
}

test "her belongings can't be pocketed by any wording" {
  var game = Game.new()
  line = each("take key", "put key in apron", "put key beside toffee")
  expect game.say(line).contains("never pocketed")
  expect game.morning.room == Room.at_check_in()
}

test "cleaning does the chores that are left" {
  var game = Game.new()
  expect game.say("make bed").starts_with("You make the bed")
  expect game.say("clean").starts_with("You change the towels")
  expect game.say("dust") == "That's done already."
}
