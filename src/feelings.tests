// Plays gifts and slights, to see what they do to her nerve and her warmth.
import ./game { TestGame, hints_in, note_after, rest_of_line }

test "the bed shows her nerve, on arrival and at a closer look" {
  (monday, bed) = each(
    ("put ticket by phone", "She has fought the sheets"),
    ("look", "She has slept a little"),
    ("wind watch", "She has slept well"),
    ("wind watch; stand photo up", "She has slept in the very middle"),
  )
  var game = TestGame.new()
  expect game.play("{monday}; [Tuesday]").contains(bed)
  expect game.say("look bed").contains(bed)
}

test "a slight leaves her no courage, even among kindnesses" {
  monday = each(
    "put key in bin; wind watch; put photo on pillow",
    "put photo in bin; wind watch; put key on pillow",
  )
  expect TestGame.new().play("{monday}; [Tuesday]").contains("can have no courage left")
}

test "binning a gift that she has kept hurts her" {
  var game = TestGame.new()
  wednesday = game.play("leave flower on pillow; [Tuesday]; throw flower in bin; [Wednesday]")
  expect wednesday.contains("can have no courage left")
  expect hints_in(wednesday).contains("the drawer")
  expect game.room().place(:flower) == :drawer
  expect game.say("look drawer").contains("too hurt to look at it")

  note = game.play("[Sunday]; read note")
  tuesday = rest_of_line(note, "On Tuesday you ")
  expect tuesday.contains("I was more hurt") and not tuesday.contains("It's nothing, really")
  expect note.contains("Yours sincerely")
}

test "a gift is binned kindly only if it began the morning in your apron" {
  tuesday = TestGame.new().play("throw flower in bin; [Tuesday]")
  expect tuesday.contains("She has slept well")
  expect tuesday.contains("Something new has come: the paper boat")
  expect note_after("throw flower in bin; [Sunday]").contains("It's nothing, really")

  var game = TestGame.new(), plain = TestGame.new()
  expect game.play(
    "leave flower on pillow; [Tuesday]; take flower; throw flower in bin; [Wednesday]"
  ) == plain.play("leave flower on pillow; [Tuesday]; throw flower in bin; [Wednesday]")
  expect game.stay() == plain.stay()
  expect TestGame.new()
    .play("throw flower in bin; [Tuesday]; put flower back; [Wednesday]")
    .contains("can have no courage left")
}

test "a gift that's binned and then put back was never binned" {
  var idle = TestGame.new()
  _ = idle.play("leave flower on pillow; [Tuesday]")
  var game = copy idle
  expect game.play("throw flower in bin; {each("undo", "put flower back")}; [Wednesday]")
    == idle.play("[Wednesday]")
  expect game.stay() == idle.stay()
}

test "one flower, put back each day, gives her nerve but doesn't win her heart" {
  var game = TestGame.new()
  again = "put flower back"
  week = game.court(["leave flower on pillow", again, again, again, again, again])
  expect week.nerve == [2, 3, 3, 3, 3, 3]
  expect week.warmth == [2, 3, 4, 5, 6, 7]
  expect week.presents == [(:tuesday, :boat), (:friday, :orange)]
  expect game.say("read note").contains("Yours ever")
}

test "giving and taking wins all her presents, and her love" {
  var game = TestGame.new()
  week = game.court(["leave flower on pillow", "take boat", "leave shell on desk", "take orange"])
  expect week.presents == [(:tuesday, :boat), (:thursday, :orange), (:friday, :drawing)]
  expect game.play("[Sunday]; read note").contains("With love")
}

test "a gift that's left beside an earlier one is noticed too" {
  var game = TestGame.new()
  _ = game.play("put flower on pillow; pack photo; [Tuesday]; put toffee beside flower")
  expect game.play("[Wednesday]").contains("The toffee, which was on the windowsill, has gone.")
}
