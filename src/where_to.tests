// Plays moves that get "Where?", and the lines that follow them.
import ./day { Day }
import ./game { Deed, TestGame, played_until }
import ./room { Place, State, Thing }
import ./stay { Stay }

// Lines that get "Where?", each with the whole line that it should have been.
const unfinished_moves: List<(Text, Text)> = [
  ("give NOUN", "give NOUN WHERE"),
  ("put it", "put it WHERE"),
  ("leave NOUN on the sofa", "leave NOUN WHERE"),
  ("put NOUN by the note", "put NOUN WHERE"),
  ("put NOUN back on the chair", "put NOUN back WHERE"),
  ("put NOUN and the lamp together", "put NOUN and WHERE together"),
  ("put NOUN together with the lamp", "put NOUN together with WHERE"),
  ("move NOUN away from the phone", "move NOUN WHERE away from the phone"),
  ("move NOUN from", "move NOUN WHERE from"),
  ("hide NOUN in the wardrobe", "hide NOUN WHERE"),
  ("throw NOUN at the wall", "throw NOUN WHERE"),
  ("pack NOUN, not in the case", "pack NOUN WHERE, not in the case"),
  ("take NOUN to the laundry", "take NOUN WHERE"),
  ("put NOUN away in the wardrobe", "put NOUN away WHERE"),
  ("put NOUN away down behind the sofa", "put NOUN away down WHERE"),
  ("stand NOUN on the chair", "stand NOUN WHERE"),
  ("flip NOUN onto the floor", "flip NOUN WHERE"),
  ("put NOUN face up on the carpet", "put NOUN face up WHERE"),
  ("leave NOUN ticking by the door", "leave NOUN ticking WHERE"),
  ("leave NOUN open by the lamp", "leave NOUN open WHERE"),
]

const answer_openings: List<Text> =
  ",on,onto,in,into,to,at,by,beside,near,under,behind,against,with,next to".split(',')
    .map(words => "{words}")

fn titles_besides(moved: Thing) -> List<Text> {
  Place.all.filter(place => place != :away).map(place => "{place.title}")
    + Thing.all.filter(thing => thing != moved).map(thing => "{thing.title}")
}

fn TestGame.expect_answer_is_heard(self, question: Str, answer: Str, whole_line: Str) {
  var asked = copy self, told = copy self
  expect asked.say(question).starts_with("Where?")
  expect asked.stay() == @stay()
  expect asked.say(answer) == told.say(whole_line)
  expect asked == told
}

test "a thing that's sent to an unknown place stays put, and a known place wins" {
  var game = TestGame.new()
  for line in [
    "throw watch on the sofa",
    "hide key in wardrobe",
    "throw photo at wall",
    "put ticket away in the wardrobe",
    "pack letter in wardrobe",
  ] {
    expect game.say(line).starts_with("Where?")
  }

  expect game.stay() == Stay.new() and game.say("look").contains("three spare minutes")
  expect game.say("pack ticket in drawer").starts_with("You put the ticket in the drawer.")
  expect game.say("hide key").starts_with("You put the key in the drawer.")
  expect game.say("throw the letter away").starts_with("You put the letter in the wastebasket.")
}

test "an answer to Where? finishes the move, with its turn" {
  var game = TestGame.new()
  expect game.play("give toffee; pillow").starts_with("You put the toffee on the pillow.")
  _ = game.play("stand photograph on the chair; ; on the desk")
  expect game.room().state(:photograph) == State { place: :desk, pose: :open }
  expect game.play("give shell; beside the ticket")
    == "You put the shell on the tea tray, with the ticket. (You have no spare minutes.)"
  _ = game.say("undo")
  expect game.stay().morning.changed_things() == [:photograph, :toffee]
}

test "another line drops the question, and so does an answer that's refused" {
  var game = TestGame.new()
  expect game.play("give toffee; look pillow") == TestGame.new().say("look pillow")
  expect game.say("pillow") == TestGame.new().say("look pillow")
  expect game.play("put key; apron") == TestGame.new().say("put key in apron")
  expect game.say("desk") == TestGame.new().say("look desk")
  expect game.stay() == Stay.new()
}

test "on any morning, answering Where? does just what the whole line would" (
  days: [[Deed; 4]; 7],
  today: Day,
  thing: Thing,
  choices: (u8, u8),
) {
  var game = played_until(today, days)
  _ = game.say("look {thing.title}")
  titles = titles_besides(thing)
  answer = "{answer_openings[choices.0 % answer_openings.size]} {titles[choices.1 % titles.size]}"
  for (question, whole) in unfinished_moves {
    whole_line = whole.replace("NOUN", thing.title).replace("WHERE", answer)
    game.expect_answer_is_heard(question.replace("NOUN", thing.title), answer, whole_line)
  }
}

test "every place and thing can be an answer, in every wording" {
  opening = each(answer_openings)
  for title in titles_besides(:shell) + ["the BED!", "the window sill", "the cup", "my pocket"] {
    for answer in ["{opening} {title}", "{opening} {title.trim_prefix("the ")}"] {
      TestGame.new().expect_answer_is_heard("give shell", answer, "give shell {answer}")
    }
  }
}

test "an answer can name the second of two things to be put together" {
  var thursday = TestGame.new()
  _ = thursday.play("[Thursday]")
  opening = each(answer_openings)
  for title in titles_besides(:photograph) {
    answer = "{opening} {title}"
    thursday.expect_answer_is_heard("put photo together", answer, "put photo together {answer}")
  }
}

test "a thing can't go beside itself, so that answer gets the question again" {
  var game = TestGame.new()
  question = each("put key", "hide key in wardrobe")
  expect game.play("{question}; beside the key").starts_with("Where?")
  expect game.say("desk") == TestGame.new().say("put key on desk")
}

test "a line that isn't just a place or a thing means the same after Where?, and drops it" {
  var asked = TestGame.new(), unasked = TestGame.new()
  _ = asked.say("give toffee")
  _ = unasked.say("look toffee")
  commands = "look;look pillow;help;clean;undo;leave;next;put it on desk;wind watch;give shell"
  near_misses =
    "the;on;next to;chair;note;on the sofa;by it;desk key;pillow now;pillow 🌸;next desk"
  for line in [each("{commands};{near_misses}".split(';').map(line => "{line}")), "pillow"] {
    expect asked.say(line) == unasked.say(line)
    expect asked == unasked
  }
}
