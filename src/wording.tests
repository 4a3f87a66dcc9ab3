// Plays lines that could be misread: "it", asking for a look, rubbish beside a keepsake, and
// "together". command.tests has which command each line stands for.
import ./day { Day }
import ./game { Deed, TestGame, played_until }
import ./prose { capitalized }
import ./room { Place, Thing }
import ./stay { Stay }

const pairings: List<Text> = [
  "put ONE and TWO together",
  "put ONE together with TWO",
  "put together ONE and TWO",
  "put ONE & TWO together",
  "put ONE and TWO back together",
  "put ONE from the tray together with TWO",
  "put ONE and TWO together face up",
  "stand ONE and TWO together",
  "fit ONE and TWO together",
  "get ONE and TWO together",
  "throw ONE and TWO together",
]

// These are kept apart from the game's own, so that a slip in those is noticed.
const out_of_view: List<Place> = [:drawer, :suitcase, :wastebasket, :apron]

fn TestGame.hides(self, thing: Thing) -> Bool { out_of_view.has(@place(thing)) }

fn pairing(wording: Str, one: Thing, two: Thing) -> Text {
  wording.replace("ONE", one.title).replace("TWO", two.title)
}

test "a line about something else doesn't end the week or the morning, or undo a move" {
  var game = TestGame.new()
  _ = game.play("put ticket by phone; wind watch")
  before = copy game.stay()
  _ = game.say(each("exit the bathroom", "quit cleaning", "leave 🌸", "undo the ticket"))
  expect not game.is_over()
  expect game.stay() == before
}

test "it doesn't stand for a thing that you've gone on from" {
  (typed, meant) = each(
    ("put ticket by phone; stand photo up; put the ticket back where it was", "stand photo up"),
    ("look watch; leave toffee; put it on the pillow", "put toffee on pillow"),
    ("look watch; leave the ticket where it is", "look"),
    ("look letter; look suitcase; open it", "look"),
  )
  var game = TestGame.new(), plain = TestGame.new()
  _ = game.play(typed)
  _ = plain.play(meant)
  expect game.room() == plain.room()
}

test "moving it after a look at a place asks which thing" {
  var game = TestGame.new()
  expect game.play("look pillow; put it on the desk").starts_with("Which thing?")
  expect game.stay() == Stay.new()
}

test "it outlasts a line that's understood and names nothing, unless it cleans" {
  between = each("", "look", "help", "undo", "leave")
  expect TestGame.new().play("look key; {between}; look at it").starts_with("An iron key")
}

test "it is the thing that the line before was about, whatever came of that line" {
  things: List<Text> = Thing.all.map(thing => "{thing.title}")
  others: List<Text> = ["the drawer", "the bed", "the cup", "the towels", "the note", "the zebra"]
  verb = each("look at", "put", "wind", "take", "juggle")
  named = each(things + others)
  var game = TestGame.new()
  _ = game.play("look {each("letter", "shell")}; {verb} {named}")
  var spelled_out = copy game
  for order in ["look at NOUN", "put NOUN by phone", "turn NOUN"] {
    response = game.say(order.replace("NOUN", "it"))
    if things.has(named) {
      expect response == spelled_out.say(order.replace("NOUN", named))
    }

    expect game.stay() == spelled_out.stay()
  }
}

test "taking a look at a gift doesn't take it back" {
  var game = TestGame.new()
  _ = game.play("leave flower on sill; [Tuesday]")
  before = copy game.stay()
  for (asked, plain) in [
    ("take a closer look at the flower", "look flower"),
    ("get a better look at the flower", "look flower"),
    ("take a peek at it", "look flower"),
    ("take a look at the ticket", "look ticket"),
    ("have a look at the ticket", "look ticket"),
    ("take a look in the drawer", "look drawer"),
    ("take a look around", "look"),
  ] {
    expect game.say(asked) == game.say(plain)
  }

  expect game.say("take the flower and look at it") == "One thing at a time."
  expect game.stay() == before and game.say("look").contains("three spare minutes")
  expect game.say("take the flower").starts_with("You put the flower in your apron.")
}

test "a look at something unknown shows the room, and it doesn't reach back past that" {
  var game = TestGame.new()
  expect game.play("look photograph; take a look at the rubbish") == TestGame.new().say("look")
  expect game.say("throw it away").starts_with("Which thing?")
}

test "on any morning, asking for a look is the same as looking" (
  days: [[Deed; 4]; 7],
  today: Day,
  thing: Thing,
  place: Place,
) {
  var game = played_until(today, days)
  _ = game.say("look {thing.title}")
  spot = if place == :away { "the chair" } else { place.title }
  for (rest, plain) in [
    ("", "look"),
    ("around", "look"),
    ("at the room", "look"),
    ("in the room for {thing.title}", "look {thing.title}"),
    ("at it", "look it"),
    ("at {thing.title} {place.phrase}", "look {thing.title}"),
    ("in {spot} for {thing.title}", "look {spot}"),
    ("at the note", "read note"),
    ("at the towels", "look towels"),
  ] {
    var looked = copy game
    seen = looked.say(plain)
    for opening in ["take a", "get a better", "have another", "pick up for a"] {
      for word in ["look", "peek", "glance"] {
        var asked = copy game
        expect asked.say("{opening} {word} {rest}") == seen
        expect asked == looked and asked.stay() == game.stay()
      }
    }
  }
}

test "throwing out rubbish doesn't bin the keepsake beside it" {
  var game = TestGame.new()
  _ = game.play("wind watch; [Tuesday]")
  before = copy game.stay()
  for lines in [
    "throw away the damp handkerchief beside the watch",
    "throw away the crumbs of rubber round the photograph",
    "throw the tissue under the photograph in the bin",
    "hide the biscuit behind the photograph",
    "put the handkerchief back on the watch",
    "put a coin beside the ticket",
    "look watch; throw away the handkerchief beside it",
  ] {
    expect game.play(lines).starts_with("Which thing?")
    expect game.say("pillow") == game.say("look pillow")
  }

  expect game.stay() == before and game.say("look").contains("three spare minutes")
}

test "a word of place may come straight after turn" {
  var game = TestGame.new()
  expect game.say("turn on the watch").starts_with("You wind the watch.")
  expect game.say("turn over the photograph").starts_with("You stand the photograph up.")
  expect game.say("throw out the torn ticket").starts_with("You put the ticket in the wastebasket.")
}

test "after cleaning, it isn't an earlier keepsake" {
  var game = TestGame.new()
  for lines in [
    "look at the photograph; tidy up the rubbish; throw it away",
    "look ticket; clean; hide it",
    "clean up the crumbs round the photograph; throw it away",
  ] {
    expect game.play(lines).starts_with("Which thing?")
  }

  expect game.play("dust the photograph; stand it up").starts_with("You stand the photograph up.")

  var friday = TestGame.new()
  expect friday.play("[Friday]; look letter; dust the Bible; put it back")
    .starts_with("Which thing?")
  expect friday.place(:letter) == :drawer
}

test "putting two gifts together doesn't take one back" {
  var game = TestGame.new()
  _ = game.play("leave flower on sill; [Tuesday]")
  before = copy game.stay()
  refusal = game.say("put the flower beside the shell")
  expect refusal.starts_with("The shell is in your apron.")
  expect game.say("put flower").starts_with("Where?")
  expect game.say("shell") == refusal
  expect game.say("put the shell and the toffee together")
    .starts_with("The shell is in your apron, and so is the toffee.")
  expect game.stay() == before and game.say("look").contains("three spare minutes")

  for line in ["put the flower and the shell together", "put the flower together with the shell"] {
    expect game.say(line).starts_with("You put the shell beside the telephone, with the flower.")
    _ = game.say(each("undo", "put it back"))
    expect game.room() == before.morning.room
  }
}

test "putting two belongings together doesn't hide or bin one" {
  var game = TestGame.new()
  expect game.say("put the watch and the key together")
    .starts_with("The watch is in the drawer, and the key is in the suitcase.")
  expect game.stay() == Stay.new()
  expect game.say("put the photograph and the watch together")
    .starts_with("You put the watch on the windowsill, with the photograph.")
  expect game.play("undo; put the photograph beside the watch")
    .starts_with("You put the photograph in the drawer.")

  var thursday = TestGame.new()
  _ = thursday.play("[Thursday]; put the photograph and the ticket together")
  expect thursday.place(:ticket) == :windowsill and thursday.place(:photograph) == :windowsill
}

test "a line that says together keeps its order if it names the place, or doesn't move" {
  (line, plain) = each(
    ("put the photograph together with the watch in the drawer", "hide photograph"),
    ("put the photograph together with the letter beside the watch", "hide photograph"),
    ("put the halves together beside the watch", "join ticket in drawer"),
    ("look at the photograph and the watch together", "look photograph"),
    ("dust the photograph and the watch together", "dust photograph"),
  )
  var game = TestGame.new(), other = TestGame.new()
  expect game.say(line) == other.say(plain)
  expect game == other
}

test "when two things change places, the verb and it are the second one's" {
  var game = TestGame.new()
  expect game.say("wind the photograph and the watch together")
    == "You put the watch on the windowsill, with the photograph. You wind the watch. "
      + "It thinks for a moment, and goes on. (You have two spare minutes.)"
  expect game.say("look at it").starts_with("A man's steel wristwatch.")
}

test "on any morning, two things are put together in view or not at all" (
  days: [[Deed; 4]; 7],
  today: Day,
  first: Thing,
) {
  game = played_until(today, days)
  for second in Thing.all.filter(thing => thing != first) {
    for wording in pairings {
      var paired = copy game
      response = paired.say(pairing(wording, first, second))
      expect Thing.all.all(
        thing => not paired.hides(thing) or paired.place(thing) == game.place(thing)
      )
      if not game.hides(second) { continue }

      if game.hides(first) or game.place(first) == :away {
        expect paired.stay() == game.stay()
      } else {
        var reversed = copy game
        expect response == reversed.say(pairing(wording, second, first))
        expect paired == reversed
      }
    }
  }
}

test "on any morning, a thing goes wherever the one that it's set beside is, except the apron" (
  days: [[Deed; 4]; 7],
  today: Day,
  moved: Thing,
) {
  game = played_until(today, days)
  can_move = today != :sunday and game.place(moved) != :away
  for other in Thing.all.filter(thing => thing != moved and game.place(thing) != :away) {
    for verb in ["put", "stand", "turn", "take", "hide"] {
      var beside = copy game, there = copy game
      response = beside.say("{verb} {moved.title} beside {other.title}")
      if game.place(other) == :apron {
        expect beside.stay() == game.stay()
        expect response.starts_with("{capitalized(other.title)} is in your apron.") == can_move
      } else {
        expect response == there.say("{verb} {moved.title} in {game.place(other).title}")
        expect beside == there
      }
    }
  }
}
