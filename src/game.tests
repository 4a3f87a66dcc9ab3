// The helpers for playing the game in a test come first.
import ./day { Day }
import ./ending { Ending }
import ./guest { Guest }

// A Game that a test can type lines into, and look inside.
pub type TestGame { game: Game }

pub fn TestGame.new() -> TestGame { TestGame { game: Game.new() } }

pub fn TestGame.stay(self) -> read Stay { @game.stay }
pub fn TestGame.guest(self) -> read Guest { @game.stay.guest }
pub fn TestGame.room(self) -> Room { @game.stay.morning.room }
pub fn TestGame.place(self, thing: Thing) -> Place { @room().place(thing) }
pub fn TestGame.reminder(self) -> Text { @game.reminder() }
pub fn TestGame.has_read_note(self) -> Bool { @game.has_read_note }
pub fn TestGame.is_over(self) -> Bool { @game.is_over }

pub fn TestGame.say(edit self, line: Str) -> Text { @game.respond(line) else "" }

// Plays each step of the script, and returns the last response. Semicolons part the steps.
pub fn TestGame.play(edit self, script: Str) -> Text {
  var response = ""
  for step in script.split(';') {
    for line in @lines_for(step) { response = @say(line) }
  }

  response
}

// A step is a line to type, or a later day such as [Thursday], which types "leave" until then.
pub fn TestGame.lines_for(self, step: Str) -> List<Text> {
  day = Day.all.first_where(named => step.trim() == "[{named.title}]") else return [step]
  nights = Int(day) - Int(@stay().day)
  expect nights > 0
  List.filled(nights, "leave")
}

pub type Deed = move(Thing, Place) | turn(Thing) | put_back(Thing) | undo | clean

pub fn TestGame.perform(edit self, deed: Deed) {
  order: Command = match deed {
    :move(thing, place) => :arrange(thing, :at(place), :as_it_is)
    :turn(thing) => :arrange(thing, :where_it_is, :over)
    :put_back(thing) => :put_back(thing)
    :undo => :undo
    :clean => :clean(none)
  }

  _ = @game.carry_out(order) catch _ {}  // A drawn deed may well be refused.
}

pub data Courtship {
  warmth: List<Int> = [],
  nerve: List<Int> = [],
  presents: List<(Day, Thing)> = [],
}

// Plays each morning, and records what its night led to.
pub fn TestGame.court(edit self, mornings: [Str]) -> Courtship {
  var week = Courtship {}
  for lines in mornings {
    arrival = @play("{lines}; leave")
    week.warmth.push(@guest().warmth)
    week.nerve.push(@guest().nerve)
    for thing in Thing.all.filter(thing => thing != :pawn) {
      if arrival.contains("new has come: {thing.title}") {
        week.presents.push((@stay().day, thing))
      }
    }
  }

  week
}

// A script for a whole week that ends that way.
pub table walkthrough(her_ending: Ending) -> Str {
  :expected    => "put ticket by phone; stand photo up; [Tuesday]; put ticket back; wind watch; [Wednesday]; put ticket back; put toffee in drawer; [Thursday]; put ticket on sill; put shell in drawer; [Friday]; put ticket back; put flower in drawer; [Saturday]; put ticket back; [Sunday]"
  :unannounced => "join ticket; stand photo up; [Tuesday]; put ticket back; wind watch; [Wednesday]; put ticket back; [Sunday]"
  :visited     => "put ticket by phone; stand photo up; [Tuesday]; put ticket back; wind watch; [Wednesday]; put ticket back; [Sunday]"
  :posted      => "open letter; stand photo up; [Tuesday]; put letter back; wind watch; [Wednesday]; put letter on desk; [Sunday]"
  :at_peace    => "pack ticket; pack letter; pack photo; [Sunday]"
  :begun       => "put ticket by phone; [Sunday]"
  :unmoved     => "[Saturday]; leave toffee on pillow; [Sunday]"
  :unspoken    => "clean; [Tuesday]; wind watch; stop watch; [Sunday]"
}

pub fn played_until(today: Day, days: [[Deed; 4]; 7]) -> TestGame {
  var game = TestGame.new()
  for at, deeds in days[..=Int(today)] {
    if at > 0 { _ = game.say("leave") }
    for deed in deeds { game.perform(deed) }
  }

  game
}

// Her nerve and warmth are both 2, and her first question is new.
pub fn first_asked() -> TestGame {
  var game = TestGame.new()
  _ = game.play("leave flower on pillow; [Tuesday]")
  game
}

pub fn note_after(week: Str) -> Text { TestGame.new().play("{week}; read note") }

// What follows the first `opening`, to the end of its line.
pub fn rest_of_line(text: Str, opening: Str) -> Text {
  (text.cut_text(opening).1 else "").cut('\n').0
}

pub fn hints_in(text: Str) -> Text { rest_of_line(text, "Worth a closer look: ") }

test "a move says what it did, and what time is left" {
  var game = TestGame.new()
  expect game.say("put ticket beside letter")
    == "You put the ticket on the desk, with the letter. (You have two spare minutes.)"
  expect game.say("stand photo up").ends_with("(You have one spare minute.)")
  expect game.say("look").contains("You have changed the ticket and the photograph.")
  expect game.say("put ticket back").contains("she'll never know. (You have two spare minutes.)")
  expect game.say("undo").contains("The ticket is as it was a moment ago.")
}

test "a turn says which way it went" {
  (thing, opening, closing) = each(
    ("photo", "You stand the photograph up", "You lay the photograph on its face"),
    ("ticket", "You slide the halves of the ticket together", "You draw the halves"),
    ("watch", "You wind the watch", "You ease out the crown"),
    ("letter", "You open the letter", "You fold the letter"),
  )
  var game = TestGame.new()
  expect game.say("turn {thing}").starts_with(opening)
  expect game.say("turn {thing}").starts_with(closing)
}

test "her belongings can't be pocketed by any wording" {
  var game = TestGame.new()
  (line, reason) = each(
    ("take key", "never pocketed"),
    ("put key in apron", "never pocketed"),
    ("put key beside toffee", "The toffee is in your apron."),
  )
  expect game.say(line).contains(reason)
  expect game.room() == Room.at_check_in()
}

test "cleaning does the chores that are left" {
  var game = TestGame.new()
  expect game.say("make bed").starts_with("You make the bed")
  expect game.say("clean").starts_with("You change the towels")
  expect game.say("dust") == "That's done already."
}

test "putting back takes back your own move first, and then hers" {
  var game = TestGame.new()
  _ = game.play("put ticket by phone; [Tuesday]; put ticket on sill")
  expect game.say("put ticket back").contains("she'll never know")
  expect game.room().place(:ticket) == :pillow
  expect game.say("put ticket back").contains("she will see that you have")
  expect game.room().place(:ticket) == :telephone
}

test "undone moves, their order and cleaning make no difference to the next day" {
  var plain = TestGame.new(), fussy = TestGame.new()
  _ = plain.play("put ticket by phone; wind watch; [Tuesday]")
  _ = fussy.play(
    "wind watch; put photo in bin; clean; put photo back; leave toffee on bed; undo; "
      + "put ticket on desk; put ticket by phone; stand photo up; lay photo down; [Tuesday]"
  )
  expect fussy.stay() == plain.stay()
}

test "a line about something else doesn't end the week or the morning, or undo a move" {
  var game = TestGame.new()
  _ = game.play("put ticket by phone; wind watch")
  before = copy game.stay()
  _ = game.say(each("exit the bathroom", "quit cleaning", "leave 🌸", "undo the ticket"))
  expect not game.is_over()
  expect game.stay() == before
}

test "it doesn't stand for a thing that you've gone on from" {
  (typed, meant) = each(
    ("put ticket by phone; stand photo up; put the ticket back where it was", "stand photo up"),
    ("look watch; leave toffee; put it on the pillow", "put toffee on pillow"),
    ("look watch; leave the ticket where it is", "look"),
    ("look letter; look suitcase; open it", "look"),
  )
  var game = TestGame.new(), plain = TestGame.new()
  _ = game.play(typed)
  _ = plain.play(meant)
  expect game.room() == plain.room()
}

test "moving it after a look at a place asks which thing" {
  var game = TestGame.new()
  expect game.play("look pillow; put it on the desk").starts_with("Which thing?")
  expect game.stay() == Stay.new()
}

test "it outlasts a line that's understood and names nothing, unless it cleans" {
  between = each("", "look", "help", "undo", "leave")
  expect TestGame.new().play("look key; {between}; look at it").starts_with("An iron key")
}

test "it is the thing that the line before was about, whatever came of that line" {
  things: List<Text> = Thing.all.map(thing => "{thing.title}")
  others: List<Text> = ["the drawer", "the bed", "the cup", "the towels", "the note", "the zebra"]
  verb = each("look at", "put", "wind", "take", "juggle")
  named = each(things + others)
  var game = TestGame.new()
  _ = game.play("look {each("letter", "shell")}; {verb} {named}")
  var spelled_out = copy game
  for order in ["look at NOUN", "put NOUN by phone", "turn NOUN"] {
    response = game.say(order.replace("NOUN", "it"))
    if things.has(named) {
      expect response == spelled_out.say(order.replace("NOUN", named))
    }

    expect game.stay() == spelled_out.stay()
  }
}

test "taking a look at a gift doesn't take it back" {
  var game = TestGame.new()
  _ = game.play("leave flower on sill; [Tuesday]")
  before = copy game.stay()
  for (asked, plain) in [
    ("take a closer look at the flower", "look flower"),
    ("get a better look at the flower", "look flower"),
    ("take a peek at it", "look flower"),
    ("take a look at the ticket", "look ticket"),
    ("have a look at the ticket", "look ticket"),
    ("take a look in the drawer", "look drawer"),
    ("take a look around", "look"),
  ] {
    expect game.say(asked) == game.say(plain)
  }

  expect game.say("take the flower and look at it") == "One thing at a time."
  expect game.stay() == before and game.say("look").contains("three spare minutes")
  expect game.say("take the flower").starts_with("You put the flower in your apron.")
}

test "a look at something unknown shows the room, and it doesn't reach back past that" {
  var game = TestGame.new()
  expect game.play("look photograph; take a look at the rubbish") == TestGame.new().say("look")
  expect game.say("throw it away").starts_with("Which thing?")
}

test "throwing out rubbish doesn't bin the keepsake beside it" {
  var game = TestGame.new()
  _ = game.play("wind watch; [Tuesday]")
  before = copy game.stay()
  for lines in [
    "throw away the damp handkerchief beside the watch",
    "throw away the crumbs of rubber round the photograph",
    "throw the tissue under the photograph in the bin",
    "hide the biscuit behind the photograph",
    "put the handkerchief back on the watch",
    "put a coin beside the ticket",
    "look watch; throw away the handkerchief beside it",
  ] {
    expect game.play(lines).starts_with("Which thing?")
    expect game.say("pillow") == game.say("look pillow")
  }

  expect game.stay() == before and game.say("look").contains("three spare minutes")
}

test "a word of place may come straight after turn" {
  var game = TestGame.new()
  expect game.say("turn on the watch").starts_with("You wind the watch.")
  expect game.say("turn over the photograph").starts_with("You stand the photograph up.")
  expect game.say("throw out the torn ticket").starts_with("You put the ticket in the wastebasket.")
}

test "after cleaning, it isn't an earlier keepsake" {
  var game = TestGame.new()
  for lines in [
    "look at the photograph; tidy up the rubbish; throw it away",
    "look ticket; clean; hide it",
    "clean up the crumbs round the photograph; throw it away",
  ] {
    expect game.play(lines).starts_with("Which thing?")
  }

  expect game.play("dust the photograph; stand it up").starts_with("You stand the photograph up.")

  var friday = TestGame.new()
  expect friday.play("[Friday]; look letter; dust the Bible; put it back")
    .starts_with("Which thing?")
  expect friday.place(:letter) == :drawer
}

test "putting two gifts together doesn't take one back" {
  var game = TestGame.new()
  _ = game.play("leave flower on sill; [Tuesday]")
  before = copy game.stay()
  refusal = game.say("put the flower beside the shell")
  expect refusal.starts_with("The shell is in your apron.")
  expect game.say("put flower").starts_with("Where?")
  expect game.say("shell") == refusal
  expect game.say("put the shell and the toffee together")
    .starts_with("The shell is in your apron, and so is the toffee.")
  expect game.stay() == before and game.say("look").contains("three spare minutes")

  for line in ["put the flower and the shell together", "put the flower together with the shell"] {
    expect game.say(line).starts_with("You put the shell beside the telephone, with the flower.")
    _ = game.say(each("undo", "put it back"))
    expect game.room() == before.morning.room
  }
}

test "putting two belongings together doesn't hide or bin one" {
  var game = TestGame.new()
  expect game.say("put the watch and the key together")
    .starts_with("The watch is in the drawer, and the key is in the suitcase.")
  expect game.stay() == Stay.new()
  expect game.say("put the photograph and the watch together")
    .starts_with("You put the watch on the windowsill, with the photograph.")
  expect game.play("undo; put the photograph beside the watch")
    .starts_with("You put the photograph in the drawer.")

  var thursday = TestGame.new()
  _ = thursday.play("[Thursday]; put the photograph and the ticket together")
  expect thursday.place(:ticket) == :windowsill and thursday.place(:photograph) == :windowsill
}

test "a line that says together keeps its order if it names the place, or doesn't move" {
  (line, plain) = each(
    ("put the photograph together with the watch in the drawer", "hide photograph"),
    ("put the photograph together with the letter beside the watch", "hide photograph"),
    ("put the halves together beside the watch", "join ticket in drawer"),
    ("look at the photograph and the watch together", "look photograph"),
    ("dust the photograph and the watch together", "dust photograph"),
  )
  var game = TestGame.new(), other = TestGame.new()
  expect game.say(line) == other.say(plain)
  expect game == other
}

test "on any morning, asking for a look is the same as looking" (
  days: [[Deed; 4]; 7],
  today: Day,
  thing: Thing,
  place: Place,
) {
  var game = played_until(today, days)
  _ = game.say("look {thing.title}")
  spot = if place == :away { "the chair" } else { place.title }
  for (rest, plain) in [
    ("", "look"),
    ("around", "look"),
    ("at the room", "look"),
    ("in the room for {thing.title}", "look {thing.title}"),
    ("at it", "look it"),
    ("at {thing.title} {place.phrase}", "look {thing.title}"),
    ("in {spot} for {thing.title}", "look {spot}"),
    ("at the note", "read note"),
    ("at the towels", "look towels"),
  ] {
    var looked = copy game
    seen = looked.say(plain)
    for opening in ["take a", "get a better", "have another", "pick up for a"] {
      for word in ["look", "peek", "glance"] {
        var asked = copy game
        expect asked.say("{opening} {word} {rest}") == seen
        expect asked == looked and asked.stay() == game.stay()
      }
    }
  }
}

const pairings: List<Text> = [
  "put ONE and TWO together",
  "put ONE together with TWO",
  "put together ONE and TWO",
  "put ONE & TWO together",
  "put ONE and TWO back together",
  "put ONE from the tray together with TWO",
  "put ONE and TWO together face up",
  "stand ONE and TWO together",
  "fit ONE and TWO together",
  "get ONE and TWO together",
  "throw ONE and TWO together",
]

// These are kept apart from the game's own, so that a slip in those is noticed.
const out_of_view: List<Place> = [:drawer, :suitcase, :wastebasket, :apron]

fn TestGame.hides(self, thing: Thing) -> Bool { out_of_view.has(@place(thing)) }

fn pairing(wording: Str, one: Thing, two: Thing) -> Text {
  wording.replace("ONE", one.title).replace("TWO", two.title)
}

test "on any morning, two things are put together in view or not at all" (
  days: [[Deed; 4]; 7],
  today: Day,
  first: Thing,
) {
  game = played_until(today, days)
  for second in Thing.all.filter(thing => thing != first) {
    for wording in pairings {
      var paired = copy game
      response = paired.say(pairing(wording, first, second))
      expect Thing.all.all(
        thing => not paired.hides(thing) or paired.place(thing) == game.place(thing)
      )
      if not game.hides(second) { continue }

      if game.hides(first) or game.place(first) == :away {
        expect paired.stay() == game.stay()
      } else {
        var reversed = copy game
        expect response == reversed.say(pairing(wording, second, first))
        expect paired == reversed
      }
    }
  }
}

test "on any morning, a thing goes wherever the one that it's set beside is, except the apron" (
  days: [[Deed; 4]; 7],
  today: Day,
  moved: Thing,
) {
  game = played_until(today, days)
  can_move = today != :sunday and game.place(moved) != :away
  for other in Thing.all.filter(thing => thing != moved and game.place(thing) != :away) {
    for verb in ["put", "stand", "turn", "take", "hide"] {
      var beside = copy game, there = copy game
      response = beside.say("{verb} {moved.title} beside {other.title}")
      if game.place(other) == :apron {
        expect beside.stay() == game.stay()
        expect response.starts_with("{capitalized(other.title)} is in your apron.") == can_move
      } else {
        expect response == there.say("{verb} {moved.title} in {game.place(other).title}")
        expect beside == there
      }
    }
  }
}

test "a week in which every move is put back is a week of silence" (days: [[Deed; 6]; 6]) {
  var game = TestGame.new(), idle = TestGame.new()
  for deeds in days {
    for deed in deeds { game.perform(deed) }
    for thing in game.stay().morning.changed_things() { _ = game.say("put {thing.title} back") }
    expect game.play("clean; leave") == idle.play("clean; leave")
  }

  expect game.say("read note") == idle.say("read note")
}

test "putting back her move keeps the way that she turned the thing" {
  var game = TestGame.new()
  _ = game.play("put ticket on sill; put photo on bed; [Tuesday]; put ticket back")
  expect game.room().place(:ticket) == :windowsill
  expect game.room().pose(:ticket) == :open
}

table Verb  | text: Str {
  put       | "put"
  take      | "take"
  stand     | "stand"
  wind      | "wind"
  join      | "join"
  unfold    | "unfold"
  turn      | "turn"
  look      | "look"
  return_it | "return"
}

test "a week of typed lines always ends with a note, and nothing is stolen" (
  days: [[(Verb, Thing, Thing?, Place?); 8]; 7],
) {
  var game = TestGame.new()
  for lines in days {
    expect not game.is_over()
    for (verb, thing, other, place) in lines {
      expect game.say("{verb.text} {thing.title} {other?.title else ""} {place?.phrase else ""}")
        != ""
    }

    pocketed = game.room().things_at(:apron)
    expect pocketed.all(thing => thing.kind != :belonging)
    _ = game.say("leave")
    expect game.room().things_at(:apron) == pocketed
  }

  expect game.is_over() and game.has_read_note()
}

test "a fourth change has to wait, and undoing three gives their minutes back" {
  var game = TestGame.new()
  _ = game.play("put ticket by phone; wind watch; stand photo up")
  for line in ["leave toffee on pillow", "put the letter and the key together"] {
    expect game.say(line)
      == "There isn't time. You've changed three things, and would have to put one back."
  }

  expect game.play("undo; undo; undo").ends_with("(You have three spare minutes.)")
  expect game.say("undo") == "You haven't moved anything that you could take back."
}

test "a thing that can't be put back or turned says why" {
  var game = first_asked()
  expect game.say("put boat back") == "It wasn't here yesterday."
  expect game.say("put key back") == "It's like that already."
  expect game.say("turn key") == "It's best the way it is."
}

test "a present that hasn't come yet isn't there, whatever it's to go with" {
  var game = first_asked()
  for line in [
    "put orange back",
    "put the orange beside the shell",
    "put the ticket and the orange together",
    "put the orange and the key together",
  ] {
    expect game.say(line) == "There's nothing like that in the room."
  }
}

test "when two things change places, the verb and it are the second one's" {
  var game = TestGame.new()
  expect game.say("wind the photograph and the watch together")
    == "You put the watch on the windowsill, with the photograph. You wind the watch. "
      + "It thinks for a moment, and goes on. (You have two spare minutes.)"
  expect game.say("look at it").starts_with("A man's steel wristwatch.")
}

test "leaving finishes any cleaning that's left, and quitting doesn't" {
  var game = TestGame.new()
  expect game.play("clean; leave").starts_with("You pull the door to.\n\n")
  expect game.play("make bed; leave")
    .starts_with("You finish the cleaning, and pull the door to.\n\n")
  expect game.say("quit") == "You pull the door to, and wheel the trolley on."
}
