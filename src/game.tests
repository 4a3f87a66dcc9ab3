// First come the helpers for every test that plays the game, and then the tests of moving, undoing
// and cleaning. The other subjects have .tests files of their own: wording, where_to, hints,
// feelings, pawn and checkout.
import ./day { Day }
import ./ending { Ending }
import ./guest { Guest }

// A Game that a test can type lines into, and look inside.
pub type TestGame { game: Game }

pub fn TestGame.new() -> TestGame { TestGame { game: Game.new() } }

pub fn TestGame.stay(self) -> read Stay { @game.stay }
pub fn TestGame.guest(self) -> read Guest { @game.stay.guest }
pub fn TestGame.room(self) -> Room { @game.stay.morning.room }
pub fn TestGame.place(self, thing: Thing) -> Place { @room().place(thing) }
pub fn TestGame.reminder(self) -> Text { @game.reminder() }
pub fn TestGame.has_read_note(self) -> Bool { @game.has_read_note }
pub fn TestGame.is_over(self) -> Bool { @game.is_over }

pub fn TestGame.say(edit self, line: Str) -> Text { @game.respond(line) else "" }

// Plays each step of the script, and returns the last response. Semicolons part the steps.
pub fn TestGame.play(edit self, script: Str) -> Text {
  var response = ""
  for step in script.split(';') {
    for line in @lines_for(step) { response = @say(line) }
  }

  response
}

// A step is a line to type, or a later day such as [Thursday], which types "leave" until then.
pub fn TestGame.lines_for(self, step: Str) -> List<Text> {
  day = Day.all.first_where(named => step.trim() == "[{named.title}]") else return [step]
  nights = Int(day) - Int(@stay().day)
  expect nights > 0
  List.filled(nights, "leave")
}

pub type Deed = move(Thing, Place) | turn(Thing) | put_back(Thing) | undo | clean

pub fn TestGame.perform(edit self, deed: Deed) {
  order: Command = match deed {
    :move(thing, place) => :arrange(thing, :at(place), :as_it_is)
    :turn(thing) => :arrange(thing, :where_it_is, :over)
    :put_back(thing) => :put_back(thing)
    :undo => :undo
    :clean => :clean(none)
  }

  _ = @game.carry_out(order) catch _ {}  // A drawn deed may well be refused.
}

pub data Courtship {
  warmth: List<Int> = [],
  nerve: List<Int> = [],
  presents: List<(Day, Thing)> = [],
}

// Plays each morning, and records what its night led to.
pub fn TestGame.court(edit self, mornings: [Str]) -> Courtship {
  var week = Courtship {}
  for lines in mornings {
    arrival = @play("{lines}; leave")
    week.warmth.push(@guest().warmth)
    week.nerve.push(@guest().nerve)
    for thing in Thing.all.filter(thing => thing != :pawn) {
      if arrival.contains("new has come: {thing.title}") {
        week.presents.push((@stay().day, thing))
      }
    }
  }

  week
}

// A script for a whole week that ends that way.
pub table walkthrough(her_ending: Ending) -> Str {
  :expected    => "put ticket by phone; stand photo up; [Tuesday]; put ticket back; wind watch; [Wednesday]; put ticket back; put toffee in drawer; [Thursday]; put ticket on sill; put shell in drawer; [Friday]; put ticket back; put flower in drawer; [Saturday]; put ticket back; [Sunday]"
  :unannounced => "join ticket; stand photo up; [Tuesday]; put ticket back; wind watch; [Wednesday]; put ticket back; [Sunday]"
  :visited     => "put ticket by phone; stand photo up; [Tuesday]; put ticket back; wind watch; [Wednesday]; put ticket back; [Sunday]"
  :posted      => "open letter; stand photo up; [Tuesday]; put letter back; wind watch; [Wednesday]; put letter on desk; [Sunday]"
  :at_peace    => "pack ticket; pack letter; pack photo; [Sunday]"
  :begun       => "put ticket by phone; [Sunday]"
  :unmoved     => "[Saturday]; leave toffee on pillow; [Sunday]"
  :unspoken    => "clean; [Tuesday]; wind watch; stop watch; [Sunday]"
}

pub fn played_until(today: Day, days: [[Deed; 4]; 7]) -> TestGame {
  var game = TestGame.new()
  for at, deeds in days[..=Int(today)] {
    if at > 0 { _ = game.say("leave") }
    for deed in deeds { game.perform(deed) }
  }

  game
}

// It's Tuesday. Her nerve and warmth are both 2, and her first question is new.
pub fn first_asked() -> TestGame {
  var game = TestGame.new()
  _ = game.play("leave flower on pillow; [Tuesday]")
  game
}

pub fn note_after(week: Str) -> Text { TestGame.new().play("{week}; read note") }

// What follows the first `opening`, to the end of its line.
pub fn rest_of_line(text: Str, opening: Str) -> Text {
  (text.cut_text(opening).1 else "").cut('\n').0
}

// What her note says of that day's morning, after "On Monday you ".
pub fn account_of(note: Str, day: Day) -> Text { rest_of_line(note, "\nOn {day.title} you ") }

pub fn hints_in(text: Str) -> Text { rest_of_line(text, "Worth a closer look: ") }

test "a move says what it did, and what time is left" {
  var game = TestGame.new()
  expect game.say("put ticket beside letter")
    == "You put the ticket on the desk, with the letter. (You have two spare minutes.)"
  expect game.say("stand photo up").ends_with("(You have one spare minute.)")
  expect game.say("look").contains("You have changed the ticket and the photograph.")
  expect game.say("put ticket back").contains("she'll never know. (You have two spare minutes.)")
  expect game.say("undo").contains("The ticket is as it was a moment ago.")
}

test "a turn says which way it went" {
  (thing, opening, closing) = each(
    ("photo", "You stand the photograph up", "You lay the photograph on its face"),
    ("ticket", "You slide the halves of the ticket together", "You draw the halves"),
    ("watch", "You wind the watch", "You ease out the crown"),
    ("letter", "You open the letter", "You fold the letter"),
  )
  var game = TestGame.new()
  expect game.say("turn {thing}").starts_with(opening)
  expect game.say("turn {thing}").starts_with(closing)
}

test "her belongings can't be pocketed by any wording" {
  var game = TestGame.new()
  (line, reason) = each(
    ("take key", "never pocketed"),
    ("put key in apron", "never pocketed"),
    ("put key beside toffee", "The toffee is in your apron."),
  )
  expect game.say(line).contains(reason)
  expect game.room() == Room.at_check_in()
}

test "cleaning does the chores that are left" {
  var game = TestGame.new()
  expect game.say("make bed").starts_with("You make the bed")
  expect game.say("clean").starts_with("You change the towels")
  expect game.say("dust") == "That's done already."
}

test "putting back takes back your own move first, and then hers" {
  var game = TestGame.new()
  _ = game.play("put ticket by phone; [Tuesday]; put ticket on sill")
  expect game.say("put ticket back").contains("she'll never know")
  expect game.room().place(:ticket) == :pillow
  expect game.say("put ticket back").contains("she will see that you have")
  expect game.room().place(:ticket) == :telephone
}

test "undone moves, their order and cleaning make no difference to the next day" {
  var plain = TestGame.new(), fussy = TestGame.new()
  _ = plain.play("put ticket by phone; wind watch; [Tuesday]")
  _ = fussy.play(
    "wind watch; put photo in bin; clean; put photo back; leave toffee on bed; undo; "
      + "put ticket on desk; put ticket by phone; stand photo up; lay photo down; [Tuesday]"
  )
  expect fussy.stay() == plain.stay()
}

test "a week in which every move is put back is a week of silence" (days: [[Deed; 6]; 6]) {
  var game = TestGame.new(), idle = TestGame.new()
  for deeds in days {
    for deed in deeds { game.perform(deed) }
    for thing in game.stay().morning.changed_things() { _ = game.say("put {thing.title} back") }
    expect game.play("clean; leave") == idle.play("clean; leave")
  }

  expect game.say("read note") == idle.say("read note")
}

test "putting back her move keeps the way that she turned the thing" {
  var game = TestGame.new()
  _ = game.play("put ticket on sill; put photo on bed; [Tuesday]; put ticket back")
  expect game.room().place(:ticket) == :windowsill
  expect game.room().pose(:ticket) == :open
}

test "a fourth change has to wait, and undoing three gives their minutes back" {
  var game = TestGame.new()
  _ = game.play("put ticket by phone; wind watch; stand photo up")
  for line in ["leave toffee on pillow", "put the letter and the key together"] {
    expect game.say(line)
      == "There isn't time. You've changed three things, and would have to put one back."
  }

  expect game.play("undo; undo; undo").ends_with("(You have three spare minutes.)")
  expect game.say("undo") == "You haven't moved anything that you could take back."
}

test "a thing that can't be put back or turned says why" {
  var game = first_asked()
  expect game.say("put boat back") == "It wasn't here yesterday."
  expect game.say("put key back") == "It's like that already."
  expect game.say("turn key") == "It's best the way it is."
}

test "a present that hasn't come yet isn't there, whatever it's to go with" {
  var game = first_asked()
  for line in [
    "put orange back",
    "put the orange beside the shell",
    "put the ticket and the orange together",
    "put the orange and the key together",
  ] {
    expect game.say(line) == "There's nothing like that in the room."
  }
}

test "leaving finishes any cleaning that's left, and quitting doesn't" {
  var game = TestGame.new()
  expect game.play("clean; leave").starts_with("You pull the door to.\n\n")
  expect game.play("make bed; leave")
    .starts_with("You finish the cleaning, and pull the door to.\n\n")
  expect game.say("quit") == "You pull the door to, and wheel the trolley on."
}

table Verb  | text: Str {
  put       | "put"
  take      | "take"
  stand     | "stand"
  wind      | "wind"
  join      | "join"
  unfold    | "unfold"
  turn      | "turn"
  look      | "look"
  return_it | "return"
}

test "a week of typed lines always ends with a note, and nothing is stolen" (
  days: [[(Verb, Thing, Thing?, Place?); 8]; 7],
) {
  var game = TestGame.new()
  for lines in days {
    expect not game.is_over()
    for (verb, thing, other, place) in lines {
      expect game.say("{verb.text} {thing.title} {other?.title else ""} {place?.phrase else ""}")
        != ""
    }

    pocketed = game.room().things_at(:apron)
    expect pocketed.all(thing => thing.kind != :belonging)
    _ = game.say("leave")
    expect game.room().things_at(:apron) == pocketed
  }

  expect game.is_over() and game.has_read_note()
}
