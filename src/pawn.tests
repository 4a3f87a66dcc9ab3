// Plays her questions with the pawn, and what comes of each answer.
import ./game { Deed, TestGame, first_asked, hints_in, rest_of_line }
import ./room { Place, State }

test "a question is new, then waits, and is then dropped" {
  var game = first_asked()
  tuesday = game.say("look")
  expect tuesday.contains("Something new has come: the pawn, on the tea tray")
  expect tuesday.contains("She has a new question for you, her first.")
  expect game.say("look pawn")
    .contains("Beside the telephone it would say ring, and on the desk it would say write.")
  expect game.say("take pawn").contains("never pocketed")

  wednesday = game.play("put pawn by phone; undo; clean; [Wednesday]")
  expect wednesday.contains("Her first question is still waiting.")
  expect hints_in(wednesday) == "the pawn, the telephone and the desk."
  expect game.say("look desk").contains("A clean sheet of notepaper")

  expect game.play("[Thursday]").contains("She has dropped her first question")
  expect game.place(:pawn) == :away and game.guest().nerve == 2 and game.guest().warmth == 2

  note = game.play("[Sunday]; read note")
  expect note.contains("to ask whether I should ring Col, or write. No answer came")
  expect note.contains("I didn't cross, or ring, or write")
}

test "not knowing brings the pawn back, but buys no time" {
  var game = first_asked()
  wednesday = game.play("put pawn on pillow; [Wednesday]")
  expect wednesday.contains("Her first question is still waiting.")
  expect wednesday.contains("She has slept well") and game.place(:pawn) == :tray

  var unsure = copy game
  expect unsure.say("put pawn back").starts_with("You put the pawn on the pillow")
  expect unsure.play("[Thursday]").contains("She has dropped her first question")

  thursday = game.play("take boat; [Thursday]")
  expect thursday.contains("The pawn is still on the tea tray")
  expect thursday.contains("She has dropped her first question")
  expect thursday.contains("She has a new question for you, her second.")

  friday = game.play("put pawn by phone; [Friday]")
  expect friday.contains("I don't know.") and not hints_in(friday).contains("the telephone")
  expect friday.contains("Her second question is still waiting.")
}

test "once the pawn has been binned, she asks no more" {
  var game = first_asked()
  wednesday = game.play("throw pawn in bin; [Wednesday]")
  expect wednesday.contains("no courage left") and wednesday.contains("won't risk another")
  for lines in ["take boat", "leave shell on desk", "leave toffee on pillow"] {
    expect game.place(:pawn) == :away
    _ = game.play("{lines}; leave")
  }

  expect game.guest().warmth == 6 and game.place(:pawn) == :away
}

test "she asks nothing on the night of a slight, however warm she is" {
  var game = first_asked()
  week = game.court(["take boat", "leave shell on desk", "take orange", "throw key in bin"])
  expect week.warmth == [4, 6, 8, 6] and game.place(:pawn) == :away
}

test "she asks nothing on Saturday night, and checkout drops a question that's open" {
  var game = TestGame.new()
  _ = game.play("[Friday]")
  var later = copy game
  expect game.play("wind watch; [Saturday]").contains("a new question")
  expect game.play("[Sunday]").contains("She has dropped her first question")
  expect not later.play("[Saturday]; wind watch; [Sunday]").contains("question")
}

test "an answer closes its question, and the next may come that same night" {
  var game = first_asked(), warmer = first_asked()
  expect game.play("put pawn by phone; [Wednesday]")
    .contains("Her first question has been answered.")
  expect game.place(:pawn) == :away
  expect warmer.play("put pawn on desk; take boat; [Wednesday]")
    .contains("Her first question has been answered. She has a new question for you, her second.")
  expect warmer.say("look pawn")
    .contains("On the pillow it would say no, and on the windowsill it would say yes.")
  expect warmer.play("put pawn back; [Thursday]").contains("I don't know.")
}

test "the answer about her fault sets her nerve, and a slight still takes it all" {
  (thursday, nerve, warmth) = each(
    ("put pawn on pillow", 3, 5),
    ("put pawn on pillow; put watch by phone", 2, 5),
    ("put pawn on pillow; throw watch in bin", 0, 2),
    ("put pawn on sill; leave toffee in drawer", 0, 6),
  )
  var game = first_asked()
  expect game.court(["open letter", "put letter back"]).nerve == [1, 0]
  expect game.play("{thursday}; [Friday]").contains("Her second question has been answered.")
  expect game.guest().nerve == nerve and game.guest().warmth == warmth
  expect (game.place(:pawn) == :tray) == (warmth == 6)
}

fn TestGame.calls(self) -> Int { @guest().steps_taken(:ring, @room()) }

test "told to ring, she rings by herself whenever she has the nerve" {
  var game = first_asked()
  expect game.play("put pawn by phone; [Wednesday]").contains("She has slept a little")
  expect game.say("look phone").contains("The directory was lying open")

  // The key is Tuesday's whim.
  expect game.room().things_changed_since(game.stay().last_night.before) == [:key, :pawn]

  expect game.play("[Thursday]").contains("no courage left")
  expect game.say("look phone").contains("eleven seconds. She had needed no urging.")
  expect not game.play("[Friday]; look phone").contains("meter")
  expect game.guest().warmth == 3

  expect game.play("take boat; [Saturday]").contains("a new question for you, her second")
  expect game.say("look phone").contains("two hours and ten minutes")
  expect game.place(:orange) == :tray

  note = game.play("[Sunday]; read note")
  expect note.contains("he came over on the early one") and not note.contains("together")
  expect note.contains("On Wednesday night I went ahead of my own accord. I let it ring.")
  expect note.count("of my own accord") == 3
  expect note.contains("On Wednesday, Thursday and Saturday everything was as I had left it.")
}

test "told to write, she posts the letter by herself" {
  var game = first_asked()
  expect game.play("put pawn on desk; take boat; [Wednesday]; look letter").contains("has grown")
  expect game.play("put pawn on pillow; [Thursday]").contains("She has slept well")
  expect game.say("look letter").contains("covers both sides")
  expect game.place(:orange) == :tray and game.place(:pawn) == :away

  friday = game.play("take orange; [Friday]")
  expect friday.contains("So has one envelope.") and game.place(:letter) == :away
  expect friday.contains("a new question for you, her third")
  expect game.say("look pawn")
    .contains("In the drawer it would say yes, and in the suitcase it would say goodbye.")
}

test "an answer counts on a morning with a slight" {
  var game = first_asked()
  expect game.play("put pawn by phone; throw watch in bin; [Wednesday]").contains("no courage left")
  expect game.calls() == 0
  expect game.play("take boat; [Thursday]; look phone").contains("The directory was lying open")
}

test "her resolve gives way to letting be, and to a venture that you urge" {
  var game = first_asked()
  expect game.play("put pawn by phone; hide letter; [Wednesday]").contains("She has slept well")
  expect game.play("join ticket; [Thursday]; look sill").contains("elbow marks")
  expect game.calls() == 0
  expect game.play("[Friday]").contains("no courage left")
  expect game.say("look phone").contains("The directory was lying open")
}

// It's Thursday. She has taken one step in her resolve, has no nerve, and can face two ventures.
fn blamed(first_answer: Str) -> TestGame {
  var game = first_asked()
  _ = game.play("put pawn {first_answer}; take boat; [Wednesday]; put pawn on sill; [Thursday]")
  game
}

test "the blame costs her a night, and then she can face two ventures" {
  var game = blamed("by phone")
  expect game.guest().nerve == 0 and game.calls() == 1 and game.place(:orange) == :tray

  expect game.play("put ticket on sill; take orange; [Friday]; look sill").contains("elbow marks")
  expect game.say("look phone").contains("eleven seconds")

  _ = game.play("put ticket on sill; leave toffee in suitcase; leave shell in drawer; [Saturday]")
  expect game.say("look ticket").contains("has been mended")
  expect game.say("look phone").contains("two hours and ten minutes")
  expect game.play("put ticket on sill; take drawing; [Sunday]; read note")
    .contains("and Col knows it")
}

test "with the nerve for one of two ventures, she hides the thing that asked for the second" {
  var game = blamed("by phone")

  // The key joins the flower, which is the one kindness.
  _ = game.play("put key by phone; open letter; [Friday]")
  expect game.calls() == 2 and game.room().state(:letter) == State { place: :drawer }
  expect game.say("look letter").contains("shoved right to the back")
}

test "on the night of the blame she still faces only one venture" {
  var game = first_asked()
  _ = game.play(
    "put pawn by phone; take boat; [Wednesday]; put pawn on sill; join ticket; open letter"
  )
  expect game.play("[Thursday]; look tray").contains("aspirin")
  expect game.place(:ticket) == :drawer and game.place(:letter) == :desk
}

test "urging her resolve doesn't give it two steps" {
  var game = blamed("by phone")
  _ = game.play("take orange; leave toffee in drawer; put watch by phone; [Friday]")
  expect game.calls() == 2 and game.guest().nerve > 0
}

test "a third venture has to wait, and she says why" {
  var game = blamed("by phone")
  note = game.play("join ticket by phone; open letter; take orange; [Sunday]; read note")
  expect note.contains("I can face only two frightening things")
}

test "a letter that she has just posted doesn't come back in her reply about the telephone" {
  (kindness, calls) = each(("look", 0), ("leave shell in drawer", 1))
  var game = blamed("on desk")

  // The flower is by the telephone too, which gives her the nerve for one step.
  _ = game.play("take orange; [Friday]; put letter by phone; put key by phone")
  _ = game.play("{kindness}; [Saturday]")
  expect game.room().chapter(:letter) == 3 and game.calls() == calls
  expect game.place(:letter) == :away
}

// It's Friday, the letter has been posted, and her third question is new.
fn last_asked() -> TestGame {
  var game = first_asked()
  _ = game.play(
    "put pawn on desk; take boat; [Wednesday]; put pawn on pillow; [Thursday]; take orange; [Friday]"
  )
  game
}

test "told to come back, she leaves the pawn in the drawer, and is in April's register" {
  var game = last_asked()
  (friday, saturday, between) =
    each(("put pawn in drawer", "look", Place.away), ("look", "put pawn in drawer", Place.tray))
  _ = game.play("{friday}; [Saturday]")
  expect game.place(:pawn) == between

  expect hints_in(game.play("{saturday}; [Sunday]")).contains("the drawer")
  expect game.say("look drawer").contains("In the drawer: the pawn.")
  expect game.say("look pawn").contains("nothing left to ask")
  expect game.say("take pawn").ends_with("She will be back for it.")
  expect game.say("read note").contains("With love")
  closing = game.say("leave")
  expect closing.contains("In April") and not closing.contains("postcard")
}

test "told goodbye, she takes the pawn and sends a postcard, and told neither she does neither" {
  var game = last_asked()
  friday = each("pack pawn", "put pawn on desk", "throw pawn in bin", "look")
  closing = game.play("{friday}; [Sunday]; read note; leave")
  expect game.place(:pawn) == :away and not closing.contains("April")
  expect closing.contains("postcard") == (friday == "pack pawn")
}

test "her farewell doesn't contradict the last answer" {
  (tuesday, farewell) = each(
    ("join ticket", "with nothing finished"),
    ("pack ticket; pack letter", "The island will keep."),
  )
  answer = each("put pawn in drawer", "pack pawn")
  var game = first_asked()
  _ = game.court(["take boat; {tuesday}", "leave shell on desk; pack photo", "", "", answer])
  parting = game.say("look tray") + rest_of_line(game.say("read note"), "I am going home")
  expect parting.contains(farewell) and not parting.contains("If I come again")
  if answer == "pack pawn" {
    expect not parting.contains("April") and not parting.contains("spring")
  }
}

test "the help explains the pawn" {
  expect TestGame.new().say("help").contains("A chess pawn on the tea tray is a question")
}

// Each question, with its two places. These are kept apart from the game's own.
const her_questions: List<(Text, [Place; 2])> = [
  ("first", [:telephone, :desk]),
  ("second", [:pillow, :windowsill]),
  ("third", [:drawer, :suitcase]),
]

test "each morning shows what has become of her questions, and hints at one that's open" (
  days: [(Place, [Deed; 4]); 6],
) {
  var game = TestGame.new()
  for (place, deeds) in days {
    for deed in [Deed.move(:pawn, place)] + deeds[..] { game.perform(deed) }
    left = game.room().state(:pawn)
    arrival = game.say("leave")
    for at, (nth, places) in her_questions {
      was_open = left.chapter == at + 1
      is_open = game.room().chapter(:pawn) == at + 1
      is_answered = was_open and places.has(left.place)
      expect arrival.contains("new question for you, her {nth}") == (is_open and not was_open)
      expect arrival.contains("{nth} question is still waiting") == (is_open and was_open)
      expect arrival.contains("{nth} question has been answered") == is_answered
      expect arrival.contains("dropped her {nth}") == (was_open and not is_open and not is_answered)
      if not is_open { continue }

      expect hints_in(arrival).contains("the pawn")
      for scene in places {
        expect hints_in(arrival).contains(scene.title)
        expect game.say("look pawn").lower_ascii().contains("{scene.phrase} it would say")
      }
    }
  }
}
