// Plays the mornings after, to see that all that she did overnight can be found by looking.
import ./command
import ./differences
import ./ending { Ending }
import ./game { Deed, TestGame, hints_in, rest_of_line, walkthrough }
import ./meanings
import ./prose { capitalized }
import ./questions { Answer }
import ./replies
import ./room { Chapter, Exposure, Place, Pose, Room, State, Thing }
import ./scenery

// What a player reads who looks only where the game says to, and on Sunday at what it says has
// gone.
fn TestGame.follow_hints(edit self) -> Text {
  door = @say("look")
  var read = copy door, hints = hints_in(door)
  for place in Place.all.filter(place => hints.contains(place.title)) {
    seen = @say("look {place.title}")
    read.add("\n{seen}")

    var subject = ""
    for sentence in seen.split('.').map(part => part.trim()) {
      if sentence.starts_with("Yesterday ") { subject = sentence.cut_text(" was ").0 }
      if sentence.starts_with("Something new ") { subject = sentence.cut(',').0 }
      if sentence.starts_with("The pawn is still ") { subject = "the pawn" }
      if sentence == "It's worth a closer look" { hints.add(subject) }
    }
  }

  hints.add(rest_of_line(door, "The suitcase has gone, and so have "))
  for thing in Thing.all {
    if hints.contains(thing.title) { read.add("\n{@say("look {thing.title}")}") }
  }

  read
}

// These words are kept apart from the game's own, so that a slip in those is noticed.
table how_it_lies(thing: Thing, pose: Pose, exposure: Exposure) -> Str {
  :ticket     | :open   | _        => "halves together"
  :ticket     | :closed | _        => "halves apart"
  :photograph | :open   | :in_view => "standing up"
  :photograph | :open   | _        => "face up"
  :photograph | :closed | _        => "face down"
  :watch      | :open   | _        => "ticking"
  :watch      | :closed | _        => "stopped"
  :letter     | :open   | _        => "lying open"
  _           | _       | _        => "folded"
}

fn expect_change_is_told(read: Str, thing: Thing, was: State, now: State) {
  if now == was {
    expect not read.contains("Yesterday {thing.title}")
    expect not read.contains("{capitalized(thing.title)} is no longer")
    return
  }

  if now.place == :away {
    expect read.contains("{capitalized(thing.title)}, which was {was.place.phrase}, has gone.")
    return
  }

  // The hints lead to a thing itself just when there's something new to see on it, or it's asking.
  is_new = was.place == :away
  expect read.contains(scenery.appearance(thing, now.chapter))
    == (is_new or now.chapter != was.chapter or thing == :pawn)
  if is_new {
    expect read.contains("Something new has come: {thing.title}, {now.place.phrase}")
    return
  }

  if thing == :pawn and now.place == was.place {
    expect read.contains("The pawn is still {now.place.phrase}")
    return
  }

  var from: Text = was.place.phrase, to: Text = now.place.phrase
  if now.pose != was.pose {
    from.add(", {how_it_lies(thing, was.pose, was.place.exposure)}")
    to.add(", {how_it_lies(thing, now.pose, now.place.exposure)}")
  }

  expect read.contains("Yesterday {thing.title} was {from}. She has put it {to}")
}

fn TestGame.expect_hints_find_all(edit self, left: Room, found: Room) {
  read = @follow_hints()
  for trace in @stay().last_night.traces { expect read.contains(trace.text) }
  for _, manner in @stay().last_night.manners { expect read.contains(manner) }
  for thing in Thing.all {
    expect_change_is_told(read, thing, left.state(thing), found.state(thing))
    if found.place(thing) != :away {
      expect @say("look {thing.title}").contains(scenery.appearance(thing, found.chapter(thing)))
    }
  }
}

test "what's put away is found by a closer look" {
  var game = TestGame.new()
  expect not game.say("look").contains("watch")
  expect game.say("look in drawer").ends_with("In the drawer: the watch (stopped).")
  expect game.say("look at watch").ends_with("The watch (stopped) is in the drawer.")
  expect game.say("look at orange") == "There's nothing like that in the room."
}

test "the next morning dwells on what changed" {
  var game = TestGame.new()
  tuesday = game.play("put ticket beside telephone; stand photograph up; [Tuesday]")
  expect tuesday.contains("--- Tuesday ---")
  expect tuesday.contains(
    "Yesterday the ticket was beside the telephone. She has put it on the pillow"
  )
  expect tuesday.contains(
    "Worth a closer look: the photograph, the pawn, the telephone and the desk."
  )
  expect game.say("look telephone").contains("first four digits")
  expect game.say("look photograph").contains("fresh pencil")
}

test "what she puts away is missed from the door, and found by looking" {
  var game = TestGame.new()
  thursday = game.play("[Thursday]")
  expect thursday.contains("The ticket is no longer on the tea tray.")
  expect thursday.contains("Worth a closer look: the wastebasket.")
  expect game.play("empty bin; look bin").contains("like a question")
}

test "every overnight change is found by following the hints, even after cleaning and moving" (
  days: [[Deed; 6]; 6],
) {
  var game = TestGame.new(), left = Room.at_check_in(), found = Room.at_check_in()
  for deeds in days {
    for deed in deeds { game.perform(deed) }
    game.expect_hints_find_all(left, found)

    left = game.room()
    expect game.say("leave").contains(differences.from_the_door(game.stay().last_night))
    _ = game.say("clean")
    found = game.room()
    game.expect_hints_find_all(left, found)
    expect game.room() == found and game.stay().morning.minutes_left() == 3
  }
}

test "looking at the pen that she has run dry leads to the desk" {
  var game = TestGame.new()
  _ = game.play("open letter; stand photo up; [Tuesday]; put letter back; [Wednesday]")
  expect game.say("look desk").contains("The hotel's pen had run dry")
  expect hints_in(game.say("look at the pen")).contains("the desk")
}

test "looking at whatever a trace mentions never says that it's as in every other room" {
  var game = TestGame.new()
  for step in walkthrough(each(Ending.all)).split(';') {
    for line in game.lines_for(step) {
      _ = game.say(line)
      if line != "leave" { continue }
      night = copy game.stay().last_night
      told = night.traces.map(trace => trace.text) + night.manners.values() + [game.reminder()]
      for word in told.join(" ").words() {
        expect game.say("look at {word}") != command.Misunderstanding.hotel_property.message
      }
    }
  }
}

test "the second cup isn't both upside down and set out" {
  tray = TestGame.new()
    .play("put flower on pillow; [Tuesday]; take flower; take boat; [Wednesday]; look tray")
  expect tray.contains("The second cup had been set out")
  expect not tray.contains("The second cup had been turned upside down")
  expect tray.contains("DO NOT DISTURB")
}

// Any replies may fall on one night, along with a present, so they can't share a prop.
test "only one thing that she can do in a night makes use of the second cup" {
  var all_replies = List<replies.Reply>(), sights = Set<Text>()
  all_replies += [replies.putting_off(1), replies.standing_firm()]
  chapters: List<Chapter> = [0, 1, 2, 3]
  for thing in Thing.all {
    if thing.kind == :present { sights.add(replies.presenting(thing)) }
    all_replies += [replies.holding_on(thing), replies.letting_be(thing)]
    all_replies += Place.all.map(place => replies.smarting(thing, place))
    all_replies += Place.all.map(place => replies.warming_to(thing, place))
    all_replies += chapters.map(chapter => replies.dwelling_on(thing, chapter))
    for venture in meanings.Venture.all {
      all_replies.push(replies.balking(venture, thing))
      all_replies += chapters.map(steps => replies.venturing(venture, steps, thing))
    }
  }

  for reply in all_replies {
    sights.extend([reply.trace?.text else "", reply.gesture?.manner else ""])
  }

  for (_, _, manner) in replies.whims { sights.add(manner) }
  for answer in Answer.all { sights.add(replies.scene(answer).text) }
  expect sights.count(sight => sight.contains("second cup")) == 1
}

test "a place says when a thing that's hidden in it is worth a closer look" {
  var game = TestGame.new()
  expect game.play("wind watch; put watch in bin; [Tuesday]").contains("closer look: the suitcase.")
  expect game.say("look suitcase").ends_with("everything she owns. It's worth a closer look.")
  expect game.follow_hints().contains("A funeral card")
}

test "a belonging looks different after each step that she takes with it" {
  thing = each(Thing.all.filter(thing => thing.kind == :belonging))

  // The letter's last step posts it.
  chapters: List<Chapter> = if thing == :letter { [0, 1, 2] } else { [0, 1, 2, 3] }
  looks: List<Text> = chapters.map(chapter => "{scenery.appearance(thing, chapter)}")
  expect Set.of(looks).size == chapters.size
}

test "until Saturday, a changed room makes the next morning look different" (days: [[Deed; 3]; 5]) {
  var game = TestGame.new()
  for deeds in days {
    var idle = copy game
    for deed in deeds { game.perform(deed) }
    is_changed = game.room() != idle.room()
    arrival = game.play("clean; leave")
    _ = idle.play("clean; leave")
    expect (game.follow_hints() != idle.follow_hints()) == is_changed
    if is_changed {
      expect not arrival.contains("Everything is where you left it.")
    }
  }
}

test "a reply that looks like a whim from the door is told apart by a closer look" {
  var idle = TestGame.new()
  _ = idle.play("[Thursday]; put flower in bin; turn photo; [Friday]")
  var game = copy idle
  expect game.play("turn photo; [Saturday]") == idle.play("[Saturday]")
  expect game.follow_hints().contains("wrapped in a cardigan")
  expect idle.follow_hints().contains("She has begun to pack")
}

test "she may pack her reply to Saturday, and then only the note shows it" {
  var idle = TestGame.new()
  _ = idle.play("leave toffee on pillow; wind watch; [Saturday]")
  var game = copy idle
  expect game.play("stop watch; [Sunday]") == idle.play("[Sunday]")
  for title in Place.all.map(place => place.title) + Thing.all.map(thing => thing.title) {
    expect game.say("look {title}") == idle.say("look {title}")
  }

  note = game.say("read note")
  expect note.contains("On Saturday you stopped the watch")
    and note.contains("That night I didn't.")
  expect idle.say("read note").contains("and Saturday everything was as I had left it.")
}

test "a reply that she can't pack still shows on Sunday" {
  var game = TestGame.new()
  sunday = game.play("[Saturday]; put key by phone; [Sunday]")
  expect sunday.contains("Worth a closer look: the telephone and the tea tray.")
  expect game.say("look telephone").contains("first four digits")
}
