// Plays weeks to their end: the endings, her note and Sunday's room.
import ./day { Day }
import ./ending { Ending }
import ./game { Deed, TestGame, account_of, note_after, rest_of_line, walkthrough }
import ./prose { listed }
import ./room { Thing }

// Plays `lines` from Wednesday, when the photograph and the key are on the windowsill.
fn note_from_wednesday(lines: Str) -> Text { note_after("[Wednesday]; {lines}; [Sunday]") }

// What she took you to be saying. Other quotes, such as "Dear Col", aren't yours.
fn quotes_on(note: Str, day: Day) -> List<Text> {
  pieces: List<Text> = account_of(note, day).split('"').map(piece => "{piece}")
  var quotes = List<Text>()
  for at in 1..pieces.size by 2 {
    if pieces[at - 1].words().last() is some("saying," | "for" | "heard,") {
      quotes.push(pieces[at])
    }
  }

  quotes
}

test "every ending can be reached" {
  her_ending = each(Ending.all)
  expect note_after(walkthrough(her_ending)).contains(her_ending.farewell)
  expect TestGame.new().play("{walkthrough(her_ending)}; look tray").contains(her_ending.sight)
}

test "once the ticket is mended it can't be parted, and once it's stamped she stands firm" {
  var game = TestGame.new()
  _ = game.play("put ticket on sill; leave toffee in drawer; [Tuesday]")
  _ = game.play("put ticket on sill; wind watch; [Wednesday]")
  expect game.say("part ticket") == "It's best the way it is."

  friday = game.play("put ticket on sill; [Thursday]; throw ticket away; [Friday]")
  expect friday.contains("It has been put there with some firmness.")
  expect game.place(:ticket) == :tray and game.say("look ticket").contains("VALID SUNDAY")

  note = game.play("[Sunday]; read note")
  expect account_of(note, :thursday)
    .ends_with("I found myself arguing with you, which is how I knew that I meant to go.")
  expect note.contains("Col has no idea.")
}

test "the note tells what she thought you were saying, day by day" {
  note = note_after("put ticket by phone; [Wednesday]; stand photo up; [Sunday]")
  expect note.contains(
    "On Monday you put the ticket beside the telephone, and I thought you were saying, "
      + "\"Ring, and say which boat.\" I looked up my brother's number"
  )
  expect note.contains("On Wednesday you turned the photograph up. I heard, \"Look at them.")
  expect note.contains("On Tuesday, Thursday, Friday and Saturday everything was as I had left it.")
}

test "of two sayings that urge one venture, the note gives the first" {
  note = note_from_wednesday("put ticket on sill")
  expect account_of(note, :wednesday)
    == "brought the ticket and the photograph together. I heard, \"Go and see him.\" "
      + "I watched the last boat out, and went so far as to look up the sailings."
  expect not note.contains("the ticket and the key") and not note.contains("You can still go home")
}

test "of two sayings that dwell on one thing, the note gives the first" {
  note = note_from_wednesday("put watch on sill")
  expect quotes_on(note, :wednesday) == ["He was the boy's father too."]
  expect account_of(note, :wednesday).contains("the card from the funeral")
}

test "the note gives one kindness for each gift" {
  note = note_from_wednesday("leave flower on sill; leave toffee by phone")
  expect quotes_on(note, :wednesday)
    == ["Whoever it is, I'm on your side.", "They look like nice children."]
}

test "holding on to the ticket isn't the same as sailing" {
  note = note_from_wednesday("[Thursday]; put ticket on sill")
  expect quotes_on(note, :thursday) == ["Don't give up on this.", "Go and see him."]
}

test "what's said again on a later day is told again, once" {
  note = note_from_wednesday("put ticket on sill; [Thursday]; put ticket back")
  expect quotes_on(note, :wednesday) == ["Go and see him."]
  expect quotes_on(note, :thursday) == ["No, I mean it. There's the boat. It goes every day."]
  expect account_of(note, :thursday).ends_with("rather bossy.")
  expect note.contains("On Monday, Tuesday, Friday and Saturday everything was as I had left it.")
}

test "her question, its answer and her own step are told around a repeat that isn't" {
  note =
    note_from_wednesday("put letter on sill; [Thursday]; put pawn on desk; leave flower by phone")
  expect quotes_on(note, :wednesday) == ["Write to the boy, if you can't write to the man."]
  expect rest_of_line(note, "On Wednesday night ")
    == "I stood the pawn on the tray, to ask whether I should ring Col, or write. And you answered."
  expect quotes_on(note, :thursday).has("Write. You'll say it better on paper.")
  expect note.contains("On Thursday night I went ahead of my own accord. I wrote down the thing")
}

test "a separate move or turn that says the same is told, but isn't quoted" {
  (lines, words, deeds) = each(
    ("put ticket on desk; put letter on tray", "If you can't go", "put the letter on the tea tray"),
    ("join ticket on sill", "It isn't as torn", "brought the ticket and the photograph together"),
    ("put photo on pillow; wind watch", "He was the boy's father", "wound the watch"),
    (
      "put ticket on desk; open letter on tray",
      "If you can't go",
      "unfolded the letter and put the letter on the tea tray",
    ),
  )
  note = note_from_wednesday(lines)
  expect (quotes_on(note, :wednesday).last() else "").starts_with(words)
  expect account_of(note, :wednesday).ends_with(". I thought you meant the same when you {deeds}.")
}

test "a repeat goes altogether if another saying tells of its move" {
  note = note_from_wednesday("put ticket by phone; put key by phone")
  expect quotes_on(note, :wednesday) == ["Ring, and say which boat.", "You can still go home."]
  expect not note.contains("put the key")
}

test "the note tells that she hadn't the nerve on Saturday, though she hadn't on Tuesday either" {
  note = note_after(
    "put ticket by phone; [Tuesday]; put ticket back; [Saturday]; put key by phone; [Sunday]"
  )
  balked = "I hadn't the nerve that night even to look at the telephone."
  expect account_of(note, :tuesday).ends_with(balked)
  expect account_of(note, :saturday).ends_with("\"Ask him if you may come in.\" {balked}")
}

test "an outcome that comes every day is told for Monday and for Saturday" {
  note = note_after("leave flower on pillow; leave{"; put flower back; leave".repeat(5)}")
  insisting = "\"No, I mean it. Sleep well, for once.\""
  expect account_of(note, :monday).contains("We called that flower thrift.")
  for day in Day.all[1..5] { expect account_of(note, day).ends_with(insisting) }
  expect account_of(note, :saturday).contains("{insisting} We called that flower thrift.")
}

test "two things that come out of one hiding place are read together" {
  (monday, tuesday, pair) = each(
    ("look", "put toffee by phone; put flower by phone", "the toffee and the flower"),
    ("put letter in drawer", "put letter on desk; put key on desk", "the letter and the key"),
  )
  expect note_after("{monday}; [Tuesday]; {tuesday}; [Sunday]").contains("brought {pair} together")
}

test "the note speaks of just the things that were left different each day" (days: [[Deed; 6]; 6]) {
  var game = TestGame.new(), changed = List<List<Thing>>()
  for deeds in days {
    found = game.room()
    for deed in deeds { game.perform(deed) }
    left = game.room()
    changed.push(Thing.all.filter(thing => found.state(thing) != left.state(thing)))
    _ = game.say("leave")
  }

  expect game.room().things_at(:suitcase) == []
  note = game.say("read note")
  for at, things in changed {
    account = note.lines().first_where(line => line.starts_with("On {Day.all[at].title} you "))
    expect (account is none) == things.is_empty()
    for thing in things { expect (account else "").contains(thing.title) }
  }

  quiet_days: List<Text> =
    Day.all[..6].filter(day => changed[Int(day)].is_empty()).map(day => "{day.title}")
  expect note.contains(Ending.unspoken.farewell) == (quiet_days.size == 6)
  expect note.contains("everything was as I had left it") == (0 < quiet_days.size < 6)
  if 0 < quiet_days.size < 6 {
    expect note.contains("\nOn {listed(quiet_days)} everything was")
  }
}

test "the note comes at checkout, and can't be missed" {
  var game = TestGame.new()
  expect game.play("[Saturday]; read note").starts_with("There's no note.")
  expect game.play("[Sunday]").contains("An envelope")
  expect game.say("leave").contains("To whoever does Room Twenty") and game.is_over()
}

test "a note that has been read isn't shown again on leaving" {
  var game = TestGame.new()
  _ = game.play("[Sunday]; read note")
  expect game.say("look").ends_with("(Type leave when you're ready.)")
  expect game.say("leave").starts_with("You strip the bed")
}

test "on Sunday a present can be kept, and nothing more can be said" {
  var game = TestGame.new()
  _ = game.play("[Saturday]; leave shell on pillow; [Sunday]")
  expect game.say(each("put boat on desk", "put boat back")) == "There's nobody left to say it to."
  expect not game.say("look").contains("In the suitcase")
  expect game.play("take boat; leave").contains("with the paper boat and the note in your apron")
}

test "on Sunday the suitcase has gone, nothing is put together, and taking can be undone" {
  var game = TestGame.new()
  _ = game.play("[Saturday]; leave shell on pillow; [Sunday]")
  expect game.say("look suitcase") == "There is only the stand."
  expect game.say("put the boat and the toffee together") == "There's nobody left to say it to."
  expect game.play("take boat; undo; leave").contains("Twenty-One, with the note in your apron")
}
