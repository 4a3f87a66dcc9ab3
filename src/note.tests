import ./game { account_of, rest_of_line }
import ./moves { Move, pass_day }
import ./overnight { Overnight }
import ./questions { Answer }
import ./room { Chapter, State }
import ./stay { Stay }

// These words are kept apart from the note's own, so that a slip in those is noticed.
const turns: List<(Text, Thing, Pose)> = [
  ("fitted the halves of the ticket together", :ticket, :open),
  ("parted the halves of the ticket", :ticket, :closed),
  ("turned the photograph up", :photograph, :open),
  ("laid the photograph on its face", :photograph, :closed),
  ("wound the watch", :watch, :open),
  ("stopped the watch", :watch, :closed),
  ("unfolded the letter", :letter, :open),
  ("folded the letter", :letter, :closed),
]

table answer_to(question: Chapter, place: Place) -> Answer? {
  1 | :telephone  => :ring
  1 | :desk       => :write
  2 | :pillow     => :not_her_fault
  2 | :windowsill => :her_fault
  3 | :drawer     => :come_back
  3 | :suitcase   => :goodbye
  _ | _           => none
}

// All that could truthfully follow "you" in an account of a morning, judged by the rooms alone.
fn truths(yesterday: Room, found: Room, left: Room) -> Map<Text, Sign> {
  var deeds = Map<Text, Sign>()
  for (words, thing, pose) in turns {
    if found.pose(thing) != pose and left.pose(thing) == pose {
      deeds[words] = :turned(thing, pose)
    }
  }

  for thing in Thing.all {
    (from, to) = (found.place(thing), left.place(thing))
    old_company = if from.exposure == :in_view { found.things_at(from) } else { [thing] }
    for other in left.things_at(to).filter(other => not old_company.has(other)) {
      deeds["brought {thing.title} and {other.title} together"] = :together(thing, other, to)
    }

    if from == to { continue }
    deeds["got {thing.title} out of {from.title}"] = :rescued(thing, from)
    if to == :apron {
      verb = if thing.kind == :gift { "took back" } else { "took" }
      deeds["{verb} {thing.title}"] = :placed(thing, to)
    } else if thing.kind == :gift and from == :apron and to == :wastebasket {
      deeds["put {thing.title} in the wastebasket"] = :tossed(thing)
    } else if thing == :pawn and answer_to(found.chapter(thing), to) is some(answer) {
      deeds["put the pawn {to.phrase}"] = :answered(answer)
    } else {
      deeds["put {thing.title} {to.phrase}"] = :placed(thing, to)
    }

    if to == yesterday.place(thing) {
      deeds["put {thing.title} back {to.phrase}"] = :put_back(thing, to)
    }
  }

  deeds
}

type Recollection { deed: Text, heard: Text, outcome: Text, unquoted: Text }

// Splits her account of a morning into what she says of each deed.
fn read_account(note: Str, day: Day) -> List<Recollection> {
  var marked = account_of(note, day)
  for link in links { marked = marked.replace(" {link} ", "\n") }
  for hearing in hearings { marked = marked.replace("{hearing} \"", "\"") }
  marked.lines().map(line => {
    (did, rest) = line.cut('"')
    (heard, after) = (rest else "").cut('"')
    (outcome, unquoted) = (after else "").cut_text("I thought you meant the same when you ")
    Recollection { deed: did, heard, outcome: outcome.trim(), unquoted: unquoted else "" }
  })
}

fn come_to_the_same(one: Sign, other: Sign) -> Bool {
  match (meanings.of(one).intent, meanings.of(other).intent) {
    (:urge(first), :urge(second)) => first == second
    (:dwell_on(first), :dwell_on(second)) => first == second
    (:hold_on(first), :hold_on(second)) => first == second
    (:let_be(first), :let_be(second)) => first == second
    (:kindness(first), :kindness(second)) => first == second
    else => false
  }
}

// The moves and turns between two rooms that none of the signs speaks of.
fn acts_missing_from(signs: [Sign], found: Room, left: Room) -> List<Act> {
  var missing = List<Act>()
  for thing in Thing.all {
    if found.pose(thing) != left.pose(thing) and not signs.has(:turned(thing, left.pose(thing))) {
      missing.push(:turn(thing))
    }

    is_named = signs.any(sign => sign is not :turned(_, _) and deed(sign).contains(thing.title))
    if found.place(thing) != left.place(thing) and not is_named { missing.push(:move(thing)) }
  }

  missing
}

// A plain model of which of a day's signs are quoted, and which are told only as deeds.
fn model_account(signs: [Sign], found: Room, left: Room) -> (List<Sign>, List<Sign>) {
  quoted = signs.filter(sign => {
    first = signs.first_where(other => come_to_the_same(other, sign))
    first is none or first == sign
  })

  var unquoted = List<Sign>()
  for sign in signs {
    told = quoted + unquoted
    if acts_missing_from(told + [sign], found, left) != acts_missing_from(told, found, left) {
      unquoted.push(sign)
    }
  }

  (quoted, unquoted)
}

test "the note credits you with just what you did, and says what she made of it" (
  days: [[Move; 6]; 6],
) {
  var week = Stay.new(), yesterday = Room.at_check_in(), true_of = List<Map<Text, Sign>>()
  var mornings = List<(Room, Room)>()
  for moves in days {
    found = week.morning.room
    pass_day(edit week, moves)
    mornings.push((found, week.last_night.before))
    true_of.push(truths(yesterday, found, week.last_night.before))
    yesterday = week.last_night.before
  }

  note = week.note else ""
  var outcomes = Set<Text>()
  for at, readings in week.guest.diary {
    recalled = read_account(note, Day.all[at])
    (found, left) = mornings[at]
    (quoted, unquoted) = model_account(readings.map(reading => reading.sign), found, left)
    expect acts_missing_from(quoted + unquoted, found, left) == []
    expect recalled.size == quoted.size
    if Day.all[at] == :saturday { outcomes = Set() }
    for position, reading in readings.filter(entry => quoted.has(entry.sign)) {
      said = recalled[position]
      expect true_of[at].get(said.deed) == reading.sign
      expect said.heard == meanings.of(reading.sign).words
      expect said.outcome == if outcomes.has(reading.outcome) { "" } else { reading.outcome }
      outcomes.add(reading.outcome)

      alike = unquoted.filter(sign => come_to_the_same(reading.sign, sign))
      expect said.unquoted.trim_suffix(".") == listed(alike.map(sign => deed(sign)))
      for sign in alike { expect true_of[at].get(deed(sign)) == sign }
    }
  }
}

test "the note tells what came of all that it quotes for Saturday, once, whatever it has told before" (
  routine: [Move; 4],
  is_busy: [Bool; 5],
) {
  var week = Stay.new()
  for busy in is_busy {
    pass_day(edit week, if busy { routine[..] } else { [] })
  }

  pass_day(edit week, routine)

  recalled = read_account(week.note else "", :saturday)
  for reading in week.guest.diary[5] {
    expect recalled.count(said => said.outcome == reading.outcome) == 1
  }
}

test "an outcome that two of Saturday's sayings share is told once" {
  var week = Stay.new()
  for _ in 0..5 { pass_day(edit week, []) }
  pass_day(edit week, [
    Move { thing: :ticket, place: :wastebasket, pose: :open },
    Move { thing: :letter, place: :drawer, pose: :open },
    Move { thing: :key, place: :telephone },
  ])

  expect week.guest.diary[5].count(reading => reading.outcome.contains("that had to wait")) == 2
  expect (week.note else "").count("that had to wait") == 1
}

test "each deed of a busy morning is followed by what came of that one" {
  var week = Stay.new()
  pass_day(edit week, [
    Move { thing: :ticket, place: :telephone },
    Move { thing: :watch, place: :drawer, pose: :open },
    Move { thing: :shell, place: :pillow },
  ])
  for _ in 0..5 { pass_day(edit week, []) }

  recalled = read_account(week.note else "", :monday)
  expect recalled.map(said => "{said.deed}: {said.outcome.first_bytes(23)}") == [
    "put the ticket beside the telephone: I looked up my brother'",
    "wound the watch: The watch was my father",
    "put the shell on the pillow: I listened to the shell",
  ]
}

// A gift is worth 2, and any other message 1.
fn guest_with(warmth: Int) -> Guest {
  var guest = Guest.new()
  while guest.warmth < warmth {
    var left = Room.at_check_in()
    left.set(if warmth - guest.warmth >= 2 { :shell } else { :key }, State { place: :pillow })
    _ = guest.spend_night(Room.at_check_in(), left)
  }

  guest
}

test "she signs more warmly at 2, and again at 8" {
  warmth = each(1..=12)
  expect write(guest_with(warmth), Room.at_check_in()).ends_with(match warmth {
    1 => "Yours sincerely,\nI. Marwick"
    2..=7 => "Yours ever,\nIsobel Marwick"
    else => "With love, if that's allowed,\nIsobel"
  })
}

test "a postscript needs a keepsake that she has finished with" {
  (thing, her_ending, words) = each(
    (Thing.watch, Ending.visited, "He will have the watch"),
    (Thing.watch, Ending.posted, "I shall send him the watch"),
    (Thing.key, Ending.begun, "Lift AND push"),
    (Thing.photograph, Ending.begun, "It was a pollack"),
  )
  var room = Room.at_check_in()
  room.set(thing, State { place: :desk, chapter: 2 })
  expect postscript(her_ending, room) == ""
  room.set(thing, State { place: :desk, chapter: 3 })
  expect postscript(her_ending, room).starts_with("P.S. {words}")
}

test "the note tells each question and unprompted step on its night, and which had no answer" (
  days: [(Place, [Move; 4]); 6],
) {
  var week = Stay.new(), nights = List<Overnight>(), answered = List<Int>()
  for (place, moves) in days {
    pass_day(edit week, [Move { thing: :pawn, place }] + moves[..])
    nights.push(week.last_night)
    left = week.last_night.before.state(:pawn)
    if answer_to(left.chapter, left.place) is not none { answered.push(left.chapter) }
  }

  note = week.note else ""
  for at, night in nights {
    account = rest_of_line(note, "\nOn {Day.all[at].title} night ")
    expect account.contains("of my own accord")
      == night.traces.any(trace => trace.text.contains("no urging"))

    asked = night.after.chapter(:pawn)
    is_new = asked > night.before.chapter(:pawn)
    for (number, words) in [(1, "ring Col, or write"), (2, "my fault"), (3, "should come back")] {
      expect account.contains(words) == (is_new and asked == number)
    }

    expect account.lower_ascii().contains("no answer") == (is_new and not answered.has(asked))
  }
}
