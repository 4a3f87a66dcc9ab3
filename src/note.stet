// The note that the guest leaves at checkout.
import ./day { Day }
import ./ending { Ending }
import ./guest { Guest, Initiative, Reading }
import ./meanings
import ./prose { listed, paragraph, paragraphs }
import ./questions { Question, Questions, Status }
import ./room { Place, Pose, Room, Thing, last_chapter }
import ./signs { Act, Sign }

// `room` is as it was just before she packed.
pub fn write(guest: Guest, room: Room) -> Text {
  her_ending = ending.of(guest, room)
  has_heard = her_ending != :unspoken
  paragraphs([
    "To whoever does Room Twenty,",
    if has_heard { preamble } else { "" },
    if has_heard { recollections(guest) } else { "" },
    her_ending.farewell_after(guest.questions),
    if has_heard { signature(guest.warmth) } else { "Yours faithfully,\nI. Marwick (Miss)" },
    postscript(her_ending, room),
  ])
}

const preamble = "I came here to cross to Hallay and see my brother, whom I did not ring in time when our father was dying. I got as far as this room. Then things began to move about in it. I may have misunderstood you from first to last, but this is what I heard."

fn recollections(guest: Guest) -> Text {
  var accounts = List<Text>()
  for at, page in guest.diary {
    day = Day.all[at]
    accounts.push(account_of_morning(day, page, pages_not_to_repeat(day, guest.diary)))
    accounts.push(account_of_night(day, guest))
  }

  accounts.push(account_of_quiet_days(guest.diary))
  paragraphs(accounts)
}

// She tells an outcome only the first time, since a letter doesn't repeat itself. But she starts
// afresh for Saturday, whose reply she may have packed before it could be seen.
fn pages_not_to_repeat(day: Day, diary: [List<Reading>]) -> [List<Reading>] {
  if day == :saturday { [] } else { diary[..Int(day)] }
}

fn account_of_morning(day: Day, page: [Reading], not_to_repeat: [List<Reading>]) -> Text {
  quoted = first_sayings(page)
  unquoted = deeds_left_untold(page, quoted)
  var sentences = List<Text>()
  for position, reading in quoted {
    sentences.push(quotation(reading.sign, day, position))

    is_repeat = has_outcome(quoted[..position], reading.outcome)
      or not_to_repeat.any(earlier => has_outcome(earlier, reading.outcome))
    if not is_repeat { sentences.push(reading.outcome) }

    sentences.push(deeds_like(reading, unquoted))
  }

  paragraph(sentences)
}

fn has_outcome(readings: [Reading], outcome: Str) -> Bool {
  readings.any(reading => reading.outcome == outcome)
}

// A deed, and what she took it to say. `position` is how many she has quoted already for that day.
fn quotation(sign: Sign, day: Day, position: Size) -> Text {
  // Her wording moves on with each saying, and starts one further on each day, so that neither one
  // day's sayings nor the days' openings all sound alike. Nothing in the game is random.
  wording = Int(day) + position
  opening: Text = if position == 0 { "On {day.title} you" } else { links[wording % links.size] }
  hearing = hearings[wording % hearings.size]
  "{opening} {deed(sign)}{hearing} \"{meanings.of(sign).words}\""
}

// Is empty if none of the unquoted deeds came to the same thing as the quoted one.
fn deeds_like(quoted: Reading, unquoted: [Reading]) -> Text {
  alike = unquoted.filter(other => mean_the_same(quoted, other)).map(other => deed(other.sign))
  if alike.is_empty() { "" } else { "I thought you meant the same when you {listed(alike)}." }
}

// Is empty if she did nothing of her own accord.
fn account_of_night(day: Day, guest: Guest) -> Text {
  own_doings = guest.initiatives
    .filter(((page, _)) => page == Int(day))
    .map(((_, initiative)) => own_doing(initiative, guest.questions))
  if own_doings.is_empty() { "" } else { "On {day.title} night {own_doings.join(" Then ")}" }
}

// Is empty if something was changed every day.
fn account_of_quiet_days(diary: [List<Reading>]) -> Text {
  var days = List<Text>()
  for at, page in diary {
    if page.is_empty() { days.push(Day.all[at].title) }
  }

  if days.is_empty() { return "" }
  "On {listed(days)} everything was as I had left it. I did check."
}

fn mean_the_same(one: Reading, other: Reading) -> Bool {
  meanings.of(one.sign).intent == meanings.of(other.sign).intent
}

fn first_sayings(page: [Reading]) -> List<Reading> {
  // No two come to the same thing, and each thing that was said is given as it was first said.
  claim every later in 0..result.size {
    every earlier in 0..later { not mean_the_same(result[earlier], result[later]) }
  }

  claim every reading in result { page.has(reading) }
  claim every reading in page { result.any(first => mean_the_same(first, reading)) }
  claim every at in 0..page.size {
    result.has(page[at]) or page[..at].any(earlier => mean_the_same(earlier, page[at]))
  }

  var firsts = List<Reading>()
  for reading in page {
    if not firsts.any(first => mean_the_same(first, reading)) { firsts.push(reading) }
  }

  firsts
}

// The repeats whose deeds she still has to tell, so that no move or turn is missing from the note.
fn deeds_left_untold(page: [Reading], quoted: [Reading]) -> List<Reading> {
  // Nothing that was done is lost, and no deed is kept if the quoted ones tell all of it.
  claim every act: Act {
    if tells_of(page, act) { tells_of(quoted, act) or tells_of(result, act) }
  }

  claim every reading in result {
    page.has(reading) and reading.acts.any(act => not tells_of(quoted, act))
  }

  var kept = List<Reading>()
  for reading in page {
    if reading.acts.any(act => not tells_of(quoted, act) and not tells_of(kept, act)) {
      kept.push(reading)
    }
  }

  kept
}

fn tells_of(readings: [Reading], act: Act) -> Bool {
  readings.any(reading => reading.acts.has(act))
}

fn own_doing(initiative: Initiative, questions: Questions) -> Text {
  match initiative {
    :stepped(outcome) => "I went ahead of my own accord. {outcome}"
    :asked(question) => "I stood the pawn on the tray, to ask {asking(question)}. {upshot(questions.status(question))}"
  }
}

table asking(question: Question) -> Str {
  :ring_or_write => "whether I should ring Col, or write"
  :fault         => "whether it was my fault that he came too late"
  :coming_back   => "whether I should come back"
}

// What she took an answer for is told with the morning that gave it.
table upshot(status: Status) -> Str {
  :answered(_) => "And you answered."
  :binned      => "I had no answer, unless one counts the wastebasket."
  else         => "No answer came, and I let it drop."
}

const links: List<Text> = ["And you", "You also", "The same day you"]

const hearings: List<Text> = [
  ", and I thought you were saying,",
  ", which I took for",
  ". I heard,",
  ", as good as saying,",
]

fn deed(sign: Sign) -> Text {
  match sign {
    :turned(thing, pose) => turning(thing, pose)
    :placed(thing, :apron) | :put_back(thing, :apron) => {
      if thing.kind == :present { "took {thing.title}" } else { "took back {thing.title}" }
    }
    :placed(thing, place) => "put {thing.title} {place.phrase}"
    :tossed(gift) => "put {gift.title} {Place.wastebasket.phrase}"
    :put_back(thing, place) => "put {thing.title} back {place.phrase}"
    :rescued(thing, from) => "got {thing.title} out of {from.title}"
    :together(first, second, _) => "brought {first.title} and {second.title} together"
    :answered(answer) => "put the pawn {answer.place.phrase}"
  }
}

table turning(thing: Thing, pose: Pose) -> Text {
  :photograph | :open   => "turned the photograph up"
  :photograph | :closed => "laid the photograph on its face"
  :ticket     | :open   => "fitted the halves of the ticket together"
  :ticket     | :closed => "parted the halves of the ticket"
  :watch      | :open   => "wound the watch"
  :watch      | :closed => "stopped the watch"
  _           | :open   => "unfolded {thing.title}"
  _           | :closed => "folded {thing.title}"
}

fn signature(warmth: Int) -> Text {
  if warmth >= 8 {
    "I should pass you in the street and never know, and you are the best friend I have made in years.\n\nWith love, if that's allowed,\nIsobel"
  } else if warmth >= 2 {
    "I came to look forward to opening the door. Thank you for the conversation.\n\nYours ever,\nIsobel Marwick"
  } else {
    "I'm not sure that we understood each other. But you noticed that I was here.\n\nYours sincerely,\nI. Marwick"
  }
}

fn postscript(her_ending: Ending, room: Room) -> Text {
  if room.chapter(:watch) == last_chapter {
    if her_ending.meets_brother {
      "P.S. He will have the watch by dinner time."
    } else {
      "P.S. I shall send him the watch, registered."
    }
  } else if room.chapter(:key) == last_chapter {
    "P.S. Lift AND push. I have been practising on your wardrobe."
  } else if room.chapter(:photograph) == last_chapter {
    "P.S. It was a pollack, and not nearly so big as it looks."
  } else {
    ""
  }
}
