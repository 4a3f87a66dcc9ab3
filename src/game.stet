// Carries out each command, and says what came of it.
import ./command { Command, Destination, Parser, Turn }
import ./differences
import ./ending
import ./guest { Nerve }
import ./morning { Chore }
import ./prose { capitalized, listed, paragraph, paragraphs }
import ./refusal { Refusal }
import ./room { Place, Pose, Room, Thing }
import ./scenery
import ./stay { Stay }

const introduction = """
  THE GUEST IN ROOM TWENTY

  You do the second floor at the Harbour Hotel. The register says that Twenty is a Miss Marwick, until Sunday. She is always out before you come up, and you have gone home before she's back.

  She is tidy, which leaves you a few minutes. It isn't your place to write to her. But she is the kind who would notice if something had moved.

  (Look at things, move a few, and then type leave. Type help for more.)
  """

const help = """
  look                      the whole room
  look ticket, look drawer  a closer look at a thing or a place
  put ticket beside phone   move a thing to a place, or beside another thing
  stand photograph up       or lay it down; wind or stop the watch; unfold
                            or fold the letter; join or part the ticket
  leave toffee on pillow    leave something from your apron
  take THING                keep something that she has left for you
  look pawn                 see what she's asking, and where to answer
  put ticket back           take back your move, or else her overnight one
  undo                      take back your latest move
  clean                     or make bed, change towels, wash cup, empty bin
  leave                     shut the door until tomorrow
  quit                      give up the game, which isn't saved

  You have three spare minutes, and each thing that you leave different takes one. Looking and cleaning are free. She sees only how the room ends up: what has changed, and what sits with what.

  A chess pawn on the tea tray is a question, and she'll wait two mornings at most. Answer by leaving the pawn in one of the two places that a look at it names. Only its place counts. Moving it anywhere else says "I don't know", except that binning it is rude.
  """

pub type Game {
  stay: Stay,
  parser: Parser = Parser.new(),
  has_read_note: Bool = false,
  pub readonly is_over: Bool = false,
}
  claim @stay.morning.found.has_nothing_stolen() and @stay.morning.room.has_nothing_stolen()

  // Her diary has a page for each day that's past, and the note comes on Sunday and no sooner.
  claim @stay.guest.diary.size == Int(@stay.day)
  claim (@stay.note is not none) == (@stay.day == :sunday)

  // She and the descriptions remember the same yesterday, and the night led to this very room.
  claim @stay.guest.last_seen == @stay.last_night.before
  claim @stay.last_night.after == @stay.morning.found

  // The question that the pawn shows is the one that she has open.
  claim if @stay.day != :sunday { @stay.guest.questions.are_shown_in(@stay.morning.found) }

  // There's no other way to tomorrow, so `stay.only_the_room_counts` holds of the whole game.
  claim every method {
    is_same_morning(old @stay, @stay)
      or old @stay.day != :sunday and identical(@stay, (old @stay).next_day())
  }

pub fn Game.new() -> Game { Game { stay: Stay.new() } }

pub fn Game.opening(self) -> Text { paragraphs([introduction, @arrival(), @survey()]) }

spec fn meaning_of(line: [u8], parser: Parser, room: Room) -> Command? {
  var reader = parser
  order = reader.parse(line, room) catch _ { return none }
  order
}

spec fn is_same_morning(earlier: Stay, later: Stay) -> Bool {
  identical(later, Stay { ..earlier, morning: later.morning })
    and later.morning.found == earlier.morning.found
}

// Returns none for a blank line.
pub fn Game.respond(edit self, line: [u8]) -> Text? {
  // Shutting the door hands the morning to the guest as it stands, and nothing else reaches her.
  spec meant = meaning_of(line, old @parser, old @stay.morning.room)
  claim if meant == :leave and old @stay.day != :sunday {
    identical(@stay, (old @stay).next_day())
  } else {
    is_same_morning(old @stay, @stay)
  }

  // Only a move, a putting back or an undo changes the room. So cleaning doesn't.
  claim if meant is not some(:arrange(_, _, _) | :put_back(_) | :undo | :leave) {
    @stay.morning.room == old @stay.morning.room
  }

  // A move changes no thing but the one that it names.
  claim if meant is some(:arrange(named, _, _) | :put_back(named)) {
    @stay.morning.room.differs_only_in(named, old @stay.morning.room)
  }

  // Putting two things together takes nothing out of view.
  claim if meant is some(:arrange(_, :together_with(_), _)) {
    every thing: Thing {
      place = @stay.morning.room.place(thing)
      place == (old @stay).morning.room.place(thing)
        or place is not :drawer | :suitcase | :wastebasket | :apron | :away
    }
  }

  // Setting a thing beside another never pockets anything.
  claim if meant is some(:arrange(_, :beside(_), _)) {
    every thing: Thing {
      if @stay.morning.room.place(thing) == :apron {
        (old @stay).morning.room.place(thing) == :apron
      }
    }
  }

  // Putting back a thing that was changed this morning always leaves it just as it was found.
  claim if meant is some(:put_back(named)) and old @stay.day != :sunday {
    if (old @stay).morning.is_changed(named) { not @stay.morning.is_changed(named) }
  }

  // She takes nothing from the apron, and slips nothing into it.
  claim if meant == :leave { @stay.morning.room.has_same_apron(old @stay.morning.room) }

  // Looking costs nothing, and nor does a line that isn't understood.
  claim if meant is none | some(:look_around | :look_at(_) | :look_in(_) | :read_note | :help) {
    identical(@stay, old @stay) and @is_over == old @is_over
  }

  order = @parser.parse(line, @stay.morning.room) catch puzzle { return puzzle.message }
  @carry_out(try order) catch reason { reason.excuse(@stay.day, @stay.morning.room) }
}

// Fails with a Refusal if the command can't be carried out.
fn Game.carry_out(edit self, order: Command) -> Text {
  is_message = order is :put_back(_) or order is :arrange(_, to, _) and to != :at(:apron)
  if is_message and @stay.day == :sunday { fail Refusal.guest_has_gone }

  match order {
    :look_around => paragraphs([differences.from_the_door(@stay.last_night), @survey()])
    :look_at(thing) => @look_at(thing)
    :look_in(place) => @look_in(place)
    :read_note => @read_note()
    :arrange(thing, destination, turn) => @arrange(thing, destination, turn)
    :put_back(thing) => @put_back(thing)
    :undo => @undo()
    :clean(chore) => @clean(chore)
    :help => help
    :leave => @leave()
    :quit => {
      @is_over = true
      "You pull the door to, and wheel the trolley on."
    }
  }
}

fn Game.leave(edit self) -> Text {
  claim identical(@stay, if old @stay.day == :sunday { old @stay } else { (old @stay).next_day() })

  if @stay.day == :sunday {
    @is_over = true
    unread: Text = if @has_read_note {
      ""
    } else {
      "At the door you go back for the envelope.\n\n{@read_note()}"
    }

    return paragraphs([unread, @last_words()])
  }

  is_clean = Chore.all.all(chore => @stay.morning.chores_done.has(chore))
  going: Text = if is_clean {
    "You pull the door to."
  } else {
    "You finish the cleaning, and pull the door to."
  }

  @stay = @stay.next_day()
  paragraphs([going, @arrival(), @reminder()])
}

fn Game.read_note(edit self) -> Text {
  note = @stay.note else fail Refusal.no_note_yet
  @has_read_note = true
  note
}

fn Game.last_words(self) -> Text {
  kept: List<Text> = @stay.morning.room.things_at(:apron)
    .filter(thing => thing.kind == :present)
    .map(thing => "{thing.title}")
  pocketed = listed(kept + ["the note"])
  paragraphs([
    "You strip the bed, and make it up for a Mr Dunn. Then you go on to Twenty-One, with {pocketed} in your apron.",
    ending.epilogue(@stay.guest.questions),
    "THE END",
  ])
}

// The bed is the housekeeper's one gauge of how much more the guest can be asked.
table sleep_words(nerve: Nerve) -> Str {
  0 => "She has fought the sheets all night, and can have no courage left."
  1 => "She has slept a little, along her usual edge of the bed."
  2 => "She has slept well, and hardly rumpled the bed."
  3 => "She has slept in the very middle of the bed, like somebody who might be up to anything."
}

fn Game.arrival(self) -> Text {
  changes = differences.from_the_door(@stay.last_night)
  is_still = changes == "" and @stay.day != :monday
  paragraphs([
    "--- {@stay.day.title} ---",
    "{@stay.day.weather} {sleep_words(@stay.guest.nerve)}",
    if is_still { "Everything is where you left it." } else { changes },
  ])
}

fn Game.look_at(self, thing: Thing) -> Text {
  change = differences.of_thing(@stay.last_night, thing)
  if change != "" and @stay.morning.room.place(thing) == :away { return change }
  paragraphs([scenery.of_thing(@stay.morning.room, thing), change])
}

fn Game.look_in(self, place: Place) -> Text {
  if place == :suitcase and @stay.day == :sunday { return "There is only the stand." }
  change = differences.of_place(@stay.last_night, place)
  sleep: Text = if place == :pillow { sleep_words(@stay.guest.nerve) } else { "" }
  paragraphs([scenery.of_place(@stay.morning.room, place), paragraph([sleep, change])])
}

table minutes_in_words(minutes: Int) -> Str {
  3    => "three spare minutes"
  2    => "two spare minutes"
  1    => "one spare minute"
  else => "no spare minutes"
}

fn Game.reminder(self) -> Text {
  if @stay.day == :sunday {
    return if @has_read_note {
      "(Type leave when you're ready.)"
    } else {
      "An envelope is propped against the kettle. (Type read note.)"
    }
  }

  "(You have {minutes_in_words(@stay.morning.minutes_left())}.)"
}

fn Game.survey(self) -> Text {
  changed = @stay.morning.changed_things()
  yours: Text = if changed.is_empty() { "" } else { "You have changed {scenery.titles(changed)}." }
  paragraphs([
    scenery.overview(@stay.morning.room, has_suitcase: @stay.day != :sunday),
    paragraph([yours, @reminder()]),
  ])
}

// Where the thing would end up. It can't follow a companion into the apron, or a partner out of
// view.
fn place_for(thing: Thing, destination: Destination, room: Room) -> Place {
  // This comes first, since the other refusals speak as if the thing were there to be moved.
  if room.place(thing) == :away { fail Refusal.not_here }

  match destination {
    :at(named) => named
    :where_it_is => room.place(thing)
    :beside(other) if room.place(other) == :apron => fail Refusal.companion_in_apron(other)
    :together_with(other) if room.place(other).is_out_of_view() =>
      fail Refusal.pair_out_of_view(thing, other)
    :beside(other) | :together_with(other) => room.place(other)
  }
}

fn Game.arrange(edit self, thing: Thing, destination: Destination, turn: Turn) -> Text {
  claim @stay.morning.room.differs_only_in(thing, old @stay.morning.room)

  before = @stay.morning.room.state(thing)
  place = place_for(thing, destination, @stay.morning.room)
  pose: Pose = match turn {
    :to(named) => named
    :over => if before.pose == :open { :closed } else { :open }
    :as_it_is => before.pose
  }

  @stay.morning.arrange(thing, place, pose)
  moved: Text = if place == before.place {
    ""
  } else {
    "You put {thing.title} {scenery.whereabouts(@stay.morning.room, thing)}."
  }

  turned: Text = if pose == before.pose { "" } else { scenery.turning(thing, pose) }
  is_restored = @stay.morning.room.state(thing) == @stay.morning.found.state(thing)
  restored: Text = if is_restored {
    "It's just as you found it, and she'll never know."
  } else {
    ""
  }

  paragraph([moved, turned, restored, @reminder()])
}

// Takes back this morning's change to the thing, or if there's none, the guest's move. Her pose is
// kept, since parting a ticket that she has joined would be a second message.
fn Game.put_back(edit self, thing: Thing) -> Text {
  claim @stay.morning.room.differs_only_in(thing, old @stay.morning.room)
  claim if (old @stay).morning.is_changed(thing) { not @stay.morning.is_changed(thing) }

  found = @stay.morning.found.state(thing)
  if @stay.morning.room.state(thing) != found {
    return @arrange(thing, :at(found.place), :to(found.pose))
  }

  yesterday = @stay.last_night.before.state(thing)
  if yesterday.place == :away and found.place != :away { fail Refusal.not_here_yesterday }
  moved = @arrange(thing, :at(yesterday.place), :as_it_is)

  // The pawn can't insist.
  if thing == :pawn { moved } else { "You undo her move, and she will see that you have. {moved}" }
}

fn Game.undo(edit self) -> Text {
  before = @stay.morning.room
  if not @stay.morning.undo() { fail Refusal.nothing_to_undo }

  things = scenery.titles(@stay.morning.room.things_changed_since(before))
  "You think better of it. {capitalized(things)} is as it was a moment ago. {@reminder()}"
}

fn Game.clean(edit self, only: Chore?) -> Text {
  var done = List<Text>()
  for chore in Chore.all {
    if (only is none or only == chore) and @stay.morning.clean(chore) {
      done.push(scenery.doing(chore))
    }
  }

  if done.is_empty() { fail Refusal.already_clean }
  paragraph(done)
}
