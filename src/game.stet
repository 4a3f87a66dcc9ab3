// Carries out each command, and says what came of it.
import ./command { Command, Destination, Turn }
import ./morning { Chore, Morning, Refusal }
import ./prose { capitalized, listed, paragraph, paragraphs }
import ./room { Pose, Room, Thing }
import ./scenery

const introduction = """
  THE GUEST IN ROOM TWENTY

  You do the second floor at the Harbour Hotel. The register says that Twenty is a Miss Marwick, until Sunday. She is always out before you come up, and you have gone home before she's back.

  She is tidy, which leaves you a few minutes. It isn't your place to write to her. But she is the kind who would notice if something had moved.

  (Look at things, move a few, and then type leave. Type help for more.)
  """

const help = """
  look                      the whole room
  look ticket, look drawer  a closer look at a thing or a place
  put ticket beside phone   move a thing to a place, or beside another thing
  stand photograph up       or lay it down; wind or stop the watch; unfold
                            or fold the letter; join or part the ticket
  leave toffee on pillow    leave something from your apron
  take THING                keep something that she has left for you
  put ticket back           take back your move, or else her overnight one
  undo                      take back your latest move
  clean                     or make bed, change towels, wash cup, empty bin
  leave                     shut the door until tomorrow
  quit                      give up the game, which isn't saved

  You have three spare minutes, and each thing that you leave different takes one. Looking and cleaning are free. She sees only how the room ends up: what has changed, and what sits with what.
  """

pub type Game { morning: Morning, last_named: Thing? = none, pub readonly is_over: Bool = false }

pub fn Game.new() -> Game { Game { morning: Morning.new(Room.at_check_in()) } }

pub fn Game.opening(self) -> Text { paragraphs([introduction, @look_around()]) }

// Returns none for a blank line.
pub fn Game.respond(edit self, line: [u8]) -> Text? {
  parsed = command.parse(line, @last_named) catch puzzle { return puzzle.message }
  order = try parsed
  if order is :look_at(thing) | :arrange(thing, _, _) | :put_back(thing) { @last_named = thing }
  @carry_out(order)
}

fn Game.carry_out(edit self, order: Command) -> Text {
  match order {
    :look_around => @look_around()
    :look_at(thing) => scenery.of_thing(@morning.room, thing)
    :look_in(place) => scenery.of_place(@morning.room, place)
    :read_note => "There's no note. She isn't the kind, or not yet."
    :arrange(thing, destination, turn) => @arrange(thing, destination, turn) catch e { excuse(e) }
    :put_back(thing) => @put_back(thing) catch e { excuse(e) }
    :undo => @undo()
    :clean(chore) => @clean(chore)
    :help => help
    :leave | :quit => {
      @is_over = true
      "You pull the door to, and wheel the trolley on."
    }
  }
}

table excuse(refusal: Refusal) -> Text {
  :not_here      => "There's nothing like that in the room."
  :not_yours     => "In nineteen years you have never pocketed so much as a hairpin. You could put it somewhere else in the room."
  :will_not_turn => "It's best the way it is."
  :already_so    => "It's like that already."
  :no_time       => "There isn't time. You've changed three things, and would have to put one back."
}

table minutes_in_words(minutes: Int) -> Str {
  3    => "three spare minutes"
  2    => "two spare minutes"
  1    => "one spare minute"
  else => "no spare minutes"
}

fn Game.time_left(self) -> Text { "(You have {minutes_in_words(@morning.minutes_left())}.)" }

fn Game.look_around(self) -> Text {
  changed: List<Text> = @morning.changed_things().map(thing => "{thing.title}")
  yours: Text = if changed.is_empty() { "" } else { "You have changed {listed(changed)}." }
  paragraphs([scenery.overview(@morning.room), paragraph([yours, @time_left()])])
}

fn Game.arrange(edit self, thing: Thing, destination: Destination, turn: Turn) -> Text {
  before = @morning.room.state(thing)
  place = match destination {
    :at(named) => named
    :beside(other) => @morning.room.place(other)
    :where_it_is => before.place
  }

  pose: Pose = match turn {
    :to(named) => named
    :over => if before.pose == :open { :closed } else { :open }
    :as_it_is => before.pose
  }

  @morning.arrange(thing, place, pose)
  moved: Text = if place == before.place {
    ""
  } else {
    "You put {thing.title} {scenery.whereabouts(@morning.room, thing)}."
  }

  turned: Text = if pose == before.pose { "" } else { scenery.turning(thing, pose) }
  is_restored = @morning.room.state(thing) == @morning.found.state(thing)
  restored: Text = if is_restored {
    "It's just as you found it, and she'll never know."
  } else {
    ""
  }

  paragraph([moved, turned, restored, @time_left()])
}

fn Game.put_back(edit self, thing: Thing) -> Text {
  wanted = @morning.found.state(thing)
  @arrange(thing, :at(wanted.place), :to(wanted.pose))
}

fn Game.undo(edit self) -> Text {
  before = @morning.room
  if not @morning.undo() {
    return "You haven't moved anything that you could take back."
  }

  things: List<Text> = @morning.room.things_changed_since(before).map(thing => "{thing.title}")
  "You think better of it. {capitalized(listed(things))} is as it was a moment ago. {@time_left()}"
}

fn Game.clean(edit self, only: Chore?) -> Text {
  var done = List<Text>()
  for chore in Chore.all {
    if (only is none or only == chore) and @morning.clean(chore) { done.push(scenery.doing(chore)) }
  }

  if done.is_empty() { "That's done already." } else { paragraph(done) }
}
