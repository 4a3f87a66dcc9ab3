// A night's changes to the room.
import ./questions { Answer, Question, Questions, Status }
import ./replies { Gesture, Reply, Trace }
import ./room { Place, Room, State, Thing, last_chapter, ticket_mended }

pub data Overnight {
  before: Room,
  after: Room,
  manners: Map<Thing, Text> = Map(),  // how each thing that she moved was set down
  traces: List<Trace> = [],
  news: List<(Question, Status)> = [],  // each question that was open, or is now
  has_checked_out: Bool = false,
}

pub fn Overnight.new(left: Room) -> Overnight { Overnight { before: left, after: left } }

// Whether she has set the thing down somewhere other than where it was left.
pub spec fn Overnight.has_moved(self, thing: Thing) -> Bool {
  @manners.has(thing)
    and @before.place(thing) != :away
    and @after.place(thing) != @before.place(thing)
    and (thing.kind != :present or @after.place(thing) != :away)
}

pub spec fn Overnight.shows_something(self) -> Bool {
  not @traces.is_empty() or any thing: Thing { @has_moved(thing) }
}

// If two gestures move the same thing, the later one stands.
pub fn Overnight.make(edit self, gesture: Gesture) {
  claim @before == old @before and @after.differs_only_in(gesture.thing, old @after)
  claim @after.place(gesture.thing) == gesture.to or @after.place(gesture.thing) == gesture.or_else

  thing = gesture.thing
  state = @after.state(thing)
  place = @choose_place(gesture)
  pose = if @after.can_turn(thing) { gesture.pose else state.pose } else { state.pose }
  @after.set(thing, State { ..state, place, pose })
  @manners[thing] = gesture.manner
}

// She spreads things out where she can, since a heap makes the next message hard to read.
fn Overnight.choose_place(self, gesture: Gesture) -> Place {
  was = @before.place(gesture.thing)
  if was == gesture.to { return gesture.or_else }
  is_roomier = @crowd_at(gesture.or_else) < @crowd_at(gesture.to)
  is_in_view = gesture.to.exposure == :in_view
  if is_in_view and is_roomier and was != gesture.or_else { gesture.or_else } else { gesture.to }
}

// The pawn takes up no room, or her asking would change where other things go.
fn Overnight.crowd_at(self, place: Place) -> Int {
  @after.things_at(place).count(thing => thing != :pawn)
}

pub fn Overnight.show(edit self, reply: Reply) {
  claim if reply.would_show(@before) { @shows_something() }

  // A letter that she has just posted can't be moved in reply to a second venture.
  is_posted = @manners.has(:letter) and @after.place(:letter) == :away
  if reply.gesture is some(gesture) and not (gesture.thing == :letter and is_posted) {
    @make(gesture)
  }

  if reply.trace is some(trace) { @traces.push_unique(trace) }
}

pub fn Overnight.advance(edit self, thing: Thing) {
  var state = @after.state(thing)
  if state.chapter < last_chapter { state.chapter += 1 }
  if thing == :ticket and state.chapter >= ticket_mended { state.pose = :open }
  @after.set(thing, state)
}

// She sets the two scenes for as long as their question is open.
pub fn Overnight.show_questions(edit self, now: Questions, earlier: Questions) {
  claim now.are_shown_in(@after)
  claim @before == old @before and @after.differs_only_in(:pawn, old @after)
  claim if (old self).shows_something() { @shows_something() }

  @after.set(:pawn, now.pawn())
  @traces += Answer.all.filter(answer => now.open() == answer.question).map(replies.scene)
  @news = now.news_since(earlier)
}

// She takes her belongings and whatever she was given, and leaves her presents.
pub fn Overnight.check_out(edit self, last_sight: Str) {
  claim @before == old @before and @after.has_same_apron(old @after)
  claim every thing: Thing {
    if thing.kind == :present {
      @after.state(thing) == (old @after).state(thing)
    } else {
      not @after.place(thing).is_in_room()
    }
  }

  for thing in Thing.all {
    state = @after.state(thing)
    if thing.kind != :present and state.place.is_in_room() {
      @after.set(thing, State { ..state, place: :away })
      _ = @manners.swap_remove(thing)
    }
  }

  @traces.push(Trace { place: :tray, text: last_sight })
  @has_checked_out = true
}
