// One visit to the room: what the housekeeper may do, and what she has done so far.
import ./refusal { Refusal }
import ./room { Place, Pose, Room, State, Thing }

// How many things can be left different from how they were found.
pub const spare_minutes = 3

pub type Chore = bed | towels | cup | wastebasket | dusting

pub type Morning {
  pub readonly found: Room,
  pub readonly room: Room,
  pub readonly chores_done: List<Chore> = [],
  before_each_move: List<Room> = [],
}
  claim could_be_left(@found, @room)
  claim every earlier in @before_each_move { could_be_left(@found, earlier) }

// Whether a morning that begins with `found` may end with `left`.
pub spec fn could_be_left(found: Room, left: Room) -> Bool {
  changes_among(Thing.all, found, left) <= 3
    and every thing: Thing { is_fair_change(thing, found.state(thing), left.state(thing)) }
    and every thing: Thing {
      found.can_turn(thing) or left.pose(thing) == found.pose(thing)
    }
}

pub spec fn changes_among(things: [Thing], found: Room, left: Room) -> Int {
  things.count(thing => left.state(thing) != found.state(thing))
}

// The housekeeper can't make a thing come or go, pocket a belonging, or do the guest's part.
pub spec fn is_fair_change(thing: Thing, was: State, now: State) -> Bool {
  is_pocketed = now.place == :apron and was.place != :apron
  now.chapter == was.chapter
    and (if was.place == :away { now == was } else { now.place != :away })
    and (if thing.kind == :belonging { not is_pocketed } else { now.pose == was.pose })
}

pub fn Morning.new(found: Room) -> Morning { Morning { found, room: found } }

pub fn Morning.changed_things(self) -> List<Thing> { @room.things_changed_since(@found) }

pub spec fn Morning.is_changed(self, thing: Thing) -> Bool {
  @room.state(thing) != @found.state(thing)
}

pub fn Morning.minutes_left(self) -> Int { spare_minutes - @changed_things().size }

// Every move goes through here.
pub fn Morning.arrange(edit self, thing: Thing, place: Place, pose: Pose) {
  claim if fails { identical(self, old self) }
  claim if succeeds {
    @room.state(thing) == State { ..(old @room).state(thing), place, pose }
  }

  claim every other: Thing {
    if other != thing { @room.state(other) == (old @room).state(other) }
  }

  claim @found == old @found

  // Nobody steals.
  claim if succeeds and thing.kind == :belonging { @room.place(thing).is_in_room() }

  current = @room.state(thing)
  wanted = State { ..current, place, pose }
  if current.place == :away or place == :away { fail Refusal.not_here }
  if place == :apron and thing.kind == :belonging { fail Refusal.not_yours }
  if pose != current.pose and not @room.can_turn(thing) { fail Refusal.will_not_turn }
  if wanted == current { fail Refusal.already_so }
  if current == @found.state(thing) and @minutes_left() <= 0 { fail Refusal.no_time }

  @before_each_move.push(@room)
  @room.set(thing, wanted)
  proof a_thing_is_counted_once(Thing.all, thing, @found, old @room, @room)
}

proof fn a_thing_is_counted_once(
  things: [Thing],
  moved: Thing,
  found: Room,
  before: Room,
  after: Room,
) {
  require after.differs_only_in(moved, before)

  claim changes_among(things, found, after)
    <= changes_among(things, found, before)
      + if before.state(moved) == found.state(moved) { things.count_of(moved) } else { 0 }
}

// Takes back the latest move, and returns false if there's none.
pub fn Morning.undo(edit self) -> Bool {
  @room = @before_each_move.pop() else return false
  true
}

// Returns false if the chore was already done.
pub fn Morning.clean(edit self, chore: Chore) -> Bool {
  claim identical(self, Morning { ..old self, chores_done: @chores_done })

  if @chores_done.has(chore) { return false }
  @chores_done.push(chore)
  true
}

// Any move that's allowed can be undone at once, and leaves no mark on the room. No other claim
// says what an undo restores. Nothing needs to call this: it's a function only because a claim
// can't make calls that edit the morning.
pub fn undoing_restores_the_room(
  take morning: Morning,
  thing: Thing,
  place: Place,
  pose: Pose,
) -> Bool {
  claim if succeeds { result }

  (found, before) = (morning.found, morning.room)
  morning.arrange(thing, place, pose)
  morning.undo() and morning.room == before and morning.found == found
}
