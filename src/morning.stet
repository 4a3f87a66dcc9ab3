// One visit to the room: what the housekeeper may do, and what she has done so far.
import ./room { Place, Pose, Room, State, Thing }

// How many things can be left different from how they were found.
pub const spare_minutes = 3

pub type Chore = bed | towels | cup | wastebasket | dusting

pub type Refusal = not_here | not_yours | will_not_turn | already_so | no_time

pub type Morning {
  pub readonly found: Room,
  pub readonly room: Room,
  pub readonly chores_done: List<Chore> = [],
  before_each_move: List<Room> = [],
}

pub fn Morning.new(found: Room) -> Morning { Morning { found, room: found } }

pub fn Morning.changed_things(self) -> List<Thing> { @room.things_changed_since(@found) }

pub fn Morning.minutes_left(self) -> Int { spare_minutes - @changed_things().size }

// Every move goes through here. One that's refused changes nothing.
pub fn Morning.arrange(edit self, thing: Thing, place: Place, pose: Pose) {
  current = @room.state(thing)
  wanted = State { ..current, place, pose }
  if current.place == :away or place == :away { fail Refusal.not_here }
  if place == :apron and thing.kind == :belonging { fail Refusal.not_yours }
  if pose != current.pose and not @room.can_turn(thing) { fail Refusal.will_not_turn }
  if wanted == current { fail Refusal.already_so }
  if current == @found.state(thing) and @minutes_left() <= 0 { fail Refusal.no_time }

  @before_each_move.push(@room)
  @room.set(thing, wanted)
}

// Takes back the latest move, and returns false if there's none.
pub fn Morning.undo(edit self) -> Bool {
  @room = @before_each_move.pop() else return false
  true
}

// Returns false if the chore was already done.
pub fn Morning.clean(edit self, chore: Chore) -> Bool {
  if @chores_done.has(chore) { return false }
  @chores_done.push(chore)
  true
}
