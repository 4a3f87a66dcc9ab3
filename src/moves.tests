// Moves for the tests of the guest and her note, which need no typed lines.
import ./morning { Morning }
import ./room { Place, Pose, Room, Thing }
import ./stay { Stay }

pub data Move { thing: Thing, place: Place, pose: Pose = :closed }

pub fn Move.without_turn(self, room: Room) -> Move { Move { ..self, pose: room.pose(@thing) } }

pub fn Move.without_impossible_turn(self, room: Room) -> Move {
  if room.can_turn(@thing) { self } else { @without_turn(room) }
}

// Makes those of the moves that are allowed. Many drawn ones aren't.
pub fn try_moves(edit morning: Morning, moves: [Move]) {
  for move in moves {
    morning.arrange(move.thing, move.place, move.pose) catch _ {}
  }
}

pub fn pass_day(edit week: Stay, moves: [Move]) {
  try_moves(edit week.morning, moves)
  week = week.next_day()
}
