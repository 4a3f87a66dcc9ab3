import ./room { Chapter, State, Thing }

fn Room.set_chapter(edit self, thing: Thing, chapter: Chapter) {
  @set(thing, State { ..@state(thing), chapter })
}

// Each night has a gift, so that she has the nerve to ring.
fn guest_after(calls: Chapter, times_let_be: Int) -> Guest {
  var guest = Guest.new()
  for night in 0..4 {
    var left = Room.at_check_in()
    left.set(:shell, State { place: :drawer })
    if night < calls { left.set(:key, State { place: :telephone }) }
    if night < times_let_be { left.set(:photograph, State { place: :suitcase }) }
    _ = guest.spend_night(Room.at_check_in(), left)
  }

  guest
}

table expected_ending(sail: Chapter, ring: Chapter, write: Chapter, times_let_be: Int) -> Ending {
  3     | 0..=2 | 0..=2 | _     => :unannounced
  3     | _     | _     | _     => :expected
  0..=2 | 3     | _     | _     => :visited
  0..=2 | 0..=2 | 3     | _     => :posted
  0     | 0     | 0     | 0..=2 => :unmoved
  _     | _     | _     | 0..=2 => :begun
  _     | _     | _     | _     => :at_peace
}

test "finished ventures decide the ending, and then being told to let things be" {
  chapters: List<Chapter> = [0, 1, 2, 3]
  (sail, ring, write, times_let_be) = (each(chapters), each(chapters), each(chapters), each(0..=4))
  var room = Room.at_check_in()
  room.set_chapter(:ticket, sail)
  room.set_chapter(:letter, write)
  expect of(guest_after(ring, times_let_be), room)
    == expected_ending(sail, ring, write, times_let_be)
}
