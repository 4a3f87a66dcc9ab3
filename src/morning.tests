fn monday() -> Morning { Morning.new(Room.at_check_in()) }

test "a fourth thing has to wait until one is put back" {
  var morning = monday()
  morning.arrange(:ticket, :telephone, :closed)
  morning.arrange(:photograph, :desk, :open)
  morning.arrange(:toffee, :pillow, :closed)
  expect morning.arrange(:key, :desk, :closed) fails :no_time

  morning.arrange(:ticket, :windowsill, :open)  // It has had its minute already.
  morning.arrange(:toffee, :apron, :closed)
  morning.arrange(:key, :desk, :closed)
  expect morning.changed_things() == [:ticket, :photograph, :key]
}

test "impossible moves are refused" {
  var morning = monday()
  expect morning.arrange(:watch, :apron, :closed) fails :not_yours
  expect morning.arrange(:orange, :desk, :closed) fails :not_here
  expect morning.arrange(:key, :away, :closed) fails :not_here
  expect morning.arrange(:key, :suitcase, :open) fails :will_not_turn
  expect morning.arrange(:ticket, :tray, :closed) fails :already_so
  expect morning == monday()
}

test "undoing every move restores the morning" (moves: List<(Thing, Place, Pose)>) {
  var morning = monday()
  for (thing, place, pose) in moves {
    morning.arrange(thing, place, pose) catch _ {}
    expect 0 <= morning.minutes_left() <= 3
  }

  while morning.undo() {}
  expect morning == monday()
}

test "each chore is done once, and moves nothing" {
  var morning = monday()
  morning.arrange(:ticket, :wastebasket, :closed)
  arranged = morning.room
  chore = each(Chore.all)
  expect morning.clean(chore)
  expect not morning.clean(chore)
  expect morning.room == arranged
}
