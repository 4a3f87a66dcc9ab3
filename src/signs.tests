import ./room { State }

fn moved(room: Room, moves: [(Thing, Place)]) -> Room {
  var after = copy room
  for (thing, place) in moves { after.set(thing, State { ..room.state(thing), place }) }
  after
}

// The signs when the guest made `hers` overnight, and the housekeeper then made `yours`.
fn signs_after(hers: [(Thing, Place)], yours: [(Thing, Place)]) -> List<Sign> {
  yesterday = Room.at_check_in()
  found = moved(yesterday, hers)
  Comparison { yesterday, found, left: moved(found, yours) }.signs()
}

test "her own moves aren't signs" { expect signs_after([(:key, :desk)], []) == [] }

test "a thing alone is read by its place" {
  expect signs_after([], [(:ticket, :telephone)]) == [:placed(:ticket, :telephone)]
}

test "a thing in new company is read by each companion, once" {
  expect signs_after([], [(:key, :pillow), (:watch, :pillow)]) == [:together(:watch, :key, :pillow)]
  expect signs_after([(:key, :desk)], [(:toffee, :desk)])
    == [:together(:letter, :toffee, :desk), :together(:key, :toffee, :desk)]
}

test "the telephone is read as well as the company" {
  expect signs_after([(:key, :telephone)], [(:ticket, :telephone)])
    == [:placed(:ticket, :telephone), :together(:ticket, :key, :telephone)]
}

test "old company, and company out of sight, say nothing" {
  expect signs_after([(:key, :desk)], [(:key, :pillow), (:letter, :pillow)])
    == [:placed(:letter, :pillow), :placed(:key, :pillow)]
  expect signs_after([], [(:ticket, :drawer)]) == [:placed(:ticket, :drawer)]
}

test "undoing her move is putting back, or a rescue if she had put the thing away" {
  expect signs_after([(:ticket, :pillow)], [(:ticket, :tray)]) == [:put_back(:ticket, :tray)]
  expect signs_after([(:ticket, :wastebasket)], [(:ticket, :tray)])
    == [:rescued(:ticket, :wastebasket), :placed(:ticket, :tray)]
}

test "a thing can be both turned and moved" {
  found = Room.at_check_in()
  var left = copy found
  left.set(:photograph, State { place: :pillow, pose: :open })
  expect Comparison { yesterday: found, found, left }.signs()
    == [:turned(:photograph, :open), :placed(:photograph, :pillow)]
}

test "a belonging that joins a gift is read by its place too" {
  expect signs_after([(:flower, :pillow)], [(:ticket, :pillow)])
    == [:placed(:ticket, :pillow), :together(:ticket, :flower, :pillow)]
}

test "the pawn is read by its place alone, whatever is there and wherever it has been" {
  places = Place.all.filter(place => place.is_in_room())
  (earlier, from) = (each(places), each(places))
  yesterday = moved(Room.at_check_in(), [(:pawn, earlier), (:flower, :telephone)])
  found = moved(yesterday, [(:pawn, from)])
  for to in places.filter(place => place != from) {
    expect Comparison { yesterday, found, left: moved(found, [(:pawn, to)]) }.signs()
      == [:placed(:pawn, to)]
  }
}

test "a thing that joins the pawn is read as if it were alone" {
  expect signs_after([(:pawn, :tray), (:ticket, :desk)], [(:key, :tray)]) == [:placed(:key, :tray)]
}

test "a turn and a move are two acts, and behind a pair are just the things that were moved" {
  found = Room.at_check_in()
  var left = moved(found, [(:ticket, :desk), (:key, :desk)])
  left.set(:photograph, State { place: :pillow, pose: :open })
  rooms = Comparison { yesterday: found, found, left }
  expect rooms.signs().map(sign => (sign, rooms.acts_behind(sign))) == [
    (:together(:ticket, :letter, :desk), [:move(:ticket)]),
    (:together(:ticket, :key, :desk), [:move(:ticket), :move(:key)]),
    (:turned(:photograph, :open), [:turn(:photograph)]),
    (:placed(:photograph, :pillow), [:move(:photograph)]),
    (:together(:letter, :key, :desk), [:move(:key)]),
  ]
}
