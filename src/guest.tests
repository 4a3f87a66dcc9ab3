import ./ending
import ./morning { Morning }
import ./moves { Move, try_moves }
import ./room { Place, State }

// Unlike a Stay, this has no checkout, so it shows Saturday night's room before she packs.
type Week { guest: Guest = Guest {}, room: Room = Room.at_check_in() }

fn Week.spend_night(edit self, morning: Morning) -> Overnight {
  night = @guest.spend_night(morning.found, morning.room)
  @room = night.after
  night
}

// Puts each thing in its place, which has to be allowed, and then spends the night.
fn Week.night_after(edit self, placings: [(Thing, Place)]) -> Overnight {
  var morning = Morning.new(@room)
  for (thing, place) in placings { morning.arrange(thing, place, @room.pose(thing)) }
  @spend_night(morning)
}

fn Week.steps(self) -> List<Int> {
  Venture.all.map(venture => @guest.steps_taken(venture, @room))
}

test "she dares once, and then needs kindness" {
  var week = Week {}
  night = week.night_after([(:ticket, :telephone)])
  expect week.steps() == [1, 0, 0]

  // The last two are the scenes for her first question.
  expect night.traces.map(trace => trace.place) == [:telephone, :telephone, :desk]

  _ = week.night_after([(:ticket, :telephone)])
  expect week.steps() == [1, 0, 0] and week.room.place(:ticket) == :drawer

  // Fetching it out again is a kindness in itself.
  _ = week.night_after([(:ticket, :telephone)])
  expect week.steps() == [2, 0, 0]

  _ = week.night_after([(:ticket, :telephone), (:toffee, :drawer)])
  expect week.steps() == [3, 0, 0] and week.room.place(:toffee) == :away
}

test "she faces one venture in a night, the one that's furthest on" {
  var week = Week {}
  _ = week.night_after([(:letter, :pillow), (:ticket, :windowsill)])
  expect week.steps() == [0, 1, 0]
  _ = week.night_after([(:key, :telephone), (:ticket, :windowsill)])
  expect week.steps() == [0, 2, 0]
}

test "a slight costs her nerve and her warmth" {
  var week = Week {}
  _ = week.night_after([(:watch, :wastebasket), (:ticket, :telephone)])
  expect week.steps() == [0, 0, 0] and week.guest.warmth == -2
  expect week.room.place(:watch) == :suitcase
}

test "a slight outweighs the same morning's kindness, whichever thing was binned" {
  var week = Week {}
  keepsakes: List<Thing> = [:photograph, :watch, :key]
  binned = each(keepsakes)
  comfort = each(keepsakes.filter(thing => thing != binned) + [:toffee, :flower, :shell])
  _ = week.night_after([(binned, :wastebasket), (comfort, :pillow), (:ticket, :telephone)])
  expect week.steps() == [0, 0, 0]
  expect week.guest.nerve == 0 and week.guest.warmth == -2
}

test "warmth brings a present" {
  var week = Week {}
  _ = week.night_after([(:flower, :pillow)])
  expect week.room.place(:boat) == :tray and week.room.place(:orange) == :away
}

test "left alone, she reads nothing, and throws the ticket away on Wednesday" {
  var week = Week {}
  for _ in 0..3 { _ = week.night_after([]) }
  expect week.guest.diary == [[], [], []]
  expect week.room.place(:ticket) == :wastebasket
}

test "the pawn takes up no room when she sets a thing down" {
  var week = Week {}
  week.room.set(:pawn, State { place: :tray })
  week.room.set(:ticket, State { place: :drawer })
  _ = week.night_after([(:ticket, :desk)])
  expect week.room.place(:ticket) == :tray
}

test "binning the pawn is a slight, and not knowing is a message that gives no nerve" {
  (place, nerve, warmth) = each((Place.wastebasket, 0, -2), (Place.pillow, 1, 1))
  var week = Week {}
  week.room.set(:pawn, State { place: :tray })
  _ = week.night_after([(:pawn, place)])
  expect week.guest.nerve == nerve and week.guest.warmth == warmth
}

test "every night she replies, and takes nothing from the apron" (days: [[Move; 6]; 6]) {
  var guest = Guest {}, room = Room.at_check_in()
  for moves in days {
    var morning = Morning.new(room)
    try_moves(edit morning, moves)
    left = morning.room

    // Whims and presents don't count as replies, so this tries her reply without them.
    var alone = Overnight.new(left), twin = copy guest
    signs = Comparison { yesterday: guest.last_seen, found: room, left }.signs()
    _ = twin.reply_to(signs, if guest.questions.has_answer(:her_fault) { 2 } else { 1 }, edit alone)
    expect (left == room) == (alone.after == left and alone.traces.is_empty())

    night = guest.spend_night(room, left)
    has_written_unprompted = night.after.chapter(:letter) > alone.after.chapter(:letter)
    if has_written_unprompted {
      expect guest.questions.has_answer(:write)
      twin.step_unprompted(:write, edit alone)
    }

    for thing in alone.after.things_changed_since(left) {
      settled = if thing == :pawn { guest.questions.pawn() } else { alone.after.state(thing) }
      expect night.after.state(thing) == settled
    }

    expect night.after.things_at(:apron) == left.things_at(:apron)
    for thing, _ in night.manners { expect night.after.place(thing) != left.place(thing) }
    if night.after.chapter(:ticket) >= 2 { expect night.after.pose(:ticket) == :open }
    room = night.after
  }
}

// These seldom meet by chance, so one of the morning's moves takes one of them to another.
test "she picks up every gift and present that's left for her, whatever it's left with" (
  days: [(Thing, Thing, [Move; 4]); 6],
) {
  var week = Week {}
  gifts_and_presents = Thing.all.filter(thing => thing.kind != :belonging)
  for (one, other, moves) in days {
    var morning = Morning.new(week.room)
    moved = gifts_and_presents[Int(one) % gifts_and_presents.size]
    company = gifts_and_presents[Int(other) % gifts_and_presents.size]
    morning.arrange(moved, week.room.place(company), :closed) catch _ {}
    try_moves(edit morning, moves.map(move => move.without_turn(week.room)))

    left = morning.room
    _ = week.spend_night(morning)
    for thing in gifts_and_presents.filter(thing => morning.changed_things().has(thing)) {
      expect left.place(thing) == :apron or week.room.place(thing) != left.place(thing)
    }
  }
}

// The rules in README.md and NOTES.md for nerve, warmth, ventures and questions, with no order
// among the morning's signs. Questions are numbered from 1.
type Model {
  nerve: Int = 1,
  warmth: Int = 0,
  times_let_be: Int = 0,
  steps: List<Int> = [0, 0, 0],
  asked: Int = 0,
  mornings_to_wait: Int = 0,
  is_rebuffed: Bool = false,
  answers: List<(Int, Place)> = [],
}

const answer_places: List<(Int, Place)> = [
  (1, :telephone),
  (1, :desk),
  (2, :pillow),
  (2, :windowsill),
  (3, :drawer),
  (3, :suitcase),
]

// `intents` leaves out the pawn, which the model reads for itself.
fn Model.hear(edit self, day: Day, intents: [Intent], found: Room, left: Room) {
  distinct = Set.of(intents).keys()
  comforts = distinct.count(intent => intent is :kindness(_) | :hold_on(_) | :dwell_on(_))
  @times_let_be += distinct.count(intent => {
    intent is :let_be(thing) and (thing != :ticket or @steps[Int(Venture.sail)] < 3)
  })

  said = (@asked, left.place(:pawn))
  is_slight = said.1 == :wastebasket or distinct.any(intent => intent is :slight(_))
  if @mornings_to_wait > 0 { @mornings_to_wait -= 1 }
  if said.1 == :wastebasket { @is_rebuffed = true }
  if answer_places.has(said) { @answers.push(said) }
  if answer_places.has(said) or @is_rebuffed or day == :saturday { @mornings_to_wait = 0 }

  @nerve = if said == (2, :pillow) { 3 } else { min(@nerve + comforts, 3) }
  if is_slight or said == (2, :windowsill) { @nerve = 0 }
  if is_slight {
    @warmth -= 2
    return
  }

  if left != found { @warmth += 1 }
  (apron_before, apron_after) = (found.things_at(:apron), left.things_at(:apron))
  has_given = apron_before.any(thing => thing.kind == :gift and not apron_after.has(thing))
  has_taken = apron_after.any(thing => thing.kind == :present and not apron_before.has(thing))
  if has_given or has_taken { @warmth += 1 }

  @venture(distinct)
  may_ask = @asked < 3 and @mornings_to_wait == 0 and not @is_rebuffed and day != :saturday
  if may_ask and @warmth >= [1, 4, 6][@asked] {
    @asked += 1
    @mornings_to_wait = 2
  }
}

fn Model.venture(edit self, intents: [Intent]) {
  var queue = intents
    .filter_map(intent => if intent is :urge(venture) { some(Int(venture)) } else { none })
    .sorted_by(at => -@steps[at])
  if not intents.any(intent => intent is :let_be(_)) {
    if @answers.has((1, :telephone)) { queue.push_unique(Int(Venture.ring)) }
    if @answers.has((1, :desk)) { queue.push_unique(Int(Venture.write)) }
  }

  queue.retain(at => @steps[at] < 3)
  most = if @answers.has((2, :windowsill)) { 2 } else { 1 }
  for faced in queue.first_items(min(@nerve, most)) {
    @nerve -= 1
    @steps[faced] += 1
  }
}

// Random moves seldom answer a question, so a day may begin by doing that.
type Response = first_answer | second_answer | by_chance

// Random moves seldom finish a venture, so a day also asks again for what was asked before.
test "her nerve, warmth, ventures, presents and questions agree with a plain model" (
  refrain: Move,
  days: [(Response, [Move; 4]); 6],
) {
  var week = Week {}, model = Model {}, most_warmth = 0
  for at, (response, moves) in days {
    var morning = Morning.new(week.room)
    if model.mornings_to_wait > 0 and response != :by_chance {
      morning.arrange(:pawn, answer_places[2 * (model.asked - 1) + Int(response)].1, :closed)
    }

    drawn = [refrain] + moves[..]
    try_moves(edit morning, drawn.map(move => move.without_impossible_turn(week.room)))
    _ = week.spend_night(morning)

    readings = (week.guest.diary.last() else []).filter(reading => reading.sign.subject() != :pawn)
    intents = readings.map(reading => meanings.of(reading.sign).intent)
    model.hear(Day.all[at], intents, morning.found, morning.room)
    expect model == Model {
      ..model,
      nerve: week.guest.nerve,
      warmth: week.guest.warmth,
      times_let_be: week.guest.times_let_be,
      steps: week.steps(),
      answers: Answer.all
        .filter(answer => week.guest.questions.has_answer(answer))
        .map(answer => answer_places[Int(answer)]),
    }

    expect (week.room.place(:pawn), Int(week.room.chapter(:pawn)))
      == if model.mornings_to_wait > 0 { (Place.tray, model.asked) } else { (Place.away, 0) }

    most_warmth = max(most_warmth, model.warmth)
    expect (week.room.place(:boat) != :away) == (most_warmth >= 2)
    expect (week.room.place(:orange) != :away) == (most_warmth >= 5)
    expect (week.room.place(:drawing) != :away) == (most_warmth >= 8)
  }
}

test "if the pawn is never moved, the week goes as it would if she never asked" (
  refrain: Move,
  days: [[Move; 5]; 6],
) {
  var withheld = Questions.new()
  _ = withheld.ask_next(warmth: 1)
  withheld.hear(:wastebasket, is_last_night: false)

  var weeks = [Week {}, Week { guest: Guest { questions: withheld } }]
  for moves in days {
    drawn = ([refrain] + moves[..]).filter(move => move.thing != :pawn)
    for edit week in weeks {
      var morning = Morning.new(week.room)
      try_moves(edit morning, drawn.map(move => move.without_impossible_turn(week.room)))
      _ = week.spend_night(morning)
    }

    (asking, silent) = (weeks[0], weeks[1])
    expect silent.room.place(:pawn) == :away
    expect asking.room.things_changed_since(silent.room).all(thing => thing == :pawn)

    // The room that she last saw has the pawn in it.
    last_seen = silent.guest.last_seen
    expect Guest { ..asking.guest, last_seen, questions: withheld, initiatives: [] } == silent.guest
    expect ending.of(asking.guest, asking.room) == ending.of(silent.guest, silent.room)
  }
}

test "the presents come at 2, 5 and 8, one in a night" {
  warmth = each(0..=9)
  var week = Week { guest: Guest { warmth } }, given = List<Thing>()
  for (present, due) in [(Thing.boat, 2), (Thing.orange, 5), (Thing.drawing, 8)] {
    _ = week.night_after([])
    if warmth >= due { given.push(present) }
    expect week.room.things_at(:tray).filter(thing => thing.kind == :present) == given
  }
}

test "left alone, she moves one thing on each night but Saturday" {
  var week = Week {}
  for moved in [1, 1, 1, 1, 1, 0] {
    night = week.night_after([])
    expect night.after.things_changed_since(night.before).size == moved
  }
}

test "a whim passes over a thing that you have just moved" {
  var week = Week {}
  _ = week.night_after([(:ticket, :telephone), (:watch, :telephone)])
  expect week.room.place(:watch) == :telephone
}

test "a whim passes over a thing that she's no longer stuck on" {
  var week = Week {}
  _ = week.night_after([(:ticket, :windowsill), (:toffee, :drawer)])
  _ = week.night_after([(:ticket, :windowsill)])
  night = week.night_after([])
  expect week.steps() == [0, 2, 0] and night.after.things_changed_since(night.before) == [:pawn]
}

test "each night of dwelling on a keepsake takes it a chapter further" {
  var week = Week {}
  thing = each(Thing.photograph, Thing.watch, Thing.key)
  _ = week.night_after([(:ticket, :suitcase)])
  for chapter in [1, 2, 3, 3] {
    _ = week.night_after([(thing, :tray)])
    expect week.room.chapter(thing) == chapter
  }
}
