// The guest's state of mind, and how she replies to the room each night.
import ./day { Day }
import ./meanings { Intent, Venture }
import ./morning { could_be_left }
import ./overnight { Overnight }
import ./questions { Answer, Question, Questions }
import ./replies { Gesture, Reply }
import ./room { Chapter, Room, Thing, last_chapter }
import ./signs { Act, Comparison, Sign }

// Kindness and remembering give her nerve, and each step in a venture spends some.
const most_nerve = 3
pub type Nerve = Int where 0 <= it <= most_nerve

pub data Reading { sign: Sign, acts: List<Act>, outcome: Text }

// Something that she did of her own accord, and will tell in her note.
pub type Initiative = stepped(outcome: Text) | asked(Question)

pub type Guest {
  pub readonly nerve: Nerve = 1,
  pub readonly warmth: Int = 0,
  pub readonly times_let_be: Int = 0,
  pub readonly diary: List<List<Reading>> = [],       // one entry for each night so far
  pub readonly last_seen: Room = Room.at_check_in(),  // as the housekeeper last left it
  pub readonly questions: Questions = Questions.new(),
  pub readonly initiatives: List<(Int, Initiative)> = [],  // each with its page of the diary
  calls: Chapter = 0,
}

// Each present, and the warmth at which she leaves it.
const presents: List<(Thing, Int)> = [(:boat, 2), (:orange, 5), (:drawing, 8)]

pub fn Guest.new() -> Guest { Guest {} }

pub fn Guest.steps_taken(self, venture: Venture, room: Room) -> Chapter {
  match venture {
    :ring => @calls
    :sail => room.chapter(:ticket)
    :write => room.chapter(:letter)
  }
}

// A slight is binning a keepsake, the pawn, a present or a gift that she has kept, or taking back a
// gift.
pub spec fn is_slighted(thing: Thing, found: Room, left: Room) -> Bool {
  left.place(thing) != found.place(thing) and match left.place(thing) {
    :wastebasket if thing.kind == :gift => found.place(thing) != :apron
    :wastebasket => thing is :photograph | :watch | :key | :pawn or thing.kind == :present
    :apron => thing.kind == :gift
    else => false
  }
}

// She comes in to `left`, having gone out from `found`. That's all that she knows of the morning.
pub fn Guest.spend_night(edit self, found: Room, left: Room) -> Overnight {
  // Her diary gains exactly the signs that were in the room, and loses nothing.
  claim @diary.size == (old @diary).size + 1 and @diary[..@diary.size - 1] == old @diary
  claim @diary[@diary.size - 1].map(reading => reading.sign)
    == Comparison { yesterday: old @last_seen, found, left }.signs()
  claim @last_seen == left

  // The changes that are described next morning are measured from the room as it was left.
  claim result.before == left

  // She never touches the apron. The claims on Morning and Game make every morning a real one.
  spec is_real_morning = could_be_left(found, left) and left.has_nothing_stolen()
  claim if is_real_morning { result.after.has_same_apron(left) }

  // A changed room always gets a reply.
  claim if is_real_morning and left != found { result.shows_something() }

  // A slight takes all her nerve, whatever else was done that morning.
  claim every thing: Thing {
    if is_slighted(thing, found, left) { @nerve == 0 and @warmth == old @warmth - 2 }
  }

  // With no slight, a night's warmth is 2 if something changed hands, and 1 for any other message.
  spec is_unhurt = every thing: Thing { not is_slighted(thing, found, left) }
  spec is_exchange = any thing: Thing {
    (was_mine, is_mine) = (found.place(thing) == :apron, left.place(thing) == :apron)
    thing.kind == :gift and was_mine and not is_mine
      or thing.kind == :present and is_mine and not was_mine
  }

  spec is_message = any thing: Thing {
    left.place(thing) != found.place(thing) or left.pose(thing) != found.pose(thing)
  }

  claim if is_unhurt {
    @warmth - old @warmth == if is_exchange { 2 } else if is_message { 1 } else { 0 }
  }

  // She gains an answer just when the pawn is left in its place while its question is open.
  claim every answer: Answer {
    is_given =
      (old @questions).status(answer.question).is_open() and left.place(:pawn) == answer.place
    @questions.has_answer(answer) == ((old @questions).has_answer(answer) or is_given)
  }

  claim @questions.follows(old @questions) and @questions.are_shown_in(result.after)

  // She asks only when she's warm enough, and never after a slight or on her last night. These
  // numbers are kept apart from the code's own, so that a slip in those is noticed.
  spec warmth_to_ask = [1, 4, 6]             // her first, second and third questions
  spec is_saturday = (old @diary).size == 5  // a page for each night from Monday to Friday
  claim every question: Question {
    if @questions.status(question) == :new {
      @warmth >= warmth_to_ask[Int(question)] and is_unhurt and not is_saturday
    }
  }

  rooms = Comparison { yesterday: @last_seen, found, left }
  signs = rooms.signs()
  prove every sign in signs {
    if is_real_morning { can_reply_to(sign, left) }
  } by {
    true_signs_allow_a_reply(rooms, sign)
  }

  prove every thing: Thing {
    if is_slighted(thing, found, left) { signs.any(sign => meanings.of(sign).intent is :slight(_)) }
  }

  intents = signs.map(sign => meanings.of(sign).intent)
  prove intents.any(intent => intent is :slight(_)) == not is_unhurt
  prove if is_real_morning { intents.is_empty() == (left == found) }

  earlier = @questions
  @questions.hear(left.place(:pawn), @is_last_night())

  // Taking the blame frees her to face two ventures, but only from the night after.
  most_ventures = if earlier.has_answer(:her_fault) { 2 } else { 1 }
  unprompted = @resolve_to_follow(intents, most_ventures, left)

  var night = Overnight.new(left)
  outcomes = @reply_to(signs, most_ventures, edit night)
  if unprompted is some(venture) and @nerve > 0 { @step_unprompted(venture, edit night) }
  @warmth += warmth_from(intents, found, left)
  @follow_whim(left.things_changed_since(found), edit night)
  @leave_present(edit night)
  @ask_question(intents)
  night.show_questions(@questions, earlier)

  @diary.push(signs.map(sign => Reading {
    sign,
    acts: rooms.acts_behind(sign),
    outcome: outcomes.get(meanings.of(sign).intent) else panic("every intent gets a reply"),
  }))

  @last_seen = left
  night
}

fn Guest.is_last_night(self) -> Bool { @diary.size == Int(Day.saturday) }

// Whether the thing that she'd reply to this intent with is there to be picked up.
spec fn is_within_reach(intent: Intent, subject: Thing, room: Room) -> Bool {
  match intent {
    :urge(_) => room.place(subject).is_in_room()
    :dwell_on(thing) | :hold_on(thing) | :let_be(thing) => room.place(thing).is_in_room()
    :slight(thing) => thing.kind == :gift or room.place(thing).is_in_room()
    :kindness(thing) => room.place(thing) != :away
    :answer(_) | :unsure => room.place(:pawn).is_in_room()
  }
}

spec fn can_reply_to(sign: Sign, room: Room) -> Bool {
  is_within_reach(meanings.of(sign).intent, sign.subject(), room)
}

proof fn true_signs_allow_a_reply(rooms: Comparison, sign: Sign) {
  require could_be_left(rooms.found, rooms.left) and rooms.left.has_nothing_stolen()
  require rooms.bears_out(sign)

  claim can_reply_to(sign, rooms.left)
}

spec fn is_a_blow(intent: Intent) -> Bool { intent is :slight(_) | :answer(:her_fault) }

// Replies to each intent once, however many signs said it, and returns the outcome of each.
fn Guest.reply_to(
  edit self,
  signs: [Sign],
  most_ventures: Int,
  edit night: Overnight,
) -> Map<Intent, Text> {
  spec left = old night.before
  claim night.before == left
  spec can_reply_to_all = left.has_nothing_stolen() and signs.all(sign => can_reply_to(sign, left))
  claim if can_reply_to_all and (old night.after) == left { night.after.has_same_apron(left) }
  claim if can_reply_to_all and not signs.is_empty() { night.shows_something() }
  claim if signs.any(sign => is_a_blow(meanings.of(sign).intent)) { @nerve == 0 }

  var outcomes = Map<Intent, Text>(), ventures_faced = 0
  in_order = signs.sorted_by(sign => @reply_order(meanings.of(sign).intent, night.before))
  for at, sign in in_order {
    invariant outcomes.is_empty() == (at == 0)
    invariant if can_reply_to_all and at > 0 { night.shows_something() }
    invariant every done in in_order[..at] { outcomes.has(meanings.of(done).intent) }

    // Once she has been slighted or blamed, nothing that's still to come gives nerve.
    invariant every blow: Intent {
      if outcomes.has(blow) and is_a_blow(blow) {
        @nerve == 0 and every later in in_order[at..] {
          is_a_blow(meanings.of(later).intent) or meanings.of(later).intent is :urge(_)
        }
      }
    }

    intent = meanings.of(sign).intent
    if outcomes.has(intent) { continue }

    is_daunting = intent is :urge(venture) and @steps_taken(venture, night.before) < last_chapter
    reply = if is_daunting and ventures_faced >= most_ventures {
      replies.putting_off(most_ventures)
    } else {
      @take_to_heart(intent, sign.subject(), edit night)
    }

    if is_daunting { ventures_faced += 1 }
    night.show(reply)
    outcomes[intent] = reply.outcome
  }

  outcomes
}

// A slight or the blame comes after all that gives nerve, so that it takes that too. Ventures come
// last, so that the same morning's kindness helps. She faces the one that's furthest on first.
fn Guest.reply_order(self, intent: Intent, room: Room) -> Int {
  match intent {
    :dwell_on(_) | :hold_on(_) | :let_be(_) | :kindness(_) | :unsure => 0
    :slight(_) | :answer(:her_fault) => 1
    :answer(_) => 0
    :urge(venture) => 2 + last_chapter - @steps_taken(venture, room)
  }
}

fn Guest.take_to_heart(edit self, intent: Intent, subject: Thing, edit night: Overnight) -> Reply {
  claim night.before == old night.before
  claim if is_a_blow(intent) or intent is :urge(_) and old @nerve == 0 { @nerve == 0 }
  claim every thing: Thing { night.after.place(thing) == (old night.after).place(thing) }
  claim if night.before.has_nothing_stolen() and is_within_reach(intent, subject, night.before) {
    result.would_show(night.before)
      and if result.gesture is some(gesture) { gesture.spares_apron(night.before) }
  }

  left = night.before
  match intent {
    :urge(venture) => @face(venture, subject, edit night)
    :dwell_on(thing) => {
      @gain_nerve()
      night.advance(thing)
      replies.dwelling_on(thing, left.chapter(thing))
    }
    :hold_on(thing) => {
      @gain_nerve()
      replies.holding_on(thing)
    }
    :kindness(thing) => {
      @gain_nerve()
      replies.warming_to(thing, left.place(thing))
    }
    :let_be(:ticket) if left.chapter(:ticket) == last_chapter => replies.standing_firm()
    :let_be(thing) => {
      @times_let_be += 1
      replies.letting_be(thing)
    }
    :slight(thing) => {
      @nerve = 0
      replies.smarting(thing, left.place(thing))
    }
    :answer(answer) => {
      if answer == :not_her_fault { @nerve = most_nerve }
      if answer == :her_fault { @nerve = 0 }
      replies.accepting(answer)
    }
    :unsure => replies.shrugging()
  }
}

fn Guest.gain_nerve(edit self) {
  if @nerve < most_nerve { @nerve += 1 }
}

fn Guest.face(edit self, venture: Venture, subject: Thing, edit night: Overnight) -> Reply {
  steps = @steps_taken(venture, night.before)
  if steps < last_chapter {
    if @nerve == 0 { return replies.balking(venture, subject) }
    @take_step(venture, edit night)
  }

  replies.venturing(venture, steps, subject)
}

fn Guest.take_step(edit self, venture: Venture, edit night: Overnight) {
  @nerve -= 1
  match venture {
    :ring => @calls += 1
    :sail => night.advance(:ticket)
    :write => night.advance(:letter)
  }
}

fn Guest.resolve(self) -> Venture? {
  match @questions.status(:ring_or_write) {
    :answered(:ring) => :ring
    :answered(:write) => :write
    else => none
  }
}

// Her resolve, if the morning leaves room for a step in it. This has to be asked before she takes
// any step, since a venture that she finishes tonight still counts as faced.
fn Guest.resolve_to_follow(self, intents: [Intent], most_ventures: Int, left: Room) -> Venture? {
  resolve = try @resolve()
  if intents.any(intent => intent is :let_be(_)) { return none }

  unfinished = Venture.all.filter(venture => @steps_taken(venture, left) < last_chapter)
  urged = unfinished.filter(venture => intents.has(:urge(venture)))
  has_room = urged.size < most_ventures and not urged.has(resolve)
  if has_room and unfinished.has(resolve) { resolve } else { none }
}

fn Guest.step_unprompted(edit self, venture: Venture, edit night: Overnight) {
  claim night.shows_something()
  claim if (old night.after).has_nothing_stolen() { night.after.has_same_apron(old night.after) }

  reply = replies.persevering(venture, @steps_taken(venture, night.before))
  @take_step(venture, edit night)
  night.show(reply)
  @initiatives.push((@diary.size, :stepped(reply.outcome)))
}

fn warmth_from(intents: [Intent], found: Room, left: Room) -> Int {
  if intents.is_empty() { return 0 }
  if intents.any(intent => intent is :slight(_)) { return -2 }
  if Thing.all.any(thing => is_handed_over(thing, found, left)) { 2 } else { 1 }
}

fn is_handed_over(thing: Thing, found: Room, left: Room) -> Bool {
  (from, to) = (found.place(thing), left.place(thing))
  from != to and match thing.kind {
    :gift => from == :apron
    :present => to == :apron
    :belonging => false
  }
}

// A whim never disturbs a reply, or a thing that the housekeeper has just changed.
fn Guest.follow_whim(self, changed: [Thing], edit night: Overnight) {
  claim if (old night).shows_something() { night.shows_something() }

  (thing, place, manner) = replies.whims.get(@diary.size) else return
  is_stuck = night.after.chapter(thing) < replies.chapter_past_whims
  is_spoken_of = changed.has(thing) or night.manners.has(thing)
  if is_stuck and not is_spoken_of and night.after.place(thing) != place {
    night.make(Gesture { thing, to: place, or_else: place, manner })
  }
}

fn Guest.leave_present(self, edit night: Overnight) {
  claim if (old night).shows_something() { night.shows_something() }

  (thing, warmth) =
    presents.first_where(((present, _)) => night.after.place(present) == :away) else return
  if @warmth >= warmth {
    night.make(Gesture { thing, to: :tray, or_else: :tray, manner: replies.presenting(thing) })
  }
}

fn Guest.ask_question(edit self, intents: [Intent]) {
  if @is_last_night() or intents.any(intent => intent is :slight(_)) { return }
  question = @questions.ask_next(@warmth) else return
  @initiatives.push((@diary.size, :asked(question)))
}
