// The three questions that the guest asks with the pawn, and what has become of each.
import ./room { Chapter, Place, Room, State }

// `warmth` is how much she needs before she'll ask. The pawn's `chapter` shows which one it asks.
pub table Question | warmth: Int | chapter: Chapter | ordinal: Str {
  ring_or_write    | 1           | 1                | "first"
  fault            | 4           | 2                | "second"
  coming_back      | 6           | 3                | "third"
}

// The housekeeper gives an answer by leaving the pawn in its place.
pub table Answer | question: Question | place: Place {
  ring           | :ring_or_write     | :telephone
  write          | :ring_or_write     | :desk
  not_her_fault  | :fault             | :pillow
  her_fault      | :fault             | :windowsill
  come_back      | :coming_back       | :drawer
  goodbye        | :coming_back       | :suitcase
}

pub fn Question.answer_at(self, place: Place) -> Answer? {
  Answer.all.first_where(answer => answer.question == self and answer.place == place)
}

// The question that a look at the pawn would show.
pub fn shown_in(room: Room) -> Question? {
  Question.all.first_where(question => question.chapter == room.chapter(:pawn))
}

// A question is new on its first morning, and waiting on its second.
pub type Status = unasked | new | waiting | answered(Answer) | dropped | binned

pub fn Status.is_open(self) -> Bool { self is :new | :waiting }

pub type Questions { statuses: [Status; 3] = [:unasked; 3] }
  // They're asked in order and one at a time, and none comes after one that was binned.
  claim every at in 1..3 {
    @statuses[at] == :unasked or @statuses[at - 1] is :answered(_) | :dropped
  }

pub fn Questions.new() -> Questions { Questions {} }

pub fn Questions.status(self, question: Question) -> Status { @statuses[Int(question)] }

pub fn Questions.has_answer(self, answer: Answer) -> Bool {
  @status(answer.question) == :answered(answer)
}

pub fn Questions.open(self) -> Question? {
  claim every question: Question { (result == question) == @status(question).is_open() }

  Question.all.first_where(question => @status(question).is_open())
}

// Whether one night could lead from `earlier` to this: none is asked twice, waits a third morning
// or changes once it's closed.
pub spec fn Questions.follows(self, earlier: Questions) -> Bool {
  every question: Question {
    (was, now) = (earlier.status(question), @status(question))
    match was {
      :unasked => now is :unasked | :new
      :new => now is not :unasked | :new
      :waiting => now is :answered(_) | :dropped | :binned
      :answered(_) | :dropped | :binned => now == was
    }
  }
}

// Whether the pawn is on the tray and asks just the open question, or is gone if there's none.
pub spec fn Questions.are_shown_in(self, room: Room) -> Bool {
  is_asking = any question: Question { @status(question) is :new | :waiting }
  room.place(:pawn) == (if is_asking { Place.tray } else { Place.away })
    and every question: Question {
      (@status(question) is :new | :waiting) == (room.chapter(:pawn) == question.chapter)
    }
}

// How she leaves the pawn for the morning.
pub fn Questions.pawn(self) -> State {
  question = @open() else return State { place: :away }
  State { place: :tray, chapter: question.chapter }
}

// `place` is where the housekeeper left the pawn.
pub fn Questions.hear(edit self, place: Place, is_last_night: Bool) {
  question = @open() else return
  @statuses[Int(question)] = if question.answer_at(place) is some(answer) {
    :answered(answer)
  } else if place == :wastebasket {
    :binned
  } else if @status(question) == :new and not is_last_night {
    :waiting
  } else {
    :dropped
  }
}

// Asks the next question if she's warm enough, unless one is open or has been binned.
pub fn Questions.ask_next(edit self, warmth: Int) -> Question? {
  if @statuses.any(status => status.is_open() or status == :binned) { return none }
  next = try Question.all.first_where(question => @status(question) == :unasked)
  if warmth < next.warmth { return none }

  @statuses[Int(next)] = :new
  next
}

pub fn Questions.news_since(self, earlier: Questions) -> List<(Question, Status)> {
  Question.all
    .filter(question => @status(question) != earlier.status(question))
    .map(question => (question, @status(question)))
}
