// The week: a morning, then a night, until the guest checks out.
import ./day { Day }
import ./ending
import ./guest { Guest, is_slighted }
import ./morning { Morning }
import ./note
import ./overnight { Overnight }
import ./room { Room, State, Thing }
import ./signs { Comparison }
import ./questions { Answer }

pub data Stay {
  day: Day,
  guest: Guest,
  last_night: Overnight,
  morning: Morning,
  note: Text? = none,
}

pub fn Stay.new() -> Stay {
  room = Room.at_check_in()
  Stay {
    day: :monday,
    guest: Guest.new(),
    last_night: Overnight.new(room),
    morning: Morning.new(room),
  }
}

// Of all that happened in the morning, only the room goes on to the guest.
pub fn Stay.next_day(self) -> Stay {
  require @day != :sunday

  // The night's changes are exactly what lies between the room that was left and the one that's
  // found.
  claim result.last_night.before == @morning.room and result.last_night.after == result.morning.room

  claim result.morning.found == result.morning.room
  claim if @morning.room.has_nothing_stolen() { result.morning.room.has_same_apron(@morning.room) }

  // Her diary gains a page with just the signs that were in the room.
  spec diary = result.guest.diary
  claim diary.size == @guest.diary.size + 1 and diary[..diary.size - 1] == @guest.diary
  claim diary[diary.size - 1].map(reading => reading.sign)
    == Comparison {
      yesterday: @guest.last_seen,
      found: @morning.found,
      left: @morning.room,
    }.signs()

  // A changed room gets a reply that's still there in the morning. That stops at Saturday, whose
  // reply she may pack.
  claim if @morning.room.has_nothing_stolen()
      and @morning.room != @morning.found
      and @day != :saturday {
    result.last_night.shows_something()
  }

  claim every thing: Thing {
    if is_slighted(thing, @morning.found, @morning.room) { result.guest.nerve == 0 }
  }

  // Throwing away anything that she has kept hurts her, unless it's the ticket or the letter.
  claim every thing: Thing {
    was = @morning.found.place(thing)
    is_kept = was.is_in_room() and was != :wastebasket and thing is not :ticket | :letter
    if is_kept and @morning.room.place(thing) == :wastebasket {
      result.guest.nerve == 0 and result.guest.warmth < @guest.warmth
    }
  }

  claim result.guest.questions.follows(@guest.questions)
  claim if @day != :saturday { result.guest.questions.are_shown_in(result.morning.found) }

  // She takes an answer just when the pawn stood on the tray with that question this morning, and
  // was left in that answer's place. Such a question has never been answered before.
  claim if @guest.questions.are_shown_in(@morning.found) {
    every answer: Answer {
      is_given = @morning.found.place(:pawn) == :tray
        and @morning.found.chapter(:pawn) == answer.question.chapter
        and @morning.room.place(:pawn) == answer.place
      had_answer = @guest.questions.has_answer(answer)
      result.guest.questions.has_answer(answer) == (had_answer or is_given)
        and if is_given { @guest.questions.status(answer.question) is :new | :waiting }
    }
  }

  var guest = copy @guest
  var night = guest.spend_night(@morning.found, @morning.room)
  var farewell: Text? = none
  if @day == :saturday {
    farewell = note.write(guest, night.after)
    night.check_out(ending.of(guest, night.after).sight_after(guest.questions))
    if guest.questions.has_answer(:come_back) { night.after.set(:pawn, State { place: :drawer }) }
  }

  Stay {
    day: Day.all[Int(@day) + 1],
    guest,
    morning: Morning.new(night.after),
    last_night: night,
    note: farewell,
  }
}

// Mornings that end with the same room lead to the same tomorrow, whatever moves, undoing and
// chores went into them. That includes the guest's mind and her note.
pub proof fn only_the_room_counts(one: Stay, other: Stay) {
  require one.day == other.day and one.day != :sunday and identical(one.guest, other.guest)
  require one.morning.found == other.morning.found and one.morning.room == other.morning.room

  claim identical(one.next_day(), other.next_day())
}
