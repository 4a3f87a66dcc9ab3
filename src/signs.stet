// What the guest notices when she comes in. She has only rooms to go on, so how they came to be
// that way can't matter.
import ./questions { Answer }
import ./room { Place, Pose, Room, Thing }

pub type Sign =
  | turned(Thing, Pose)
  | placed(Thing, Place)
  | tossed(Thing)                  // a gift, straight from the apron into the wastebasket
  | put_back(Thing, Place)         // to where it was before she moved it
  | rescued(Thing, Place)          // from where she had just put it away
  | together(Thing, Thing, Place)  // in the order of Thing.all, so a belonging comes first
  | answered(Answer)               // the pawn, in one of the two places for its question

// One thing that the housekeeper did. A move can make several signs, and two can make one pair.
pub type Act = turn(Thing) | move(Thing)

pub data Comparison {
  yesterday: Room,  // as the housekeeper left it the day before
  found: Room,      // as the guest left it this morning
  left: Room,       // as the housekeeper has left it now
}

pub fn Sign.subject(self) -> Thing {
  match self {
    :turned(thing, _) | :placed(thing, _) | :put_back(thing, _) | :rescued(thing, _) => thing
    :tossed(gift) => gift
    :together(first, _, _) => first
    :answered(_) => :pawn
  }
}

pub fn Comparison.acts_behind(self, sign: Sign) -> List<Act> {
  claim every thing: Thing {
    result.has(:turn(thing)) == (sign is :turned(_, _) and mentions(sign, thing))
  }

  claim every thing: Thing {
    is_moved = @left.place(thing) != @found.place(thing)
    if @bears_out(sign) {
      result.has(:move(thing)) == (sign is not :turned(_, _) and mentions(sign, thing) and is_moved)
    }
  }

  match sign {
    :turned(thing, _) => [:turn(thing)]
    :together(first, second, _) => [first, second]
      .filter(thing => @left.place(thing) != @found.place(thing))
      .map(thing => Act.move(thing))
    else => [:move(sign.subject())]
  }
}

spec fn mentions(sign: Sign, thing: Thing) -> Bool {
  match sign {
    :turned(named, _) | :placed(named, _) | :put_back(named, _) | :rescued(named, _) =>
      named == thing
    :tossed(gift) => gift == thing
    :together(first, second, _) => first == thing or second == thing
    :answered(_) => thing == :pawn
  }
}

spec fn Comparison.is_rearranged(self, thing: Thing) -> Bool {
  @left.place(thing) != @found.place(thing) or @left.pose(thing) != @found.pose(thing)
}

spec fn sit_together(room: Room, one: Thing, other: Thing) -> Bool {
  one != other
    and one != :pawn
    and other != :pawn
    and room.place(one) == room.place(other)
    and room.place(one).exposure == :in_view
}

spec fn Comparison.is_tossed(self, thing: Thing) -> Bool {
  thing.kind == :gift and @found.place(thing) == :apron and @left.place(thing) == :wastebasket
}

spec fn Comparison.is_answered(self, answer: Answer) -> Bool {
  @found.chapter(:pawn) == answer.question.chapter
    and @found.place(:pawn) != answer.place
    and @left.place(:pawn) == answer.place
}

spec fn Comparison.is_placed(self, thing: Thing, place: Place) -> Bool {
  is_answer = thing == :pawn and any answer: Answer { @is_answered(answer) }
  @left.place(thing) == place
    and @found.place(thing) != place
    and not @is_tossed(thing)
    and not is_answer
}

// Whether the housekeeper really did what the sign says.
pub spec fn Comparison.bears_out(self, sign: Sign) -> Bool {
  match sign {
    :turned(thing, pose) => @left.pose(thing) == pose and @found.pose(thing) != pose
    :placed(thing, place) => @is_placed(thing, place)
    :tossed(gift) => @is_tossed(gift)
    :put_back(:pawn, _) | :rescued(:pawn, _) => false
    :put_back(thing, place) => @is_placed(thing, place) and @yesterday.place(thing) == place
    :rescued(thing, from) => @found.place(thing) == from
      and from.exposure == :put_away
      and @yesterday.place(thing) != from
      and @left.place(thing).exposure == :in_view
    :together(first, second, place) => @left.place(first) == place
      and sit_together(@left, first, second)
      and not sit_together(@found, first, second)
    :answered(answer) => @is_answered(answer)
  }
}

// Whether the signs have all that was done to the thing. Only the company of a belonging can hide
// where it was put.
pub spec fn Comparison.is_told_in_full(self, thing: Thing, signs: [Sign]) -> Bool {
  (pose, place) = (@left.pose(thing), @left.place(thing))
  is_moved = place != @found.place(thing)
  is_place_told = signs.has(:placed(thing, place))
    or signs.has(:put_back(thing, place))
    or place == :wastebasket and signs.has(:tossed(thing))
    or thing == :pawn
      and any answer: Answer { answer.place == place and signs.has(:answered(answer)) }
  has_company = any other: Thing {
    other.kind == :belonging and @bears_out(:together(thing, other, place))
  }

  is_company_told = every other: Thing {
    if @bears_out(:together(thing, other, place)) {
      signs.has(:together(thing, other, place)) or signs.has(:together(other, thing, place))
    }
  }

  (pose == @found.pose(thing) or signs.has(:turned(thing, pose)))
    and if is_moved {
      is_company_told and (is_place_told or has_company and place != :telephone)
    }
}

pub fn Comparison.signs(self) -> List<Sign> {
  // She imagines nothing, and misses nothing.
  claim every sign in result { @bears_out(sign) }
  claim every thing: Thing {
    if @is_rearranged(thing) { result.any(sign => mentions(sign, thing)) }
  }

  claim every thing: Thing { @is_told_in_full(thing, result) }
  claim if @left == @found { result.is_empty() }

  // A pair comes up twice if both of its things were moved.
  var signs = List<Sign>()
  for at, thing in Thing.all {
    invariant every done in Thing.all[..at] {
      if @is_rearranged(done) { signs.any(sign => mentions(sign, done)) }
    }

    invariant every done in Thing.all[..at] { @is_told_in_full(done, signs) }

    signs += @signs_of(thing).filter(sign => not signs.has(sign))
  }

  signs
}

// Behind a morning's signs are all the moves and turns that were made, and no others.
pub proof fn acts_are_what_was_done(rooms: Comparison, thing: Thing) {
  claim rooms.signs().any(sign => rooms.acts_behind(sign).has(:move(thing)))
    == (rooms.left.place(thing) != rooms.found.place(thing))
  claim rooms.signs().any(sign => rooms.acts_behind(sign).has(:turn(thing)))
    == (rooms.left.pose(thing) != rooms.found.pose(thing))
}

fn Comparison.signs_of(self, thing: Thing) -> List<Sign> {
  claim every sign in result { @bears_out(sign) and mentions(sign, thing) }
  claim result.is_empty() == not @is_rearranged(thing)
  claim @is_told_in_full(thing, result)

  var signs = List<Sign>()
  if @left.pose(thing) != @found.pose(thing) { signs.push(:turned(thing, @left.pose(thing))) }

  from = @found.place(thing)
  to = @left.place(thing)
  if to == from { return signs }

  // Only the pawn's place counts, so it makes no pairs, rescues or insisting.
  if thing == :pawn { return signs + [@sign_of_pawn()] }

  company = Thing.all.filter(other => @are_newly_together(thing, other))
  earlier = @yesterday.place(thing)
  is_rescued = from != earlier and from.exposure == :put_away and to.exposure == :in_view
  if is_rescued { signs.push(:rescued(thing, from)) }

  // The company of a belonging speaks louder than any place but the telephone.
  is_drowned_out = company.any(other => other.kind == :belonging)
  if thing.kind == :gift and from == :apron and to == :wastebasket {
    signs.push(:tossed(thing))
  } else if to == earlier and not is_rescued {
    signs.push(:put_back(thing, to))
  } else if not is_drowned_out or to == :telephone {
    signs.push(:placed(thing, to))
  }

  signs + company.map(other => pair(thing, other, to))
}

fn Comparison.sign_of_pawn(self) -> Sign {
  place = @left.place(:pawn)
  if questions.shown_in(@found) is some(question) and question.answer_at(place) is some(answer) {
    :answered(answer)
  } else {
    :placed(:pawn, place)
  }
}

fn Comparison.are_newly_together(self, thing: Thing, other: Thing) -> Bool {
  if other == :pawn { return false }

  (from, to) = (@found.place(thing), @left.place(thing))
  were_together = from.exposure == :in_view and @found.place(other) == from
  other != thing and to.exposure == :in_view and @left.place(other) == to and not were_together
}

fn pair(thing: Thing, other: Thing, place: Place) -> Sign {
  if Int(thing) < Int(other) {
    :together(thing, other, place)
  } else {
    :together(other, thing, place)
  }
}
