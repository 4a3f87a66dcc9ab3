// What the word "together" asks for.
part of command

// Its defaults are for a line that doesn't say "together".
type Together {
  partner: Thing? = none,      // the second of two things to be put together
  joins_halves: Bool = false,  // whether the ticket's own halves are to be
  allows_and: Bool = false,    // whether the line is one command even if it says "and" or "then"
}

fn Sentence.together(self) -> Together {
  said_at = @words.find_where(word => word == "together") else return Together {}
  joins_halves = @nouns.first() == :thing(:ticket) and not @links_nouns()

  // The key is only a place in "put the halves together beside the key", and in "put the flower
  // together with the shell beside the key".
  partner: Thing? = match @aim.goal {
    _ if joins_halves and @aim.is_given => none
    some(:thing(other)) if (@first_thing_aimed_at(after: said_at) else other) == other => other
    else => none
  }

  Together { partner, joins_halves, allows_and: @nouns.size <= 2 }
}

// Tells "put the ticket together with the key" from "put the ticket together by the key".
fn Sentence.links_nouns(self) -> Bool {
  is_linked_later = @aim.goal is some(:thing(_)) and @follow_up.any(word => word == "with")
  @nouns.size > 1 and (@says("and") or @says("with") or is_linked_later)
}

fn Sentence.first_thing_aimed_at(self, after: Size) -> Thing? {
  for (at, noun) in @aim.history {
    if at > after and noun is :thing(thing) { return thing }
  }

  none
}

// Two things are put together where the second is. So if only that one is out of view, they change
// places, as if the line had named them the other way round. That's so even if its verb doesn't
// suit the first thing, since it may suit the second.
fn Sentence.keep_pair_in_view(edit self, room: Room) {
  (some(:thing(first)), some(:thing(second))) = (@nouns.first(), @aim.goal) else return
  is_backwards = room.place(first).exposure == :in_view and room.place(second).is_out_of_view()
  if not is_backwards or @together().partner is none or not @request().arranges() { return }

  (one, other) = (Noun.thing(first), Noun.thing(second))
  @nouns = @nouns.map(noun => noun.swapping(one, other))
  @aim.history = @aim.history.map(((at, noun)) => (at, noun.swapping(one, other)))
  @aim.goal = one
}

fn Noun.swapping(self, one: Noun, other: Noun) -> Noun {
  if self == one { other } else if self == other { one } else { self }
}
