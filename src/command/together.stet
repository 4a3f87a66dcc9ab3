// What the word "together" asks for.
part of command

// The second of two things to be put together. The key is only a place for them in "put the halves
// together beside the key", and in "put the flower together with the shell beside the key".
fn Sentence.partner(self) -> Thing? {
  some(:thing(other)) = @goal else return none
  is_only_place = @is_aimed and @joins_halves() or (@companion else other) != other
  if @says("together") and not is_only_place { other } else { none }
}

fn Sentence.joins_halves(self) -> Bool {
  has_partner = @nouns.size > 1 and (@says("and") or @says("with"))
  @nouns.first() == :thing(:ticket) and @says("together") and not has_partner
}

// Two things are put together where the second is. If only that one is out of view, this is the
// sentence with the two named the other way round.
fn Sentence.reversed_for(self, room: Room) -> Sentence? {
  (some(:thing(first)), some(second)) = (@nouns.first(), @partner()) else return none
  is_backwards = room.place(first).exposure == :in_view and room.place(second).is_out_of_view()
  if not is_backwards or not @request().arranges() { return none }

  (one, other) = (Noun.thing(first), Noun.thing(second))
  nouns = @nouns.map(noun => if noun == one { other } else if noun == other { one } else { noun })
  Sentence { ..self, nouns, goal: one, companion: first }
}
