// What the guest notices when she comes in. She has only rooms to go on, so how they came to be
// that way can't matter.
import ./room { Place, Pose, Room, Thing }

pub type Sign =
  | turned(Thing, Pose)
  | placed(Thing, Place)
  | put_back(Thing, Place)         // to where it was before she moved it
  | rescued(Thing, Place)          // from where she had just put it away
  | together(Thing, Thing, Place)  // in the order of Thing.all, so a belonging comes first

pub data Comparison {
  yesterday: Room,  // as the housekeeper left it the day before
  found: Room,      // as the guest left it this morning
  left: Room,       // as the housekeeper has left it now
}

pub fn Sign.subject(self) -> Thing {
  match self {
    :turned(thing, _) | :placed(thing, _) | :put_back(thing, _) | :rescued(thing, _) => thing
    :together(first, _, _) => first
  }
}

pub fn Comparison.signs(self) -> List<Sign> {
  var signs = List<Sign>()
  for thing in Thing.all {
    for sign in @signs_of(thing) { signs.push_unique(sign) }
  }

  signs
}

fn Comparison.signs_of(self, thing: Thing) -> List<Sign> {
  var signs = List<Sign>()
  if @left.pose(thing) != @found.pose(thing) { signs.push(:turned(thing, @left.pose(thing))) }

  from = @found.place(thing)
  to = @left.place(thing)
  if to == from { return signs }

  company = Thing.all.filter(other => @are_newly_together(thing, other))
  earlier = @yesterday.place(thing)
  is_rescued = from != earlier and from.exposure == :put_away and to.exposure == :in_view
  if is_rescued { signs.push(:rescued(thing, from)) }

  // Company speaks louder than a place, but a gift doesn't drown out where a belonging is put, and
  // nothing drowns out the telephone.
  is_drowned_out = company.any(other => other.kind == :belonging or thing.kind != :belonging)
  if to == earlier and not is_rescued {
    signs.push(:put_back(thing, to))
  } else if not is_drowned_out or to == :telephone {
    signs.push(:placed(thing, to))
  }

  signs + company.map(other => pair(thing, other, to))
}

fn Comparison.are_newly_together(self, thing: Thing, other: Thing) -> Bool {
  place = @left.place(thing)
  place.exposure == :in_view
    and @left.place(other) == place
    and @found.place(other) != @found.place(thing)
}

fn pair(thing: Thing, other: Thing, place: Place) -> Sign {
  if Int(thing) < Int(other) {
    :together(thing, other, place)
  } else {
    :together(other, thing, place)
  }
}
