// What the housekeeper can see of the night's changes, from the door and from closer up.
import ./overnight { Overnight }
import ./prose { capitalized, listed, paragraph, paragraphs }
import ./questions { Question, Status }
import ./room { Place, Thing }
import ./scenery

fn changed_things(night: Overnight) -> List<Thing> {
  night.after.things_changed_since(night.before)
}

// Where to look for a thing's change: where it is now, or where it was if it has gone.
fn scene_of(night: Overnight, thing: Thing) -> Place {
  now = night.after.place(thing)
  if now == :away { night.before.place(thing) } else { now }
}

fn has_new_detail(night: Overnight, thing: Thing) -> Bool {
  night.after.place(thing) != :away
    and (night.before.place(thing) == :away
      or night.after.chapter(thing) != night.before.chapter(thing))
}

// At checkout, what has gone is told all at once.
fn is_packed(night: Overnight, thing: Thing) -> Bool {
  night.has_checked_out and night.after.place(thing) == :away
}

// The places that hold a change which can't be seen from the door.
pub fn places_to_inspect(night: Overnight) -> List<Place> {
  Place.all.filter(place => {
    night.traces.any(trace => trace.place == place)
      or place.exposure == :put_away
        and changed_things(night)
          .any(thing => scene_of(night, thing) == place and not is_packed(night, thing))
  })
}

// Tells every change that's in view, and says where to look for the rest.
pub fn from_the_door(night: Overnight) -> Text {
  var seen = List<Text>(), closer = List<Text>()
  packed = changed_things(night).filter(thing => is_packed(night, thing))
  if night.has_checked_out {
    seen.push("The suitcase has gone, and so have {scenery.titles(packed)}.")
  }

  for thing in changed_things(night).filter(thing => not is_packed(night, thing)) {
    was = night.before.place(thing)
    if scene_of(night, thing).exposure == :in_view {
      seen.push(of_thing(night, thing))
      if has_new_detail(night, thing) { closer.push(thing.title) }
    } else if was.exposure == :in_view {
      seen.push("{capitalized(thing.title)} is no longer {was.phrase}.")
    }
  }

  seen.push(paragraph(night.news.map(((question, status)) => of_question(question, status))))
  if night.news.any(((_, status)) => status.is_open()) { closer.push_unique(Thing.pawn.title) }

  for place in places_to_inspect(night) { closer.push(place.title) }
  if not closer.is_empty() { seen.push("Worth a closer look: {listed(closer)}.") }
  paragraphs(seen)
}

table of_question(question: Question, status: Status) -> Text {
  _ | :unasked     => ""
  _ | :new         => "She has a new question for you, her {question.ordinal}."
  _ | :waiting     => "Her {question.ordinal} question is still waiting."
  _ | :answered(_) => "Her {question.ordinal} question has been answered."
  _ | :dropped     => "She has dropped her {question.ordinal} question, and doesn't hold it against you."
  _ | :binned      => "She has dropped her {question.ordinal} question, and won't risk another."
}

pub fn of_place(night: Overnight, place: Place) -> Text {
  var seen = night.traces.filter(trace => trace.place == place).map(trace => trace.text)
  for thing in changed_things(night) {
    if scene_of(night, thing) != place { continue }
    seen.push(of_thing(night, thing))
    if has_new_detail(night, thing) { seen.push("It's worth a closer look.") }
  }

  paragraph(seen)
}

// Is empty if the thing didn't change.
pub fn of_thing(night: Overnight, thing: Thing) -> Text {
  before = night.before.state(thing)
  after = night.after.state(thing)
  if before == after { return "" }

  manner: Text = night.manners.get(thing) else ""
  now = scenery.whereabouts(night.after, thing)
  if before.place == :away {
    return paragraph(["Something new has come: {thing.title}, {now}.", manner])
  }

  if after.place == :away {
    return paragraph([
      "{capitalized(thing.title)}, which was {before.place.phrase}, has gone.",
      manner,
    ])
  }

  // The pawn can go from one question to the next without moving.
  if after.place == before.place and after.pose == before.pose {
    return paragraph([
      "{capitalized(thing.title)} is still {now}, but has been set down afresh.",
      manner,
    ])
  }

  was_posed = scenery.pose_words(thing, before.pose, before.place)
  posed = scenery.pose_words(thing, after.pose, after.place)
  contrast: Text = if before.pose == after.pose {
    "Yesterday {thing.title} was {before.place.phrase}. She has put it {now}."
  } else {
    "Yesterday {thing.title} was {before.place.phrase}, {was_posed}. She has put it {after.place.phrase}, {posed}{scenery.company(night.after, thing)}."
  }

  paragraph([contrast, manner])
}
