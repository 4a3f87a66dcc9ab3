// Why a command that was understood can't be carried out, and how the game says so.
import ./day { Day }
import ./prose { capitalized }
import ./room { Room, Thing }

pub type Refusal =
  | not_here
  | not_yours
  | will_not_turn
  | already_so
  | no_time
  | companion_in_apron(Thing)
  | pair_out_of_view(Thing, Thing)
  | not_here_yesterday
  | nothing_to_undo
  | already_clean
  | no_note_yet
  | guest_has_gone

pub fn Refusal.excuse(self, day: Day, room: Room) -> Text {
  match self {
    :not_here => "There's nothing like that in the room."
    :not_yours if day == :sunday =>
      "In nineteen years you have never pocketed so much as a hairpin. She will be back for it."
    :not_yours => "In nineteen years you have never pocketed so much as a hairpin. You could put it somewhere else in the room."
    :will_not_turn => "It's best the way it is."
    :already_so => "It's like that already."
    :no_time => "There isn't time. You've changed three things, and would have to put one back."
    :companion_in_apron(other) =>
      "{capitalized(other.title)} is in your apron. You'd have to set it down somewhere first."
    :pair_out_of_view(thing, other) => "{where_both_are(thing, other, room)} Things only sit together in view, so you'd have to bring one out first."
    :not_here_yesterday => "It wasn't here yesterday."
    :nothing_to_undo => "You haven't moved anything that you could take back."
    :already_clean => "That's done already."
    :no_note_yet => "There's no note. She isn't the kind, or not yet."
    :guest_has_gone => "There's nobody left to say it to."
  }
}

fn where_both_are(thing: Thing, other: Thing, room: Room) -> Text {
  (here, there) = (room.place(thing), room.place(other))
  second = if there == here { "so is {other.title}" } else { "{other.title} is {there.phrase}" }
  "{capitalized(thing.title)} is {here.phrase}, and {second}."
}
