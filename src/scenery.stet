// What the housekeeper sees of the room as it is now.
import ./morning { Chore }
import ./prose { capitalized, listed, paragraph }
import ./refusal { Refusal }
import ./room { Chapter, Place, Pose, Room, State, Thing }

pub table appearance(thing: Thing, chapter: Chapter) -> Str {
  :ticket     | 0      => "A ferry ticket to Hallay, one adult, torn across the middle. It was torn once, neatly, by somebody who then kept both halves."
  :ticket     | 1      => "On the back of the ferry ticket she has pencilled the week's sailings, straight across the tear. All are crossed out except Sunday, 9.40."
  :ticket     | 2      => "The ferry ticket has been mended with stamp edging, front and back, and pressed flat under something heavy."
  :ticket     | 3      => "Across the mend in the ticket is a purple stamp from the pier office: VALID SUNDAY. She must have walked down there and queued."

  :photograph | 0      => "A girl and a smaller boy on a jetty, holding up one fish between them. A third of the picture has been folded back behind the cardboard mount."
  :photograph | 1      => "There is fresh pencil on the mount, under the two children: \"Me and my brother Col, Hallay. His fish.\" Part of the picture is still folded away."
  :photograph | 2      => "The hidden third of the picture has been opened out. It holds a man in a jersey, with a big steel watch, reaching in from the edge to keep Col and his sister from falling off the jetty."
  :photograph | 3      => "The father, the girl, the boy Col, the jetty. On the mount, \"His fish\" has been rubbed out. It now says \"Our fish.\""

  :watch      | 0      => "A man's steel wristwatch. Three extra holes have been punched in the strap, each a little further in than the last."
  :watch      | 1      => "A funeral card has been tucked through the strap of the watch: \"Magnus Marwick, boatbuilder, late of Hallay. 9th March.\" It names one mourner."
  :watch      | 2      => "The back of the watch has been polished, and you can read what somebody once scratched there with a nail: COL NEXT."
  :watch      | 3      => "A luggage label is tied to the watch with a proper boat knot. It says, \"Col's. Sorry it's slow.\""

  :letter     | 0      => "Hotel notepaper. \"Dear Col,\" and then a small crowd of dots where the pen has rested."
  :letter     | 1      => "The letter has grown. \"Dear Col, I should have rung you on the Friday, when the nurse said to. I thought there was more time, and I\""
  :letter     | 2 or 3 => "The letter covers both sides now. It ends, \"I took Dad off the island because of the stairs, not to win. He asked for you. I told him you were on the boat.\""

  :key        | 0      => "An iron key on a loop of tarred string, too big for any door in this town, and orange with rust."
  :key        | 1      => "An old label has been tied back on the key. In a child's round writing: \"Our back door. Lift AND push.\""
  :key        | 2      => "The rust has been scoured off the key. It smells strongly of toothpaste."
  :key        | 3      => "The tarred string is gone. The great key has been worked onto her own key ring, where it dwarfs the rest."

  :toffee     | _      => "A treacle toffee in gold paper. It's your own, not the hotel's: you were saving it for the third floor."
  :flower     | _      => "A sprig of sea pink, picked from the harbour wall on your way in. It lasts for ever."
  :shell      | _      => "A whelk shell that has lived in your apron for years. It has a very small sea in it."
  :boat       | _      => "A boat folded from the laundry list, by somebody who knows where a keel goes. She has named it TWENTY."
  :orange     | _      => "An orange, and not a hotel one. She has been out and chosen it, and it still has a leaf on."
  :drawing    | _      => "A pencil drawing of your trolley, seen from behind along the corridor, with the bad wheel exactly right. Of you there is one elbow, going into Nineteen."

  :pawn       | 0      => "A boxwood chess pawn, with nothing left to ask. It is keeping her place."
  :pawn       | 1      => "A boxwood chess pawn, and it's your move. She seems to be asking whether she should ring Col, or write. Beside the telephone it would say ring, and on the desk it would say write."
  :pawn       | 2      => "The chess pawn, and a harder move. She seems to be asking whether it was her fault that Col came too late. On the pillow it would say no, and on the windowsill it would say yes."
  :pawn       | 3      => "The chess pawn, and the last move. She seems to be asking whether she should come back. In the drawer it would say yes, and in the suitcase it would say goodbye."
}

table setting(place: Place) -> Str {
  :telephone      => "The telephone sits on the bedside table. Dial 9 for the rest of the world."
  :pillow         => "A double bed, of which she uses a strip along one edge."
  :desk           => "A narrow desk with a blotter, a lamp and the hotel's pen."
  :windowsill     => "The window looks over the harbour to Hallay, four miles out and low in the water."
  :tray           => "A kettle and two cups. It's where people leave things when they want them seen."
  :drawer         => "The drawer is lined with old wallpaper. Things go here to stop being looked at."
  :suitcase       => "Her suitcase lies on the stand, unlatched. She has never quite unpacked it."
  :wastebasket    => "A wicker wastebasket. You never throw out anything that might be missed."
  :apron or :away => "Your apron has one deep pocket, for what isn't the hotel's."
}

// Is empty for a pose that isn't worth a mention.
pub table pose_words(thing: Thing, pose: Pose, place: Place) -> Str {
  :photograph | :open   | :drawer or :suitcase or :wastebasket => "face up"
  :photograph | :open   | _                                    => "standing up"
  :photograph | :closed | _                                    => "face down"
  :ticket     | :open   | _                                    => "halves together"
  :ticket     | :closed | _                                    => "halves apart"
  :watch      | :open   | _                                    => "ticking"
  :watch      | :closed | _                                    => "stopped"
  :letter     | :open   | _                                    => "lying open"
  :letter     | :closed | _                                    => "folded"
  _           | _       | _                                    => ""
}

pub table turning(thing: Thing, pose: Pose) -> Str {
  :photograph | :open   => "You stand the photograph up. Two children squint out at the room."
  :photograph | :closed => "You lay the photograph on its face."
  :ticket     | :open   => "You slide the halves of the ticket together until the tear hardly shows."
  :ticket     | :closed => "You draw the halves of the ticket an inch apart."
  :watch      | :open   => "You wind the watch. It thinks for a moment, and goes on."
  :watch      | :closed => "You ease out the crown of the watch, and it stops."
  :letter     | :open   => "You open the letter out and smooth the crease."
  :letter     | :closed => "You fold the letter along its crease."
  _           | _       => ""
}

pub table doing(chore: Chore) -> Str {
  :bed         => "You make the bed, lifting whatever is on it and setting it down just as it was."
  :towels      => "You change the towels. She folds the used ones, which nobody does."
  :cup         => "You wash the cup, and top up the tea bags."
  :wastebasket => "You empty the wastebasket of rubbish, and only of rubbish."
  :dusting     => "You dust around everything, and move nothing by so much as a hair."
}

fn with_pose(thing: Thing, state: State) -> Text {
  pose = pose_words(thing, state.pose, state.place)
  if pose == "" { thing.title } else { "{thing.title} ({pose})" }
}

fn contents(room: Room, place: Place) -> Text {
  things = room.things_at(place)
  if things.is_empty() { return "nothing" }
  listed(things.map(thing => with_pose(thing, room.state(thing))))
}

// As in ", with the letter". It's empty for a thing that's alone or out of sight.
pub fn company(room: Room, thing: Thing) -> Text {
  place = room.place(thing)
  others = room.things_at(place).filter(other => other != thing)
  if others.is_empty() or place.exposure != :in_view { "" } else { ", with {titles(others)}" }
}

pub fn whereabouts(room: Room, thing: Thing) -> Text {
  "{room.place(thing).phrase}{company(room, thing)}"
}

pub fn titles(things: [Thing]) -> Text { listed(things.map(thing => "{thing.title}")) }

// What's put away takes a closer look.
pub fn overview(room: Room, has_suitcase: Bool) -> Text {
  var lines = List<Text>()
  for place in Place.all {
    if place == :away or place == :suitcase and not has_suitcase { continue }
    is_concealed = place.exposure == :put_away and not room.things_at(place).is_empty()
    seen: Text = if is_concealed {
      "something you can't see from here"
    } else {
      contents(room, place)
    }

    lines.push("{capitalized(place.phrase)}: {seen}.")
  }

  lines.join("\n")
}

pub fn of_place(room: Room, place: Place) -> Text {
  paragraph([setting(place), "{capitalized(place.phrase)}: {contents(room, place)}."])
}

pub fn of_thing(room: Room, thing: Thing) -> Text {
  state = room.state(thing)
  if state.place == :away { fail Refusal.not_here }
  paragraph([
    appearance(thing, state.chapter),
    "{capitalized(with_pose(thing, state))} is {whereabouts(room, thing)}.",
  ])
}
