// What single words mean. The rest of the verbs are in `Sentence.request`.
part of command

type Noun = thing(Thing) | place(Place) | note | fixture(Chore?)

table noun_for(word: Str) -> Noun? {
  "ticket" or "halves"                         => :thing(:ticket)
  "photograph" or "photo" or "picture" or "frame" => :thing(:photograph)
  "watch" or "wristwatch"                      => :thing(:watch)
  "letter"                                     => :thing(:letter)
  "key"                                        => :thing(:key)
  "toffee" or "sweet"                          => :thing(:toffee)
  "flower" or "pink" or "sprig"                => :thing(:flower)
  "shell" or "whelk"                           => :thing(:shell)
  "boat"                                       => :thing(:boat)
  "orange"                                     => :thing(:orange)
  "drawing" or "sketch"                        => :thing(:drawing)
  "pawn" or "chess"                            => :thing(:pawn)
  "telephone" or "phone" or "receiver"         => :place(:telephone)
  "pillow" or "bed" or "sheets"                => :place(:pillow)
  "desk" or "blotter"                          => :place(:desk)
  "windowsill" or "window" or "sill" or "island" => :place(:windowsill)
  "tray"                                       => :place(:tray)
  "drawer"                                     => :place(:drawer)
  "suitcase" or "case"                         => :place(:suitcase)
  "wastebasket" or "basket" or "bin" or "trash" => :place(:wastebasket)
  "apron" or "pocket"                          => :place(:apron)
  "note" or "envelope"                         => :note
  "towel" or "towels" or "bathroom"            => :fixture(:towels)
  "cup" or "cups" or "saucer"                  => :fixture(:cup)
  "chair" or "lamp" or "door" or "carpet" or "floor" => :fixture(none)
  "kettle" or "pen" or "trolley" or "curtains" => :fixture(none)
  else                                         => none
}

// The verbs that turn a thing. Each suits only its own.
table pose_for(verb: Str, thing: Thing) -> Pose? {
  "stand" or "prop" or "raise"       | :photograph => :open
  "lay" or "lower"                   | :photograph => :closed
  "join" or "mend" or "fit" or "fix" | :ticket     => :open
  "part" or "separate" or "split"    | :ticket     => :closed
  "wind" or "start"                  | :watch      => :open
  "stop"                             | :watch      => :closed
  "unfold" or "open"                 | :letter     => :open
  "fold" or "close"                  | :letter     => :closed
  _                                  | _           => none
}

// These send a thing somewhere, even if the game doesn't know the place: "hide the key in the
// sofa".
fn aims_move(word: Str) -> Bool {
  word is "on" | "onto" | "in" | "into" | "to" | "at" | "by" | "beside" | "near" | "under"
    | "behind" | "against"
}

// These can come just before where a thing is to go, as in "with the key" or "on top of it". "With"
// and "of" don't aim a move, since "hide the key with care" names no place.
fn introduces_goal(word: Str) -> Bool { aims_move(word) or word is "with" | "of" }

// These can say where something already lies, as in "the crumbs round the photograph". README.md
// lists them as the words of place.
fn introduces_landmark(word: Str) -> Bool {
  aims_move(word) or word is "with" | "from" | "off" | "over" | "round" | "around"
}
