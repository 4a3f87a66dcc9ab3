// The things in Room Twenty, and how they lie. A Room has no history: it's all that passes between
// the housekeeper and the guest.

pub type Kind =
  | belonging  // the guest's own
  | gift       // the housekeeper's, to leave if she likes
  | present    // what the guest leaves for the housekeeper

pub table Thing | kind: Kind | title: Str {
  ticket        | :belonging | "the ticket"
  photograph    | :belonging | "the photograph"
  watch         | :belonging | "the watch"
  letter        | :belonging | "the letter"
  key           | :belonging | "the key"
  toffee        | :gift      | "the toffee"
  flower        | :gift      | "the flower"
  shell         | :gift      | "the shell"
  boat          | :present   | "the paper boat"
  orange        | :present   | "the orange"
  drawing       | :present   | "the drawing"
  pawn          | :belonging | "the pawn"
}

pub type Exposure = in_view | put_away | outside

pub table Place | exposure: Exposure | title: Str        | phrase: Str {
  telephone     | :in_view           | "the telephone"   | "beside the telephone"
  pillow        | :in_view           | "the pillow"      | "on the pillow"
  desk          | :in_view           | "the desk"        | "on the desk"
  windowsill    | :in_view           | "the windowsill"  | "on the windowsill"
  tray          | :in_view           | "the tea tray"    | "on the tea tray"
  drawer        | :put_away          | "the drawer"      | "in the drawer"
  suitcase      | :put_away          | "the suitcase"    | "in the suitcase"
  wastebasket   | :put_away          | "the wastebasket" | "in the wastebasket"
  apron         | :outside           | "your apron"      | "in your apron"
  away          | :outside           | "elsewhere"       | "nowhere in the room"
}

pub fn Place.is_in_room(self) -> Bool { @exposure != :outside }

// A thing that's away isn't merely out of view.
pub fn Place.is_out_of_view(self) -> Bool { @exposure == :put_away or self == :apron }

// Open means that the photograph stands, the watch runs, the letter is unfolded or the ticket's
// halves are together. Other things stay closed.
pub type Pose = closed | open

pub const last_chapter = 3

// Which of its looks a thing has. Only the guest can change it. For the pawn, it's the number of
// the question that it asks, or 0 if it asks none. For her other belongings, it's how far she has
// got with them. Gifts and presents stay at 0.
pub type Chapter = Int where 0 <= it <= last_chapter
pub const ticket_mended = 2

pub data State { place: Place, pose: Pose = :closed, chapter: Chapter = 0 }

pub data Room { states: [State; 12] }

table starting_place(thing: Thing) -> Place {
  :ticket                      => :tray
  :photograph                  => :windowsill
  :letter                      => :desk
  :watch                       => :drawer
  :key                         => :suitcase
  :toffee or :flower or :shell => :apron
  :boat or :orange or :drawing => :away
  :pawn                        => :away
}

pub fn Room.at_check_in() -> Room {
  claim result.has_nothing_stolen()

  var room = Room { states: [State { place: :away }; 12] }
  for thing in Thing.all { room.set(thing, State { place: starting_place(thing) }) }
  room
}

pub fn Room.state(self, thing: Thing) -> State { @states[Int(thing)] }
pub fn Room.place(self, thing: Thing) -> Place { @state(thing).place }
pub fn Room.pose(self, thing: Thing) -> Pose { @state(thing).pose }
pub fn Room.chapter(self, thing: Thing) -> Chapter { @state(thing).chapter }

pub fn Room.set(edit self, thing: Thing, state: State) { @states[Int(thing)] = state }

pub fn Room.things_at(self, place: Place) -> List<Thing> {
  Thing.all.filter(thing => @place(thing) == place)
}

pub fn Room.things_changed_since(self, earlier: Room) -> List<Thing> {
  Thing.all.filter(thing => @state(thing) != earlier.state(thing))
}

pub spec fn Room.differs_only_in(self, thing: Thing, earlier: Room) -> Bool {
  every other: Thing { other == thing or @state(other) == earlier.state(other) }
}

pub spec fn Room.has_nothing_stolen(self) -> Bool {
  every thing: Thing { thing.kind != :belonging or @place(thing) != :apron }
}

pub spec fn Room.has_same_apron(self, earlier: Room) -> Bool {
  every thing: Thing {
    (@place(thing) == :apron) == (earlier.place(thing) == :apron)
  }
}

pub fn Room.can_turn(self, thing: Thing) -> Bool {
  match thing {
    :ticket => @chapter(:ticket) < ticket_mended
    :photograph | :watch | :letter => true
    :key | :toffee | :flower | :shell | :boat | :orange | :drawing | :pawn => false
  }
}
