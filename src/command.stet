// Turns a typed line into a Command. The first word is the verb, the nouns are picked out of the
// rest in order, and most other words are ignored.
import ./morning { Chore }
import ./room { Place, Pose, Room, Thing }

pub type Destination = at(Place) | beside(Thing) | together_with(Thing) | where_it_is
pub type Turn = to(Pose) | over | as_it_is

pub type Command =
  | look_around
  | look_at(Thing)
  | look_in(Place)
  | read_note
  | arrange(Thing, Destination, Turn)
  | put_back(Thing)
  | undo
  | clean(Chore?)  // none does every chore
  | leave
  | help
  | quit

pub table Misunderstanding | message: Str {
  unknown_verb             | "You aren't sure how you'd do that. (Type help for the commands.)"
  which_thing              | "Which thing? (Type look to see what's here.)"
  where_to                 | "Where? Name a place, or another thing to set it beside."
  not_like_that            | "That isn't something you can do to it."
  one_at_a_time            | "One thing at a time."
  leave_or_quit            | "Type leave to end the morning, or quit to give up the game."
  undo_alone               | "Type undo by itself for your latest move, or put a thing back by name."
  hotel_property           | "That's the hotel's, and the same as in every other room. It would say nothing."
  words                    | "Staff don't address the guests. Whatever you have to say, the room must say it."
}

type Noun = thing(Thing) | place(Place) | note | fixture(Chore?)

table noun_for(word: Str) -> Noun? {
  "ticket" or "halves"                         => :thing(:ticket)
  "photograph" or "photo" or "picture" or "frame" => :thing(:photograph)
  "watch" or "wristwatch"                      => :thing(:watch)
  "letter"                                     => :thing(:letter)
  "key"                                        => :thing(:key)
  "toffee" or "sweet"                          => :thing(:toffee)
  "flower" or "pink" or "sprig"                => :thing(:flower)
  "shell" or "whelk"                           => :thing(:shell)
  "boat"                                       => :thing(:boat)
  "orange"                                     => :thing(:orange)
  "drawing" or "sketch"                        => :thing(:drawing)
  "pawn" or "chess"                            => :thing(:pawn)
  "telephone" or "phone" or "receiver"         => :place(:telephone)
  "pillow" or "bed" or "sheets"                => :place(:pillow)
  "desk" or "blotter"                          => :place(:desk)
  "windowsill" or "window" or "sill" or "island" => :place(:windowsill)
  "tray"                                       => :place(:tray)
  "drawer"                                     => :place(:drawer)
  "suitcase" or "case"                         => :place(:suitcase)
  "wastebasket" or "basket" or "bin" or "trash" => :place(:wastebasket)
  "apron" or "pocket"                          => :place(:apron)
  "note" or "envelope"                         => :note
  "towel" or "towels" or "bathroom"            => :fixture(:towels)
  "cup" or "cups" or "saucer"                  => :fixture(:cup)
  "chair" or "lamp" or "door" or "carpet" or "floor" => :fixture(none)
  "kettle" or "pen" or "trolley" or "curtains" => :fixture(none)
  else                                         => none
}

// The verbs that turn a thing. Each suits only its own.
table pose_for(verb: Str, thing: Thing) -> Pose? {
  "stand" or "prop" or "raise"       | :photograph => :open
  "lay" or "lower"                   | :photograph => :closed
  "join" or "mend" or "fit" or "fix" | :ticket     => :open
  "part" or "separate" or "split"    | :ticket     => :closed
  "wind" or "start"                  | :watch      => :open
  "stop"                             | :watch      => :closed
  "unfold" or "open"                 | :letter     => :open
  "fold" or "close"                  | :letter     => :closed
  _                                  | _           => none
}

type Sentence {
  verb: Text,
  words: List<Text>,
  nouns: List<Noun>,
  first_noun_at: Size,  // how many words come before the first noun, or 0 if there is none
  goal: Noun?,          // the last noun after the first that isn't ruled out
  companion: Thing?,    // the first such thing after "together"
  is_aimed: Bool,       // whether the first noun is sent somewhere, even to a place that's unknown
  lacks_subject: Bool,  // whether an "it" that stands for nothing comes before every noun
  is_ascii: Bool,
}

// Whether the nouns being read say where a thing isn't to go, as in "from beside the telephone" or
// "instead of the pillow". That lasts until a word after one of them introduces a goal, or until
// the line goes on from a source that the game doesn't know.
type RulingOut = no | before_source | before_noun | after_noun

const letters = ascii_set_where(c => c is 'a'..='z' | '0'..='9' | '?')

// What earlier lines have left for the next one to refer to.
pub type Parser {
  last_named: Thing? = none,     // what "it" stands for
  unfinished: Sentence? = none,  // the move that has just got "Where?"
}

pub fn Parser.new() -> Parser { Parser {} }

// Returns none for a line with no words, which leaves any question open.
pub fn Parser.parse(edit self, line: [u8], room: Room) -> Command? {
  var sentence = try read_sentence(line, @last_named)
  if @unfinished.take() is some(move) and sentence.as_answer() is some(goal) {
    sentence = move.with_goal(goal, answer: sentence)
  }

  if sentence.reversed_for(room) is some(reversed) { sentence = reversed }
  order = sentence.command() catch puzzle {
    @last_named = if puzzle == :which_thing { none } else { sentence.topic() }
    if puzzle == :where_to { @unfinished = sentence }
    fail puzzle
  }

  if sentence.changes_topic() { @last_named = sentence.topic() }
  order
}

// "Tidy up the rubbish" and "take a look at the rubbish" do, though they name nothing that's known.
fn Sentence.changes_topic(self) -> Bool {
  if not @nouns.is_empty() or @is_about_cleaning() { return true }
  @asks_for_look() and not @says("room") and @words.any(word => aims_move(word))
}

// It's none if the line was about something that isn't a Thing, so that "it" never reaches back
// past that.
fn Sentence.topic(self) -> Thing? {
  if @is_about_cleaning() and not @cleans_first_noun() { return none }
  if @nouns.first() is some(:thing(thing)) { thing } else { none }
}

// It doesn't in "clean up the crumbs round the photograph", or in "tidy up the rubbish and bin it".
fn Sentence.cleans_first_noun(self) -> Bool {
  is_in_later_clause = @words[..@first_noun_at].any(word => word is "and" | "then")
  not @starts_with_landmark() and not (is_in_later_clause and @words[@first_noun_at] == "it")
}

// The place or thing that the line names, if it says no more than that, as in "on the pillow".
fn Sentence.as_answer(self) -> Noun? {
  if not @is_ascii { return none }
  var name = @words[..]
  if name is ["next", "to", ..] { name = name[1..] }
  if aims_move(name[0]) or name[0] == "with" { name = name[1..] }
  if name is ["the", ..] { name = name[1..] }

  noun = try noun_for(try name.last())
  is_one_name = match name {
    [_] | ["tea", "tray"] | ["waste", "basket"] | ["paper", "boat"] | ["torn", "ticket"] => true
    ["my" | "your", _] => noun == :place(:apron)
    [first, _] => noun_for(first) == noun
    else => false
  }

  if is_one_name and noun.as_destination() is not none { noun } else { none }
}

// The sentence as it would have been with `goal` for its destination. As in a whole line, the thing
// that's being moved can't be its own.
fn Sentence.with_goal(self, goal: Noun, answer: Sentence) -> Sentence {
  nouns = @nouns.filter(noun => noun != @goal)
  if goal == nouns[0] {
    return Sentence { ..self, nouns, goal: none, is_aimed: true }
  }

  // "With" is what tells putting two things together from joining the ticket's halves.
  var whole = Sentence { ..self, nouns: nouns + [goal], goal, is_aimed: true }
  if goal is :thing(_) and answer.says("with") { whole.words.push("with") }
  whole
}

// Two things are put together where the second is. If only that one is out of view, this is the
// sentence with the two named the other way round.
fn Sentence.reversed_for(self, room: Room) -> Sentence? {
  (some(:thing(first)), some(second)) = (@nouns.first(), @partner()) else return none
  is_backwards = room.place(first).exposure == :in_view and room.place(second).is_out_of_view()
  if not is_backwards or not @request().arranges() { return none }

  (one, other) = (Noun.thing(first), Noun.thing(second))
  nouns = @nouns.map(noun => if noun == one { other } else if noun == other { one } else { noun })
  Sentence { ..self, nouns, goal: one, companion: first }
}

fn read_sentence(line: [u8], last_named: Thing?) -> Sentence? {
  cleaned = line.lower_ascii().map(byte => if letters.has(byte) { byte } else { ' ' })
  words: List<Text> = cleaned.words().map(word => word.utf8_lossy())
  verb = try words.first()

  var nouns = List<Noun>(), goal: Noun? = none, ruling_out = RulingOut.no
  var first_noun_at = 0, is_aimed = false, lacks_subject = false
  var companion: Thing? = none, is_past_together = false
  for at, word in words {
    ruling_out = ruling_out.after(words[..=at])
    if word == "together" { is_past_together = true }
    if not nouns.is_empty() and ruling_out != :before_source and aims_move(word) { is_aimed = true }

    named = if word == "it" { pronoun(words[..at], nouns, last_named) } else { noun_for(word) }
    if word == "it" and named is none and nouns.is_empty() { lacks_subject = true }
    noun = named else continue
    if nouns.is_empty() { first_noun_at = at }
    if nouns.last() != noun { nouns.push(noun) }  // "ticket halves" is one noun.
    if ruling_out != :no { ruling_out = :after_noun } else if noun != nouns[0] { goal = noun }
    if is_past_together and goal == noun and noun is :thing(thing) {
      companion = companion else thing
    }
  }

  Sentence {
    verb,
    words,
    nouns,
    first_noun_at,
    goal,
    companion,
    is_aimed,
    lacks_subject,
    is_ascii: line.is_ascii(),
  }
}

fn RulingOut.after(self, words_so_far: [Text]) -> RulingOut {
  match words_so_far {
    ["turn", .., "off"] => self
    [.., "from" | "off"] | [.., "out", "of"] => :before_source
    [.., "not"] | [.., "instead", "of"] => :before_noun
    [.., word] if self == :after_noun and introduces_goal(word) => :no
    _ if self == :before_source and goes_on_from_source(words_so_far) => :no
    else => self
  }
}

// It does in "move the key from the shelf to" and "hide the key from her in", but not in "take the
// boat from next to" or "take the orange from the bowl on".
fn goes_on_from_source(words_so_far: [Text]) -> Bool {
  [verb, .., previous, word] = words_so_far else return false
  if not aims_move(word) or previous == "from" or introduces_goal(previous) { return false }
  if word is "to" | "onto" | "into" { return previous is not "next" | "close" }
  verb is "hide" | "throw" | "discard" | "pack" and previous is not "right" | "just" | "close"
}

// These send a thing somewhere, even if the game doesn't know the place: "hide the key in the
// sofa".
fn aims_move(word: Str) -> Bool {
  word is "on" | "onto" | "in" | "into" | "to" | "at" | "by" | "beside" | "near" | "under"
    | "behind" | "against"
}

// These can come just before where a thing is to go, as in "with the key" or "on top of it". "With"
// and "of" don't aim a move, since "hide the key with care" names no place.
fn introduces_goal(word: Str) -> Bool { aims_move(word) or word is "with" | "of" }

// These can say where something already lies, as in "the crumbs round the photograph". README.md
// lists them as the words of place.
fn introduces_landmark(word: Str) -> Bool {
  aims_move(word) or word is "with" | "from" | "off" | "over" | "round" | "around"
}

// Once a line has named its own thing, "it" is that one again, as in "put the key back where it
// was", unless it's where the thing is to go, as in "put the key beside it".
fn pronoun(words_before: [Text], nouns_before: [Noun], last_named: Thing?) -> Noun? {
  previous = words_before.last() else ""
  is_destination = nouns_before.size == 1 and (introduces_goal(previous) or previous == "and")
  if nouns_before.first() is some(:thing(_)) and not is_destination { return none }
  :thing(try last_named)
}

fn Sentence.says(self, word: Str) -> Bool { @words.any(said => said == word) }

// What kind of thing a line asks for, before any question of which thing, or where.
type Request =
  | look
  | clean
  | move
  | stow(usual: Place)  // a move whose verb has a place of its own, as "hide" has the drawer
  | flip                // a turn to whichever pose the thing doesn't have
  | pose                // a turn whose verb gives the pose, as "wind" does
  | complete(Command)   // with nothing more to work out
  | misunderstood(Misunderstanding)

fn Request.arranges(self) -> Bool { self is :move | :stow(_) | :flip | :pose }

fn Sentence.request(self) -> Request {
  is_pairing = @says("together") and @nouns.size <= 2
  if (@says("and") or @says("then")) and not is_pairing { return :misunderstood(:one_at_a_time) }
  if @asks_for_look() {
    return if @nouns.is_empty() { :complete(:look_around) } else { :look }
  }

  match @verb {
    "look" | "l" | "examine" | "x" | "inspect" | "read" | "search" | "check" => :look
    "open" if not @nouns.has(:thing(:letter)) => :look
    "inventory" | "i" => :complete(:look_in(:apron))
    "leave" | "done" | "go" | "next" | "finish" if @is_about_going() => :complete(:leave)
    "exit" if @says("room") and @is_about_going() => :complete(:leave)
    "put" | "move" | "set" | "place" | "leave" | "give" | "drop" | "return" | "replace" => :move
    "take" | "get" | "keep" | "pick" => if @is_about_note() {
      :complete(:read_note)
    } else {
      :stow(usual: :apron)
    }
    "pack" => :stow(usual: :suitcase)
    "hide" => :stow(usual: :drawer)
    "throw" | "discard" => :stow(usual: :wastebasket)
    "turn" | "flip" => :flip
    "undo" | "u" if @adds_only("that it the my last latest move") => :complete(:undo)
    "undo" | "u" => :misunderstood(:undo_alone)
    _ if @is_about_cleaning() => :clean
    "write" | "say" | "talk" | "ask" | "call" | "ring" | "dial" => :misunderstood(:words)
    "help" | "h" | "?" => :complete(:help)
    "quit" | "exit" if @adds_only("the game now") => :complete(:quit)
    "quit" | "exit" => :misunderstood(:leave_or_quit)
    _ if @is_bare_noun() => :look
    _ if Thing.all.any(thing => pose_for(@verb, thing) is not none) => :pose
    else => :misunderstood(:unknown_verb)
  }
}

fn Sentence.command(self) -> Command {
  // Whatever else it says, a line that asks for a look can do nothing but look.
  claim if succeeds and @verb is "take" | "get" | "have" | "pick" {
    if @says("look") or @says("peek") or @says("glance") {
      result is :look_around | :look_at(_) | :look_in(_) | :read_note
    }
  }

  match @request() {
    :look => @looking()
    :clean => @cleaning()
    :move => @moving()
    :stow(usual) => @stowing(usual)
    :flip => :arrange(@subject(), @destination() else :where_it_is, @stated_turn() else :over)
    :pose => @posing()
    :complete(order) => order
    :misunderstood(puzzle) => fail puzzle
  }
}

// Leaving, quitting and undoing can't be taken back, so "leave the biscuit" or "exit the bathroom"
// mustn't do them. What isn't ASCII never gets into `words`, and may name anything.
fn Sentence.adds_only(self, fillers: Str) -> Bool {
  @is_ascii and @words[1..].all(word => fillers.words().has(word))
}

fn Sentence.is_about_going(self) -> Bool { @adds_only("the room now out for day today") }

fn Sentence.is_about_cleaning(self) -> Bool {
  @verb is "clean" | "tidy" | "make" | "change" | "wash" | "empty" | "dust" | "vacuum"
}

fn Sentence.asks_for_look(self) -> Bool {
  @verb is "take" | "get" | "have" | "pick"
    and @words.any(word => word is "look" | "peek" | "glance")
}

fn Sentence.is_about_note(self) -> Bool { @nouns.first() is some(:note) and not @lacks_subject }

fn Sentence.is_bare_noun(self) -> Bool { noun_for(@verb) is not none and @nouns.size == 1 }

fn Sentence.looking(self) -> Command {
  claim if succeeds {
    result is :look_around | :look_at(_) | :look_in(_) | :read_note
  }

  match @nouns.first() {
    some(:thing(thing)) => :look_at(thing)
    some(:place(place)) => :look_in(place)
    some(:note) => :read_note
    some(:fixture(some(:cup))) => :look_in(:tray)
    some(:fixture(none)) => :look_around  // She leaves traces on these, and this says where.
    some(:fixture(_)) => fail Misunderstanding.hotel_property
    none if @words.size == 1 or @says("around") or @says("room") => :look_around
    none => fail Misunderstanding.which_thing
  }
}

// Whether the first noun only says where something unknown is, as in "hide the biscuit behind the
// photograph", but not in "turn over the photograph".
fn Sentence.starts_with_landmark(self) -> Bool {
  for at in 1..@first_noun_at {
    if introduces_landmark(@words[at]) and @words[at - 1] is not "turn" | "flip" { return true }
  }

  false
}

fn Sentence.subject(self) -> Thing {
  if @lacks_subject { fail Misunderstanding.which_thing }
  if @starts_with_landmark() and @nouns.any(noun => noun is :thing(_)) {
    fail Misunderstanding.which_thing
  }

  match @nouns.first() {
    some(:thing(thing)) => thing
    some(:place(_) | :fixture(_)) => fail Misunderstanding.hotel_property
    some(:note) => fail Misunderstanding.words
    none => fail Misunderstanding.which_thing
  }
}

fn Sentence.destination(self) -> Destination? {
  if @partner() is some(other) { return :together_with(other) }
  goal = try @goal
  goal.as_destination() else fail Misunderstanding.where_to
}

// The second of two things to be put together. The key is only a place for them in "put the halves
// together beside the key", and in "put the flower together with the shell beside the key".
fn Sentence.partner(self) -> Thing? {
  some(:thing(other)) = @goal else return none
  is_only_place = @is_aimed and @joins_halves() or (@companion else other) != other
  if @says("together") and not is_only_place { other } else { none }
}

fn Sentence.joins_halves(self) -> Bool {
  has_partner = @nouns.size > 1 and (@says("and") or @says("with"))
  @nouns.first() == :thing(:ticket) and @says("together") and not has_partner
}

fn Noun.as_destination(self) -> Destination? {
  match self {
    :thing(other) => :beside(other)
    :place(place) => :at(place)
    :fixture(some(:cup)) => :at(:tray)
    :note | :fixture(_) => none
  }
}

// A turn that's given by words other than the verb, as in "put the photograph face down".
fn Sentence.stated_turn(self) -> Turn? {
  is_about_facing = @says("face") or @nouns.size == 1
  match @subject() {
    :photograph if @says_after_noun("upright") or @says_after_noun("standing") => :to(:open)
    :photograph if is_about_facing and @says("down") => :to(:closed)
    :photograph if is_about_facing and (@says("up") or @says("upright")) => :to(:open)
    :ticket if @joins_halves() => :to(:open)
    :ticket if @says("apart") => :to(:closed)
    :watch if @verb == "turn" and @says("off") or @says_after_noun("stopped") => :to(:closed)
    :watch if @verb == "turn" and @says("on") or @says_after_noun("ticking") => :to(:open)
    :letter if @says_after_noun("open") or @says_after_noun("unfolded") => :to(:open)
    :letter if @says_after_noun("folded") => :to(:closed)
    else => none
  }
}

// Tells "leave the watch stopped" from "wind the stopped watch".
fn Sentence.says_after_noun(self, word: Str) -> Bool {
  for at, said in @words[1..] {
    if said == word and (@words[at] == "it" or noun_for(@words[at]) is not none) { return true }
  }

  false
}

fn Sentence.moving(self) -> Command {
  thing = @subject()
  turn = @stated_turn()
  if @destination() is some(destination) {
    return :arrange(thing, destination, turn else :as_it_is)
  }

  if @says("away") and @is_aimed { fail Misunderstanding.where_to }
  if turn is some(stated) { return :arrange(thing, :where_it_is, stated) }
  if @says("back") or @verb is "return" | "replace" { return :put_back(thing) }
  if @says("away") and not @says("from") { return :arrange(thing, :at(:drawer), :as_it_is) }
  fail Misunderstanding.where_to
}

fn Sentence.stowing(self, usual: Place) -> Command {
  thing = @subject()
  destination = @destination()
  if destination is none and @is_aimed { fail Misunderstanding.where_to }
  :arrange(thing, destination else :at(usual), :as_it_is)
}

fn Sentence.posing(self) -> Command {
  thing = @subject()
  destination = @destination()
  if pose_for(@verb, thing) is some(pose) {
    return :arrange(thing, destination else :where_it_is, @stated_turn() else :to(pose))
  }

  // Anything can be stood or laid somewhere.
  if @verb is "stand" | "prop" | "lay" { return @moving() }
  fail Misunderstanding.not_like_that
}

fn Sentence.cleaning(self) -> Command {
  claim if succeeds { result is :clean(_) }

  match @nouns.first() {
    some(:place(:pillow)) => :clean(:bed)
    some(:place(:tray)) => :clean(:cup)
    some(:place(:wastebasket)) => :clean(:wastebasket)
    some(:fixture(some(chore))) => :clean(chore)
    some(_) if @verb is "make" | "change" | "empty" => fail Misunderstanding.not_like_that
    some(_) => :clean(:dusting)
    none => :clean(if @verb is "dust" | "vacuum" { :dusting } else { none })
  }
}
