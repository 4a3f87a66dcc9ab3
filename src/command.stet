// Turns a typed line into a Command. The first word is the verb, the nouns are picked out of the
// rest in order, and most other words are ignored.
part command/parser, command/sentence, command/together, command/vocabulary

import ./morning { Chore }
import ./room { Place, Pose, Room, Thing }

pub type Destination = at(Place) | beside(Thing) | together_with(Thing) | where_it_is
pub type Turn = to(Pose) | over | as_it_is

pub type Command =
  | look_around
  | look_at(Thing)
  | look_in(Place)
  | read_note
  | arrange(Thing, Destination, Turn)
  | put_back(Thing)
  | undo
  | clean(Chore?)  // none does every chore
  | leave
  | help
  | quit

pub table Misunderstanding | message: Str {
  unknown_verb             | "You aren't sure how you'd do that. (Type help for the commands.)"
  which_thing              | "Which thing? (Type look to see what's here.)"
  where_to                 | "Where? Name a place, or another thing to set it beside."
  not_like_that            | "That isn't something you can do to it."
  one_at_a_time            | "One thing at a time."
  leave_or_quit            | "Type leave to end the morning, or quit to give up the game."
  undo_alone               | "Type undo by itself for your latest move, or put a thing back by name."
  hotel_property           | "That's the hotel's, and the same as in every other room. It would say nothing."
  words                    | "Staff don't address the guests. Whatever you have to say, the room must say it."
}

// What kind of thing a line asks for, before any question of which thing, or where.
type Request =
  | look
  | clean
  | move
  | stow(usual: Place)  // a move whose verb has a place of its own, as "hide" has the drawer
  | flip                // a turn to whichever pose the thing doesn't have
  | pose                // a turn whose verb gives the pose, as "wind" does
  | complete(Command)   // with nothing more to work out
  | misunderstood(Misunderstanding)

fn Request.arranges(self) -> Bool { self is :move | :stow(_) | :flip | :pose }

fn Sentence.request(self) -> Request {
  says_and = @words.any(word => word is "and" | "then")
  if says_and and not @together().allows_and { return :misunderstood(:one_at_a_time) }
  if @asks_for_look() {
    return if @nouns.is_empty() { :complete(:look_around) } else { :look }
  }

  match @verb() {
    "look" | "l" | "examine" | "x" | "inspect" | "read" | "search" | "check" => :look
    "open" if not @nouns.has(:thing(:letter)) => :look
    "inventory" | "i" => :complete(:look_in(:apron))
    "leave" | "done" | "go" | "next" | "finish" if @is_about_going() => :complete(:leave)
    "exit" if @says("room") and @is_about_going() => :complete(:leave)
    "put" | "move" | "set" | "place" | "leave" | "give" | "drop" | "return" | "replace" => :move
    "take" | "get" | "keep" | "pick" if @is_about_note() => :complete(:read_note)
    "take" | "get" | "keep" | "pick" => :stow(usual: :apron)
    "pack" => :stow(usual: :suitcase)
    "hide" => :stow(usual: :drawer)
    "throw" | "discard" => :stow(usual: :wastebasket)
    "turn" | "flip" => :flip
    "undo" | "u" if @adds_only("that it the my last latest move") => :complete(:undo)
    "undo" | "u" => :misunderstood(:undo_alone)
    _ if @is_about_cleaning() => :clean
    "write" | "say" | "talk" | "ask" | "call" | "ring" | "dial" => :misunderstood(:words)
    "help" | "h" | "?" => :complete(:help)
    "quit" | "exit" if @adds_only("the game now") => :complete(:quit)
    "quit" | "exit" => :misunderstood(:leave_or_quit)
    _ if @is_bare_noun() => :look
    _ if Thing.all.any(thing => pose_for(@verb(), thing) is not none) => :pose
    else => :misunderstood(:unknown_verb)
  }
}

fn Sentence.command(self) -> Command {
  // Whatever else it says, a line that asks for a look can do nothing but look.
  claim if succeeds and @verb() is "take" | "get" | "have" | "pick" {
    if @says("look") or @says("peek") or @says("glance") {
      result is :look_around | :look_at(_) | :look_in(_) | :read_note
    }
  }

  match @request() {
    :look => @looking()
    :clean => @cleaning()
    :move => @moving()
    :stow(usual) => @stowing(usual)
    :flip => :arrange(@subject(), @destination() else :where_it_is, @stated_turn() else :over)
    :pose => @posing()
    :complete(order) => order
    :misunderstood(puzzle) => fail puzzle
  }
}

// Leaving, quitting and undoing can't be taken back, so "leave the biscuit" or "exit the bathroom"
// mustn't do them. What isn't ASCII never gets into `words`, and may name anything.
fn Sentence.adds_only(self, fillers: Str) -> Bool {
  @is_ascii and @words[1..].all(word => fillers.words().has(word))
}

fn Sentence.is_about_going(self) -> Bool { @adds_only("the room now out for day today") }

fn Sentence.is_about_cleaning(self) -> Bool {
  @verb() is "clean" | "tidy" | "make" | "change" | "wash" | "empty" | "dust" | "vacuum"
}

fn Sentence.asks_for_look(self) -> Bool {
  @verb() is "take" | "get" | "have" | "pick"
    and @words.any(word => word is "look" | "peek" | "glance")
}

fn Sentence.is_about_note(self) -> Bool { @nouns.first() is some(:note) and not @lacks_subject }

fn Sentence.is_bare_noun(self) -> Bool { noun_for(@verb()) is not none and @nouns.size == 1 }

fn Sentence.looking(self) -> Command {
  claim if succeeds {
    result is :look_around | :look_at(_) | :look_in(_) | :read_note
  }

  match @nouns.first() {
    some(:thing(thing)) => :look_at(thing)
    some(:place(place)) => :look_in(place)
    some(:note) => :read_note
    some(:fixture(some(:cup))) => :look_in(:tray)
    some(:fixture(none)) => :look_around  // She leaves traces on these, and this says where.
    some(:fixture(_)) => fail Misunderstanding.hotel_property
    none if @words.size == 1 or @says("around") or @says("room") => :look_around
    none => fail Misunderstanding.which_thing
  }
}

fn Sentence.subject(self) -> Thing {
  if @lacks_subject { fail Misunderstanding.which_thing }
  if @starts_with_landmark() and @nouns.any(noun => noun is :thing(_)) {
    fail Misunderstanding.which_thing
  }

  match @nouns.first() {
    some(:thing(thing)) => thing
    some(:place(_) | :fixture(_)) => fail Misunderstanding.hotel_property
    some(:note) => fail Misunderstanding.words
    none => fail Misunderstanding.which_thing
  }
}

fn Sentence.destination(self) -> Destination? {
  if @together().partner is some(other) { return :together_with(other) }
  goal = try @aim.goal
  goal.as_destination() else fail Misunderstanding.where_to
}

fn Noun.as_destination(self) -> Destination? {
  match self {
    :thing(other) => :beside(other)
    :place(place) => :at(place)
    :fixture(some(:cup)) => :at(:tray)
    :note | :fixture(_) => none
  }
}

// A turn that's given by words other than the verb, as in "put the photograph face down".
fn Sentence.stated_turn(self) -> Turn? {
  is_about_facing = @says("face") or @nouns.size == 1
  match @subject() {
    :photograph if @says_after_noun("upright") or @says_after_noun("standing") => :to(:open)
    :photograph if is_about_facing and @says("down") => :to(:closed)
    :photograph if is_about_facing and (@says("up") or @says("upright")) => :to(:open)
    :ticket if @together().joins_halves => :to(:open)
    :ticket if @says("apart") => :to(:closed)
    :watch if @verb() == "turn" and @says("off") or @says_after_noun("stopped") => :to(:closed)
    :watch if @verb() == "turn" and @says("on") or @says_after_noun("ticking") => :to(:open)
    :letter if @says_after_noun("open") or @says_after_noun("unfolded") => :to(:open)
    :letter if @says_after_noun("folded") => :to(:closed)
    else => none
  }
}

fn Sentence.moving(self) -> Command {
  thing = @subject()
  turn = @stated_turn()
  if @destination() is some(destination) {
    return :arrange(thing, destination, turn else :as_it_is)
  }

  if @says("away") and @aim.is_given { fail Misunderstanding.where_to }
  if turn is some(stated) { return :arrange(thing, :where_it_is, stated) }
  if @says("back") or @verb() is "return" | "replace" { return :put_back(thing) }
  if @says("away") and not @says("from") { return :arrange(thing, :at(:drawer), :as_it_is) }
  fail Misunderstanding.where_to
}

fn Sentence.stowing(self, usual: Place) -> Command {
  thing = @subject()
  destination = @destination()
  if destination is none and @aim.is_given { fail Misunderstanding.where_to }
  :arrange(thing, destination else :at(usual), :as_it_is)
}

fn Sentence.posing(self) -> Command {
  thing = @subject()
  destination = @destination()
  if pose_for(@verb(), thing) is some(pose) {
    return :arrange(thing, destination else :where_it_is, @stated_turn() else :to(pose))
  }

  // Anything can be stood or laid somewhere.
  if @verb() is "stand" | "prop" | "lay" { return @moving() }
  fail Misunderstanding.not_like_that
}

fn Sentence.cleaning(self) -> Command {
  claim if succeeds { result is :clean(_) }

  match @nouns.first() {
    some(:place(:pillow)) => :clean(:bed)
    some(:place(:tray)) => :clean(:cup)
    some(:place(:wastebasket)) => :clean(:wastebasket)
    some(:fixture(some(chore))) => :clean(chore)
    some(_) if @verb() is "make" | "change" | "empty" => fail Misunderstanding.not_like_that
    some(_) => :clean(:dusting)
    none => :clean(if @verb() is "dust" | "vacuum" { :dusting } else { none })
  }
}
