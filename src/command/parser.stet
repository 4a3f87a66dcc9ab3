// What carries over from one line to the next: what "it" stands for, and an open "Where?".
part of command

// What earlier lines have left for the next one to refer to.
pub type Parser {
  last_named: Thing? = none,     // what "it" stands for
  unfinished: Sentence? = none,  // the move that has just got "Where?"
}

pub fn Parser.new() -> Parser { Parser {} }

// Returns none for a line with no words, which leaves any question open.
pub fn Parser.parse(edit self, line: [u8], room: Room) -> Command? {
  var sentence = try read_sentence(line, @last_named)
  if @unfinished.take() is some(move) and sentence.as_goal() is some(goal) {
    sentence = move.with_goal(goal, follow_up: sentence.words)
  }

  sentence.keep_pair_in_view(room)
  order = sentence.command() catch puzzle {
    @last_named = sentence.next_it(@last_named, puzzle)
    if puzzle == :where_to { @unfinished = sentence }
    fail puzzle
  }

  @last_named = sentence.next_it(@last_named, puzzle: none)
  order
}

// What "it" stands for after this line, if it stood for `earlier` before. It's none once a line is
// about something that isn't a Thing, so that "it" never reaches back past that.
fn Sentence.next_it(self, earlier: Thing?, puzzle: Misunderstanding?) -> Thing? {
  match @nouns.first() {
    _ if puzzle == :which_thing => none
    some(:thing(_)) if @is_about_cleaning() and @cleans_something_else() => none
    some(:thing(thing)) => thing
    some(:place(_) | :note | :fixture(_)) => none

    // These are about something unknown: "juggle the soap", "tidy up the rubbish" and "take a look
    // at the rubbish".
    none if puzzle is not none or @is_about_cleaning() => none
    none if @asks_for_look() and not @says("room") and @words.any(word => aims_move(word)) => none
    none => earlier
  }
}

// What's cleaned isn't the first noun in "clean up the crumbs round the photograph", or in "tidy up
// the rubbish and bin it".
fn Sentence.cleans_something_else(self) -> Bool {
  is_in_later_clause = @words[..@first_noun_at].any(word => word is "and" | "then")
  @starts_with_landmark() or is_in_later_clause and @words[@first_noun_at] == "it"
}

// The place or thing that the line names, if it says no more than that, as in "on the pillow".
fn Sentence.as_goal(self) -> Noun? {
  if not @is_ascii { return none }
  var name = @words[..]
  if name is ["next", "to", ..] { name = name[1..] }
  if aims_move(name[0]) or name[0] == "with" { name = name[1..] }
  if name is ["the", ..] { name = name[1..] }

  noun = try noun_for(try name.last())
  is_one_name = match name {
    [_] | ["tea", "tray"] | ["waste", "basket"] | ["paper", "boat"] | ["torn", "ticket"] => true
    ["my" | "your", _] => noun == :place(:apron)
    [first, _] => noun_for(first) == noun
    else => false
  }

  if is_one_name and noun.as_destination() is not none { noun } else { none }
}

// The sentence as it would have been with `goal` for its destination. As in a whole line, the thing
// that's being moved can't be its own.
fn Sentence.with_goal(self, goal: Noun, follow_up: [Text]) -> Sentence {
  nouns = @nouns.filter(noun => noun != @aim.goal)
  if goal == nouns[0] {
    return Sentence { ..self, nouns, aim: Aim { ..@aim, is_given: true, goal: none } }
  }

  Sentence { ..self, nouns: nouns + [goal], aim: Aim { ..@aim, is_given: true, goal }, follow_up }
}
