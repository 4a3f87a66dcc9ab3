// Splits a line into words, and finds what it names and where it sends that.
part of command

type Sentence {
  words: List<Text>,  // at least one
  nouns: List<Noun>,
  first_noun_at: Size,  // how many words come before the first noun, or 0 if there is none
  lacks_subject: Bool,  // whether an "it" that stands for nothing comes before every noun
  aim: Aim,
  is_ascii: Bool,
  follow_up: List<Text> = [],  // the words that gave the goal later, after "Where?"
}

// Where a line sends its first noun.
type Aim {
  is_given: Bool = false,  // whether it says to send it somewhere, even to a place that's unknown
  goal: Noun? = none,  // the last noun after the first that isn't ruled out
  history: List<(Size, Noun)> = [],  // each word that named the goal so far, by its position
}

fn read_sentence(line: [u8], last_named: Thing?) -> Sentence? {
  words = words_of(line)
  if words.is_empty() { return none }

  (nouns, noun_at) = find_nouns(words, last_named)
  first_noun_at = noun_at.find_where(noun => noun is not none)
  lacks_subject = words[..(first_noun_at else words.size)].any(word => word == "it")
  aim = if first_noun_at is some(at) { find_aim(words, noun_at, at) } else { Aim {} }
  Sentence {
    words,
    nouns,
    first_noun_at: first_noun_at else 0,
    lacks_subject,
    aim,
    is_ascii: line.is_ascii(),
  }
}

const letters = ascii_set_where(c => c is 'a'..='z' | '0'..='9' | '?')

fn words_of(line: [u8]) -> List<Text> {
  var cleaned = line.lower_ascii()
  for edit byte in cleaned {
    if not letters.has(byte) { byte = ' ' }
  }

  text = cleaned.into_text() else panic("only ASCII is left")
  text.words().map(word => copy word)
}

// Returns the nouns in order, with "ticket halves" as one, and what each of the words names.
fn find_nouns(words: [Text], last_named: Thing?) -> (List<Noun>, List<Noun?>) {
  var nouns = List<Noun>(), noun_at = List<Noun?>()
  noun_at.grow_to(words.size, none)
  for at, word in words {
    named = if word == "it" { pronoun(words[..at], nouns, last_named) } else { noun_for(word) }
    noun = named else continue
    noun_at[at] = noun
    if nouns.last() != noun { nouns.push(noun) }
  }

  (nouns, noun_at)
}

// Once a line has named its own thing, "it" is that one again, as in "put the key back where it
// was", unless it's where the thing is to go, as in "put the key beside it".
fn pronoun(words_before: [Text], nouns_before: [Noun], last_named: Thing?) -> Noun? {
  previous = words_before.last() else ""
  is_destination = nouns_before.size == 1 and (introduces_goal(previous) or previous == "and")
  if nouns_before.first() is some(:thing(_)) and not is_destination { return none }
  :thing(try last_named)
}

fn find_aim(words: [Text], noun_at: [Noun?], first_noun_at: Size) -> Aim {
  var aim = Aim {}, ruling_out = RulingOut.no
  for at, word in words {
    ruling_out = ruling_out.after(words[..=at])
    if at > first_noun_at and ruling_out != :before_source and aims_move(word) {
      aim.is_given = true
    }

    noun = noun_at[at] else continue
    if ruling_out != :no {
      ruling_out = :after_noun
    } else if noun != noun_at[first_noun_at] {
      aim.goal = noun
    }

    if aim.goal == noun { aim.history.push((at, noun)) }
  }

  aim
}

// Whether the nouns being read say where a thing isn't to go, as in "from beside the telephone" or
// "instead of the pillow". That lasts until a word after one of them introduces a goal, or until
// the line goes on from a source that the game doesn't know.
type RulingOut = no | before_source | before_noun | after_noun

fn RulingOut.after(self, words_so_far: [Text]) -> RulingOut {
  match words_so_far {
    ["turn", .., "off"] => self
    [.., "from" | "off"] | [.., "out", "of"] => :before_source
    [.., "not"] | [.., "instead", "of"] => :before_noun
    [.., word] if self == :after_noun and introduces_goal(word) => :no
    _ if self == :before_source and goes_on_from_source(words_so_far) => :no
    else => self
  }
}

// It does in "move the key from the shelf to" and "hide the key from her in", but not in "take the
// boat from next to" or "take the orange from the bowl on".
fn goes_on_from_source(words_so_far: [Text]) -> Bool {
  [verb, .., previous, word] = words_so_far else return false
  if not aims_move(word) or previous == "from" or introduces_goal(previous) { return false }
  if word is "to" | "onto" | "into" { return previous is not "next" | "close" }
  verb is "hide" | "throw" | "discard" | "pack" and previous is not "right" | "just" | "close"
}

fn Sentence.verb(self) -> Str { @words[0] }

fn Sentence.says(self, word: Str) -> Bool { @words.any(said => said == word) }

// Tells "leave the watch stopped" from "wind the stopped watch".
fn Sentence.says_after_noun(self, word: Str) -> Bool {
  for at, said in @words[1..] {
    if said == word and (@words[at] == "it" or noun_for(@words[at]) is not none) { return true }
  }

  false
}

// Whether the first noun only says where something unknown is, as in "hide the biscuit behind the
// photograph", but not in "turn over the photograph".
fn Sentence.starts_with_landmark(self) -> Bool {
  for at in 1..@first_noun_at {
    if introduces_landmark(@words[at]) and @words[at - 1] is not "turn" | "flip" { return true }
  }

  false
}
