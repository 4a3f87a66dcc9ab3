import ./room { State }

const all_in_view = Room { states: [State { place: :desk }; 12] }

fn parse(line: [u8], last_named: Thing?) -> Command? {
  Parser { last_named }.parse(line, all_in_view)
}

fn read(line: Str) -> Command? { parse(line, last_named: :watch) }

test "looking" {
  expect read(each("look", "L", "look around", "look at the room")) == :look_around
  expect read(each("look at the torn ticket", "x ticket", "Ticket.")) == :look_at(:ticket)
  expect read(each("look in drawer", "open the drawer", "drawer")) == :look_in(:drawer)
  expect read(each("i", "apron", "pocket")) == :look_in(:apron)
  expect read(each("read note", "take the envelope")) == :read_note
  expect read("read letter") == :look_at(:letter)
  expect read(each("look pawn", "x the chess piece", "chess pawn")) == :look_at(:pawn)
}

test "moving" {
  expect read(each("set the torn ticket beside the telephone", "move ticket from tray to phone"))
    == :arrange(:ticket, :at(:telephone), :as_it_is)
  expect read("put key next to photo") == :arrange(:key, :beside(:photograph), :as_it_is)
  expect read("put key and photo together")
    == :arrange(:key, :together_with(:photograph), :as_it_is)
  expect read(each("leave toffee on bed", "lay toffee on the pillow", "put toffee back on bed"))
    == :arrange(:toffee, :at(:pillow), :as_it_is)
  expect read("put photo down on desk") == :arrange(:photograph, :at(:desk), :as_it_is)
  expect read(each("take orange", "take orange from tray"))
    == :arrange(:orange, :at(:apron), :as_it_is)
  expect read("throw away letter") == :arrange(:letter, :at(:wastebasket), :as_it_is)
  expect read("pack it") == :arrange(:watch, :at(:suitcase), :as_it_is)
  expect read(each("put key back", "put back the key", "return key")) == :put_back(:key)
}

test "a thing doesn't go where the line says that it shouldn't" {
  expect read("put toffee on the pillow from my apron")
    == :arrange(:toffee, :at(:pillow), :as_it_is)
  expect read("put ticket on desk instead of pillow") == :arrange(:ticket, :at(:desk), :as_it_is)
  expect read("move the ticket away from the telephone") fails :where_to
}

test "a move goes where it's sent, wherever the line puts the place that it rules out" {
  places = Place.all.filter(place => place != :away)
  verb = each("put", "move", "take", "hide")
  ruling_out = each("from", "from beside", "away from", "off", "out of", "instead of", "not on")
  for other in places.map(place => place.title) + ["the letter", "the desk drawer"] {
    for place in places {
      (to, not_to) = (place.phrase, "{ruling_out} {other}")
      for line in ["{verb} key {not_to} {to}", "{verb} key {to}, {not_to}"] {
        expect read(line) == :arrange(:key, :at(place), :as_it_is)
      }
    }

    expect read("move key {ruling_out} {other}") fails :where_to
  }
}

const usual_places: List<(Text, Place)> = [
  ("hide NOUN", :drawer),
  ("throw NOUN", :wastebasket),
  ("throw away NOUN", :wastebasket),
  ("discard NOUN", :wastebasket),
  ("pack NOUN", :suitcase),
  ("take NOUN", :apron),
  ("get NOUN", :apron),
  ("keep NOUN", :apron),
  ("pick NOUN up", :apron),
]

const ways_to_put_away: List<(Text, Place)> =
  "put move set place leave give drop lay stand prop".words()
    .map(verb => ("{verb} NOUN away", Place.drawer))

// These words are kept apart from the game's own, so that a slip in those is noticed.
const leading_words: List<Text> =
  "on onto in into to at by beside near under behind against".words().map(word => "{word}")

test "a verb's usual place is used only when the line gives no other" {
  (wording, usual) = each(usual_places + ways_to_put_away)
  line = wording.replace("NOUN", each("the watch", "it"))
  expect read(line) == :arrange(:watch, :at(usual), :as_it_is)
  expect read("{line} quickly") == read(line)
  for word in leading_words + ["next to", "carefully on top of"] {
    expect read("{line} {word} the sofa") fails :where_to
    expect read("{line} {word} the chair") fails :where_to
    expect read("{line} {word}") fails :where_to
    expect read("{line}, not {word} {usual.title}") fails :where_to
    expect read("{line} {word} the key") == :arrange(:watch, :beside(:key), :as_it_is)
    for place in Place.all.filter(place => place != :away) {
      expect read("{line} {word} {place.title}") == :arrange(:watch, :at(place), :as_it_is)
    }
  }
}

test "where a thing comes from is neither taken for where it goes, nor hides that" {
  (wording, usual) = each(usual_places)
  origins: List<Text> = ["from", "off", "out of", "from next to", "from on top of", "from right by"]
  for origin in origins + leading_words.map(word => "from {word}") {
    for source in ["the phone", "the shelf"] {
      line = "{wording.replace("NOUN", "the boat")} {origin} {source}"
      expect read(line) == :arrange(:boat, :at(usual), :as_it_is)
      for word in ["to", "onto", "into", "over to", "right into"] {
        expect read("{line} {word} the sofa") fails :where_to
        expect read("{line} {word} the bed") == :arrange(:boat, :at(:pillow), :as_it_is)
      }
    }
  }
}

test "a place can follow other words" {
  expect read("hide key from her under the pillow") == :arrange(:key, :at(:pillow), :as_it_is)
  expect read("take orange from the bowl on the tray") == :arrange(:orange, :at(:apron), :as_it_is)
  expect read("hide key from her in the wardrobe") fails :where_to
  expect read("throw watch off into the sea") fails :where_to
  expect read("put photo away face up in the wardrobe") fails :where_to
  expect read("put key back away in the wardrobe") fails :where_to
}

test "turning" {
  expect read(each("stand the photograph up", "stand up photo", "turn photo face up"))
    == :arrange(:photograph, :where_it_is, :to(:open))
  expect read(each("lay photo down", "put photo face down"))
    == :arrange(:photograph, :where_it_is, :to(:closed))
  expect read("stand photo on sill") == :arrange(:photograph, :at(:windowsill), :to(:open))
  expect read(each("join ticket", "put the ticket halves back together"))
    == :arrange(:ticket, :where_it_is, :to(:open))
  expect read("wind it") == :arrange(:watch, :where_it_is, :to(:open))
  expect read("open letter") == :arrange(:letter, :where_it_is, :to(:open))
  expect read("turn photo over") == :arrange(:photograph, :where_it_is, :over)
}

test "a line isn't carried out by half, or backwards" {
  expect read("set the photograph upright beside the telephone")
    == :arrange(:photograph, :at(:telephone), :to(:open))
  expect read("turn off the watch") == :arrange(:watch, :where_it_is, :to(:closed))
  expect read("put key and watch together on the desk") fails :one_at_a_time
}

const stated_turns: List<(Text, Thing, Pose)> = [
  ("stand photo", :photograph, :open),
  ("set photo upright", :photograph, :open),
  ("put photo face up", :photograph, :open),
  ("turn photo face up", :photograph, :open),
  ("turn photo face down", :photograph, :closed),
  ("lay photo down", :photograph, :closed),
  ("join ticket", :ticket, :open),
  ("put the ticket together", :ticket, :open),
  ("put the ticket halves together", :ticket, :open),
  ("move the halves apart", :ticket, :closed),
  ("wind watch", :watch, :open),
  ("turn on the watch", :watch, :open),
  ("turn the watch on", :watch, :open),
  ("turn off the watch", :watch, :closed),
  ("turn the watch off", :watch, :closed),
  ("unfold letter", :letter, :open),
  ("put the letter open", :letter, :open),
  ("leave the letter folded", :letter, :closed),
  ("leave the watch ticking", :watch, :open),
  ("put the photo standing up", :photograph, :open),
]

test "a stated turn is the one that's made, with or without a move" {
  (line, thing, pose) = each(stated_turns)
  expect read(line) == :arrange(thing, :where_it_is, :to(pose))
  for place in Place.all.filter(place => place.is_in_room()) {
    expect read("{line} {place.phrase}") == :arrange(thing, :at(place), :to(pose))
  }
}

test "a word that only describes something isn't a turn" {
  expect read("wind the stopped watch") == :arrange(:watch, :where_it_is, :to(:open))
  expect read("fold the open letter") == :arrange(:letter, :where_it_is, :to(:closed))
  expect read("lay the upright photo down") == :arrange(:photograph, :where_it_is, :to(:closed))
  expect read("put letter in the open drawer") == :arrange(:letter, :at(:drawer), :as_it_is)
}

test "two things are put together just as they are, and only where one of them is" {
  thing = each(Thing.all)
  for other in Thing.all.filter(other => other != thing) {
    pair = "put {thing.title} and {other.title} together"
    for line in [pair, "put {thing.title} together with {other.title}"] {
      expect read(line) == :arrange(thing, :together_with(other), :as_it_is)
    }

    expect read("{pair} on the pillow") fails :one_at_a_time
  }
}

test "chores and going" {
  expect read(each("clean", "tidy up", "clean the room")) == :clean(none)
  expect read("make the bed") == :clean(:bed)
  expect read("empty bin") == :clean(:wastebasket)
  expect read("change towels") == :clean(:towels)
  expect read(each("dust", "clean photo")) == :clean(:dusting)
  expect read(each("leave", "leave the room", "done", "next day", "exit room")) == :leave
  expect read(each("", "  ", "...")) == none
}

const rests_of_lines: List<Text> = [
  "",
  "it",
  "the photo",
  "bed",
  "tray",
  "cup",
  "towels",
  "bin",
  "suitcase",
  "chair",
  "note",
  "key back",
  "key away",
  "ticket beside phone",
  "photo face up",
  "and leave",
  "for today",
]

const cleaning_verbs: List<Text> = [
  "clean", "tidy", "make", "change", "wash", "empty", "dust", "vacuum",
]

test "a line that begins with a cleaning verb can only clean" {
  verb = each(cleaning_verbs)
  expect read(verb) is some(:clean(_))
  for rest in rests_of_lines {
    order = read("{verb} {rest}") catch _ { continue }
    expect order is some(:clean(_))
  }
}

test "a line that begins with a looking verb can only look" {
  verb = each("look", "l", "examine", "x", "inspect", "read", "search", "check")
  for thing in Thing.all { expect read("{verb} {thing.title}") == :look_at(thing) }
  for place in Place.all.filter(place => place != :away) {
    expect read("{verb} {place.title}") == :look_in(place)
  }

  for rest in rests_of_lines {
    order = read("{verb} {rest}") catch _ { continue }
    expect order is some(:look_around | :look_at(_) | :look_in(_) | :read_note)
  }
}

test "leaving, quitting and undoing are understood when the line is about nothing else" {
  expect read(each("leave now", "go out", "done for today", "Leave!", "exit the room")) == :leave
  expect read(each("quit", "exit", "quit the game", "QUIT now.")) == :quit
  expect read(each("undo", "u", "undo that", "undo it", "undo my last move")) == :undo
}

test "a remark about the thing doesn't change what a line asks for" {
  thing = each(Thing.all)
  (opening, ending) = each(
    ("put", "back"),
    ("put", "on the desk"),
    ("move", "beside the shell"),
    ("leave", ""),
    ("turn", "over"),
    ("stand", "up"),
    ("take", ""),
    ("hide", ""),
  )
  line = "{opening} {thing.title} {ending}"
  plain = parse(line, none) catch _ { none }
  for remark in ["where it was", "where I found it", "so that she sees it", "as it is"] {
    for earlier in Thing.all {
      expect (parse("{line} {remark}", earlier) catch _ { none }) == plain
    }
  }
}

test "it can be what a thing is set beside" {
  expect read("put key {each("beside", "by", "next to", "with", "on top of", "under")} it")
    == :arrange(:key, :beside(:watch), :as_it_is)
  expect read("put the ticket and it together")
    == :arrange(:ticket, :together_with(:watch), :as_it_is)
}

const arranging_verbs: List<Text> = (
  "put move set place leave give drop return replace take get keep pick pack hide throw discard "
    + "turn flip stand prop raise lay lower join mend fit fix part separate split wind start stop "
    + "unfold fold close"
).words().map(word => "{word}")

const words_of_place: List<Text> =
  leading_words + ["with", "from", "off", "over", "round", "around"]

test "a thing that only says where something lies is never the one that's arranged" {
  verb = each(arranging_verbs)
  for word in words_of_place {
    for named in Thing.all.map(thing => thing.title) + ["it", "the desk by the key"] {
      for rest in ["", "back", "away", "in the bin", "face up", "together with the cup"] {
        expect read("{verb} the crumbs {word} {named} {rest}") fails :which_thing
      }
    }
  }
}

test "a word of place before the thing is let off only straight after turn or flip" {
  word = each(words_of_place)
  for verb in arranging_verbs + ["open"] {
    if verb is "turn" | "flip" {
      expect read("{verb} {word} the letter") == :arrange(:letter, :where_it_is, :over)
    } else {
      expect read("{verb} {word} the letter") fails :which_thing
    }

    expect read("{verb} over the card {word} the letter") fails :which_thing
  }
}

test "when it stands for nothing, no other noun is moved in its place, even on a second try" {
  verb = each(arranging_verbs)
  known: List<Text> =
    Thing.all.map(thing => "{thing.title}") + Place.all.map(place => "{place.title}")
  for named in known + ["the cup", "the chair", "the note", "the sofa"] {
    for link in ["on", "beside", "from", "back by", "away in"] {
      var parser = Parser.new()
      expect parser.parse("{verb} it {link} {named}", all_in_view) fails :which_thing
      expect parser.parse("{verb} it on the desk", all_in_view) fails :which_thing
    }
  }
}

// What "it" stands for after the line, when it stood for the watch before.
fn it_after(line: Str) -> Thing? {
  var parser = Parser { last_named: :watch }
  _ = parser.parse(line, all_in_view) catch _ { none }
  parser.last_named
}

test "after any cleaning, done or refused, it is the thing that was cleaned or else nothing" {
  verb = each(cleaning_verbs)
  for ending in ["", "on the desk", "and the cup", "and throw it away", "then hide it"] {
    for named in ["", "up the rubbish", "the bed", "the towels", "the note", "the cup by the key"] {
      expect it_after("{verb} {named} {ending}") is none
    }

    expect it_after("{verb} it {ending}") == :watch
    for thing in Thing.all {
      expect it_after("{verb} {thing.title} {ending}") == thing
      expect it_after("{verb} and polish {thing.title} {ending}") == thing
    }

    for word in words_of_place {
      for named in Thing.all.map(thing => thing.title) + ["it"] {
        expect it_after("{verb} {word} {named} {ending}") is none
        expect it_after("{verb} the crumbs {word} {named} {ending}") is none
      }
    }
  }
}

const verbs: List<Text> =
  "look i leave done go next finish exit quit undo u put take turn hide stand clean help".words()
    .map(word => "{word}")

// There's no taking back a leave, a quit or an undo.
test "no line that names something can leave, quit or undo" (character: Char) {
  foreign = if Int(character) > 127 { "{character}" } else { "é" }
  known: List<Text> =
    Thing.all.map(thing => "{thing.title}") + Place.all.map(place => "{place.title}")
  for verb in verbs {
    for named in known + ["the towels", "the note", "the biscuit", foreign] {
      for line in ["{verb} {named}", "{verb} the room {named}", "{verb} {named} now"] {
        order = read(line) catch _ { continue }
        expect order is not some(:leave | :quit | :undo)
      }
    }
  }
}

test "a line that isn't understood says why" {
  expect read(each("juggle key", "finish letter", "go to desk")) fails :unknown_verb
  expect read(each("leave the biscuit", "look at zebra", "put")) fails :which_thing
  expect parse("wind it", none) fails :which_thing
  expect read(each("leave toffee", "move key from suitcase", "put key on chair")) fails :where_to
  expect read(each("wind photo", "empty suitcase")) fails :not_like_that
  expect read("put key and watch on desk") fails :one_at_a_time
  expect read(each("move phone to bed", "put cup on sill")) fails :hotel_property
  expect read(each("exit the bathroom", "quit the room")) fails :leave_or_quit
  expect read("undo the ticket") fails :undo_alone
  expect read(each("write a note", "leave note")) fails :words
}

test "any bytes are read or refused" (line: List<u8>, last_named: Thing?) {
  _ = parse(line, last_named) catch _ { none }
}
