// The guest's side of the conversation: what she does overnight, and what she later says about it.
import ./meanings { Venture }
import ./questions { Answer }
import ./room { Chapter, Place, Pose, Room, Thing, last_chapter }

// She moves a thing to `to`, or else to `or_else`, so that there's always a place where it wasn't.
pub data Gesture { thing: Thing, to: Place, or_else: Place, pose: Pose? = none, manner: Text }

pub spec fn Gesture.spares_apron(self, room: Room) -> Bool {
  room.place(@thing) != :apron and @to != :apron and @or_else != :apron
}

pub spec fn Gesture.always_moves(self) -> Bool {
  if @to == :away or @or_else == :away { @thing.kind != :present } else { @to != @or_else }
}

// Something that she left among the hotel's own things. It's in the past tense, since it's still
// told after the housekeeper has cleaned.
pub data Trace { place: Place, text: Text }

// `outcome` is what came of the saying, in the words of her note.
pub data Reply { gesture: Gesture? = none, trace: Trace? = none, outcome: Text }

pub spec fn Reply.would_show(self, room: Room) -> Bool {
  @trace is not none
    or @gesture is some(gesture) and gesture.always_moves() and room.place(gesture.thing) != :away
}

// `chapter` is how far she had got with the thing before tonight.
pub fn dwelling_on(thing: Thing, chapter: Chapter) -> Reply {
  (manner, outcome) = memory(thing, chapter)
  (to, or_else) = favorite_places(thing)
  pose: Pose? = if thing != :key and chapter > 0 { :open } else { none }
  Reply { gesture: Gesture { thing, to, or_else, pose, manner }, outcome }
}

table favorite_places(thing: Thing) -> (Place, Place) {
  :photograph => (:desk, :windowsill)
  :watch      => (:pillow, :desk)
  else        => (:windowsill, :tray)
}

table memory(thing: Thing, chapter: Chapter) -> (Str, Text) {
  :photograph | 0 => ("There is a thumbprint on each side, from being held a long while.", "I looked at the photograph properly for the first time in nine years, and put our names to it.")
  :photograph | 1 => ("It seems wider than it was.", "I had folded Father out of the picture, so as not to have both of them looking at me. I let him back in.")
  :photograph | 2 => ("There are crumbs of india rubber all round it.", "I remembered that we landed that fish between us. I had been giving Col all of it, and all of the blame too.")
  :watch      | 0 => ("A damp handkerchief has been spread out to dry beside it.", "The watch was my father's. I got out the card from the funeral, and had the cry that I didn't have then.")
  :watch      | 1 => ("It has been set to the right time, and it shines.", "I polished the watch, and there was what Father scratched on the back. It was never meant to stop with me.")
  :watch      | 2 => ("Its strap has been buckled at the first hole, for a bigger wrist.", "I have put Col's name on the watch. It weighs much less.")
  :key        | 0 => ("It has been set down where you couldn't miss it, like an answer.", "The key belongs to the house where I was born. I found its old label in the lining of my case.")
  :key        | 1 => ("It has changed colour.", "I cleaned the key, which is not a thing one does unless one means to use it.")
  :key        | 2 => ("It has been tossed down as carelessly as any everyday key.", "I put the key with my others. It looks ridiculous, and it's staying there.")
  _           | _ => ("It has been handled easily, like something that no longer burns.", "I sat with {thing.title} again. It's getting to be company.")
}

// `steps` is how many she had taken before tonight.
pub fn venturing(venture: Venture, steps: Chapter, subject: Thing) -> Reply {
  (place, text, outcome) = attempt(venture, steps)
  gesture: Gesture? = if steps == last_chapter { none } else { flourish(venture, steps, subject) }
  Reply { gesture, trace: Trace { place, text }, outcome }
}

// A step that she takes unprompted. No thing asked her to ring, so ringing moves none.
pub fn persevering(venture: Venture, steps: Chapter) -> Reply {
  (place, text, outcome) = attempt(venture, steps)
  gesture: Gesture? = if venture == :write { flourish(venture, steps, :letter) } else { none }
  Reply { gesture, trace: Trace { place, text: "{text} She had needed no urging." }, outcome }
}

table attempt(venture: Venture, steps: Chapter) -> (Place, Str, Str) {
  :ring  | 0 => (:telephone, "The directory was lying open at Hallay, which takes half a page. On the pad were the first four digits of a number, pressed very hard.", "I looked up my brother's number, which I know by heart, and dialled most of it.")
  :ring  | 1 => (:telephone, "The cord had been wound round a finger until it kinked. The meter showed one call, of eleven seconds.", "I let it ring. He said \"Hello?\" in Father's voice, and I put it down.")
  :ring  | 2 => (:telephone, "The chair had been dragged over to the telephone, and then the quilt. The meter showed one call, of two hours and ten minutes.", "I rang, and said that it was Isobel, and he said, \"I know. You breathe the same.\" We went on until midnight.")
  :ring  | 3 => (:telephone, "The meter showed another call. The pad was covered in drawings of fish.", "I rang him again. It's becoming a habit.")
  :sail  | 0 => (:windowsill, "There were two elbow marks in the dust, facing the pier.", "I watched the last boat out, and went so far as to look up the sailings.")
  :sail  | 1 => (:desk, "Snippets of stamp edging were stuck all over the blotter.", "I mended the ticket. I told myself it was only that I dislike a torn thing.")
  :sail  | 2 => (:desk, "A pair of stout shoes had been waterproofed here, on a sheet of newspaper.", "I took the ticket to the pier office, and the man stamped it as though people did such things every day.")
  :sail  | 3 => (:windowsill, "The chair had been turned to face the island squarely.", "I had already decided, you know. But I liked being cheered on.")
  :write | 0 => (:wastebasket, "There were five balls of notepaper in it, none with more than a line.", "I got past \"Dear Col\", at the sixth attempt.")
  :write | 1 => (:desk, "The hotel's pen had run dry, and she had gone on in eyebrow pencil.", "I wrote down the thing that I have never said, and the ceiling stayed up.")
  :write | 2 => (:desk, "A book of stamps lay on the blotter, with one gone. Her coat had dripped on the carpet.", "I signed the letter, and went out in the rain and posted it before I could read it over.")
  :write | 3 => (:desk, "There was a postcard of the hotel on the blotter, with one window ringed.", "The letter had gone by then, so I bought him a postcard.")
}

fn flourish(venture: Venture, steps: Chapter, subject: Thing) -> Gesture {
  (to, or_else, manner) = staging(venture, steps)
  match venture {
    :ring => Gesture { thing: subject, to, or_else, manner }
    :sail => Gesture { thing: :ticket, to, or_else, pose: :open, manner }
    :write => Gesture { thing: :letter, to, or_else, pose: :open, manner }
  }
}

// She never leaves a thing where it was put to ask her, so that it can be put back to ask again.
table staging(venture: Venture, steps: Chapter) -> (Place, Place, Str) {
  :ring  | 0 => (:pillow, :desk, "It has been dropped there, by somebody backing away from the telephone.")
  :ring  | 1 => (:pillow, :desk, "It looks as though it was gripped in one hand while the other was busy.")
  :ring  | _ => (:tray, :desk, "It has been put down absently, by somebody with better things to think about.")
  :sail  | 0 => (:desk, :pillow, "It has been squared to the edge, like a matter under consideration.")
  :sail  | 1 => (:desk, :pillow, "It lies in one piece.")
  :sail  | _ => (:tray, :desk, "It has been out in the wind, and come back with a curl in it.")
  :write | 0 => (:pillow, :desk, "She has been working on it in bed.")
  :write | 1 => (:pillow, :desk, "It's limp with ink.")
  :write | _ => (:away, :away, "So has one envelope.")
}

pub fn balking(venture: Venture, thing: Thing) -> Reply {
  manner = "It has been shoved right to the back, in a hurry. She looks to need kindness before she can stand any more advice."
  outcome = match venture {
    :ring => "I hadn't the nerve that night even to look at the telephone."
    :sail => "I had no courage left, and I'm afraid I thought you rather bossy."
    :write => "I was too tired to be brave, and I didn't so much as pick up the pen."
  }

  Reply {
    gesture: Gesture { thing, to: :drawer, or_else: :suitcase, pose: :closed, manner },
    outcome,
  }
}

pub fn putting_off(most_ventures: Int) -> Reply {
  limit = if most_ventures == 1 { "one frightening thing" } else { "two frightening things" }
  Reply {
    trace: Trace {
      place: :tray,
      text: "There was an aspirin wrapper in the saucer. It may have been a lot to be told in one day.",
    },
    outcome: "But I can face only {limit} in an evening, and that had to wait.",
  }
}

pub fn holding_on(thing: Thing) -> Reply {
  manner = "It has been straightened with a fingertip, and given another chance."
  Reply {
    gesture: Gesture { thing, to: :tray, or_else: :pillow, manner },
    outcome: "So I kept {thing.title} by me, and felt steadier for it.",
  }
}

pub fn letting_be(thing: Thing) -> Reply {
  manner = "It has been wrapped in a cardigan: put to bed, rather than got rid of."
  Reply {
    gesture: Gesture { thing, to: :suitcase, or_else: :drawer, manner },
    outcome: relief(thing),
  }
}

table relief(thing: Thing) -> Text {
  :ticket     => "Nobody had told me that I needn't. I went for a walk inland, and enjoyed it."
  :photograph => "It was restful, for one evening, not to be anybody's sister."
  :watch      => "I had been listening for him in the night ever since March. That night I didn't."
  :letter     => "I put the cap on the pen, and went down and had a proper dinner."
  else        => "It's only a house, after all. I had not thought of that."
}

pub fn standing_firm() -> Reply {
  manner = "It has been put there with some firmness."
  Reply {
    gesture: Gesture { thing: :ticket, to: :tray, or_else: :desk, manner },
    outcome: "I found myself arguing with you, which is how I knew that I meant to go.",
  }
}

pub fn smarting(thing: Thing, place: Place) -> Reply {
  match thing.kind {
    :belonging if thing == :pawn => picking_up_pawn(
      manner: "She has fished it out, and is sorry that she asked.",
      outcome: "I fished the pawn out, with my face burning, and asked you nothing more.",
    )
    :belonging => Reply {
      gesture: Gesture {
        thing,
        to: :suitcase,
        or_else: :drawer,
        pose: :closed,
        manner: "It has been wiped clean, and buried under everything she owns.",
      },
      outcome: "I fished {thing.title} out, and very nearly spoke to the manager.",
    }
    :present => Reply {
      gesture: Gesture {
        thing,
        to: :drawer,
        or_else: :suitcase,
        manner: "It has been put where it can't embarrass anybody.",
      },
      outcome: "I felt that I had presumed.",
    }
    :gift if place == :wastebasket => Reply {
      gesture: Gesture {
        thing,
        to: :drawer,
        or_else: :suitcase,
        manner: "It has been brushed off and covered with a handkerchief, by somebody too hurt to look at it.",
      },
      outcome: "I fished {thing.title} out, and shut it in the drawer. I was more hurt than I had any right to be.",
    }
    :gift => Reply {
      trace: Trace {
        place: :tray,
        text: "The DO NOT DISTURB card had been got out, and left on the tray.",
      },
      outcome: "I missed {thing.title} more than a sensible person would.",
    }
  }
}

pub fn warming_to(thing: Thing, place: Place) -> Reply {
  if place == :apron {
    return Reply {
      trace: Trace {
        place: :tray,
        text: "The second cup had been set out on its saucer, with its handle toward the door.",
      },
      outcome: "I looked for {thing.title} the moment I came in, and was absurdly pleased.",
    }
  }

  (to, or_else, manner, outcome) = gratitude(thing)
  Reply { gesture: Gesture { thing, to, or_else, manner }, outcome }
}

table gratitude(thing: Thing) -> (Place, Place, Str, Text) {
  :toffee => (:away, :away, "The gold paper has been smoothed flat with a thumbnail, and kept.", "I ate the toffee in the bath. It's a long time since anybody gave me something that wasn't a leaflet.")
  :flower => (:windowsill, :telephone, "It has been given a drink, in the tooth glass.", "We called that flower thrift. It grew on the boat shed roof.")
  :shell  => (:pillow, :telephone, "It lies mouth up, as a shell does when somebody has been listening to it.", "I listened to the shell for some time. It's the first sea this week that hasn't wanted anything of me.")
  else    => (:tray, :desk, "It has been nudged toward the door. It is meant for you.", "But I did mean {thing.title} for you.")
}

// What she sets out at an answer's place, to show what the pawn would say there.
pub fn scene(answer: Answer) -> Trace { Trace { place: answer.place, text: props(answer) } }

table props(answer: Answer) -> Str {
  :ring          => "The telephone had been pulled to the very edge of the table, like a hand held out."
  :write         => "A clean sheet of notepaper had been laid under the lamp, with nothing on it at all."
  :not_her_fault => "The spare pillow had been tucked in under her shawl, like a child who isn't in trouble after all."
  :her_fault     => "Her black gloves had been laid out toward the island, palms up, like somebody owning up."
  :come_back     => "A lavender bag had been tucked into one corner, as if by somebody who might want the drawer again."
  :goodbye       => "The hotel's label had been half peeled from the lid."
}

pub fn accepting(answer: Answer) -> Reply {
  (manner, outcome) = acceptance(answer)
  picking_up_pawn(manner, outcome)
}

// These have to be true even if a slight took her nerve that night, or she never found enough.
table acceptance(answer: Answer) -> (Str, Str) {
  :ring          => ("She takes it that she should ring.", "So I made up my mind to ring, as soon as I had the nerve.")
  :write         => ("She takes it that she should write.", "So I made up my mind to write, as soon as I had the nerve.")
  :not_her_fault => ("She takes it that it wasn't her fault.", "I had been waiting since March for somebody to say so.")
  :her_fault     => ("She takes it that it was her fault.", "That was the worst night of the week. But there is less to be afraid of, once it has been said.")
  :come_back     => ("She takes it that she should come back.", "Then I shall. I am leaving the pawn in the drawer, to keep my place.")
  :goodbye       => ("She takes it for goodbye.", "I think that you're right. Goodbye, then, and thank you.")
}

pub fn shrugging() -> Reply {
  picking_up_pawn(
    manner: "She seems to have taken that for \"I don't know.\"",
    outcome: "Well, nor did I.",
  )
}

// She stands it on the tray again at the end of the night, if she has a question open then.
fn picking_up_pawn(manner: Str, outcome: Str) -> Reply {
  Reply { gesture: Gesture { thing: :pawn, to: :away, or_else: :away, manner }, outcome }
}

pub table presenting(present: Thing) -> Str {
  :boat   => "Its bow points at the door, where you come in."
  :orange => "It sits in the sugar bowl, like an egg."
  else    => "It is leaning against the kettle, at the height of somebody bending to a tray."
}

pub const chapter_past_whims = 2

// What she does of her own accord on each night but the last, if she's still stuck on that thing.
pub const whims: List<(Thing, Place, Text)> = [
  (:watch, :pillow, "She seems to have slept with it next to her ear."),
  (:key, :windowsill, "It points across the water like a compass needle."),
  (:ticket, :wastebasket, "It has been laid on top and not pushed down, like a question."),
  (:letter, :drawer, "The Bible has been put on top of it."),
  (:photograph, :suitcase, "She has begun to pack, and has begun with this."),
]
