// What the guest takes each sign to be saying. She may well be wrong.
import ./questions { Answer }
import ./room { Place, Pose, Thing }
import ./signs { Sign }

// The three things that she came here to do, and hasn't dared.
pub type Venture = ring | sail | write

pub type Intent =
  | urge(Venture)
  | dwell_on(Thing)  // the photograph, the watch or the key
  | hold_on(Thing)
  | let_be(Thing)
  | slight(Thing)
  | kindness(Thing)  // shown with a gift or a present
  | answer(Answer)
  | unsure  // of the answer to her question

pub data Meaning { intent: Intent, words: Text }

pub fn of(sign: Sign) -> Meaning {
  (intent, words) = match sign {
    :turned(thing, pose) => of_turning(thing, pose)
    :placed(thing, place) | :put_back(thing, place) => of_placing(thing, place)
    :tossed(gift) => (Intent.kindness(gift), "It's nothing, really. Don't make a fuss.")
    :rescued(thing, _) => (Intent.hold_on(thing), "Don't give up on this.")
    :together(first, second, _) => of_pair(first, second)
    :answered(answer) => (Intent.answer(answer), of_answer(answer))
  }

  Meaning { intent, words: if sign is :put_back(_, _) { "No, I mean it. {words}" } else { words } }
}

table of_answer(answer: Answer) -> Str {
  :ring          => "Ring. Let him hear your voice."
  :write         => "Write. You'll say it better on paper."
  :not_her_fault => "No. It wasn't your fault."
  :her_fault     => "Yes. It was your fault."
  :come_back     => "Yes. Come back."
  :goodbye       => "Goodbye. You won't need this room again."
}

table of_turning(thing: Thing, pose: Pose) -> (Intent, Str) {
  :photograph | :open   => (:dwell_on(thing), "Look at them. It won't kill you.")
  :photograph | :closed => (:let_be(thing), "That's enough remembering for now.")
  :ticket     | :open   => (:urge(:sail), "It isn't as torn as you think.")
  :ticket     | :closed => (:let_be(thing), "Don't go just because somebody tells you to.")
  :watch      | :open   => (:dwell_on(thing), "It's all right for the time to go on.")
  :watch      | :closed => (:let_be(thing), "There's no hurry.")
  :letter     | :open   => (:urge(:write), "Go on. What comes next?")
  _           | _       => (:let_be(thing), "That's private, and I haven't read it.")
}

table of_placing(thing: Thing, place: Place) -> (Intent, Str) {
  :ticket                      | :telephone   => (:urge(:ring), "Ring, and say which boat.")
  :ticket                      | :pillow      => (:hold_on(thing), "Sleep on it. There's another boat tomorrow.")
  :ticket                      | :desk        => (:urge(:write), "If you can't go, write and say why.")
  :ticket                      | :windowsill  => (:urge(:sail), "There's the boat. It goes every day.")
  :ticket                      | :tray        => (:urge(:sail), "Drink your tea and get down to the pier.")
  :ticket                      | :suitcase    => (:let_be(thing), "You're allowed to go home.")
  :ticket                      | :wastebasket => (:let_be(thing), "You tore it for a reason.")
  :ticket                      | _            => (:let_be(thing), "Not this week, and that's all right.")

  :photograph                  | :telephone   => (:urge(:ring), "Ring him.")
  :photograph                  | :pillow      => (:dwell_on(thing), "You were happy once. Sleep on that.")
  :photograph                  | :desk        => (:urge(:write), "This is who you're writing to. He's only a boy with a fish.")
  :photograph                  | :windowsill  => (:dwell_on(thing), "It was just over there.")
  :photograph                  | :tray        => (:dwell_on(thing), "Sit down and tell me about these two.")
  :photograph                  | :suitcase    => (:let_be(thing), "Take the boy home with you, and leave the man be.")
  :photograph                  | :wastebasket => (:slight(thing), "Those children are gone. Stop moping.")
  :photograph                  | _            => (:let_be(thing), "You needn't look at it every day.")

  :watch                       | :telephone   => (:urge(:ring), "It's time you rang.")
  :watch                       | :pillow      => (:dwell_on(thing), "You miss him. You're allowed to.")
  :watch                       | :desk        => (:urge(:write), "Tell your brother how it was at the end.")
  :watch                       | :windowsill  => (:dwell_on(thing), "Let your father see the island.")
  :watch                       | :tray        => (:dwell_on(thing), "Whose was this?")
  :watch                       | :suitcase    => (:let_be(thing), "Keep it. You did the nursing.")
  :watch                       | :wastebasket => (:slight(thing), "It's only an old man's watch.")
  :watch                       | _            => (:let_be(thing), "You've sat up with him long enough.")

  :letter                      | :telephone   => (:urge(:ring), "It would be quicker to say it.")
  :letter                      | :pillow      => (:hold_on(thing), "The words will keep until morning.")
  :letter                      | :desk        => (:urge(:write), "Sit down and finish it.")
  :letter                      | :windowsill  => (:urge(:write), "It has only four miles to go.")
  :letter                      | :tray        => (:urge(:write), "One cup of tea, one sentence.")
  :letter                      | :suitcase    => (:let_be(thing), "You can write it just as well at home.")
  :letter                      | :wastebasket => (:let_be(thing), "You don't owe anybody an explanation.")
  :letter                      | _            => (:let_be(thing), "Some things can go unsaid.")

  :key                         | :telephone   => (:urge(:ring), "Ask him if you may come in.")
  :key                         | :pillow      => (:dwell_on(thing), "There's a bed for you somewhere that isn't a hotel.")
  :key                         | :desk        => (:dwell_on(thing), "What does this open?")
  :key                         | :windowsill  => (:dwell_on(thing), "Which house is it? Show me.")
  :key                         | :tray        => (:dwell_on(thing), "Somebody there would put the kettle on.")
  :key                         | :suitcase    => (:let_be(thing), "You have a home of your own now.")
  :key                         | :wastebasket => (:slight(thing), "They'll have changed the lock.")
  :key                         | _            => (:let_be(thing), "That door can stay shut.")

  :pawn                        | :wastebasket => (:slight(thing), "Don't ask me. It's none of my business.")
  :pawn                        | _            => (:unsure, "I don't know.")

  :boat or :orange or :drawing | :apron       => (:kindness(thing), "Thank you. I'll keep this.")
  :boat or :orange or :drawing | :wastebasket => (:slight(thing), "No, thank you. I only work here.")
  _                            | :apron       => (:slight(thing), "I didn't mean you to keep that.")
  _                            | :wastebasket => (:slight(thing), "You didn't think that it meant anything, did you?")
  _                            | :telephone   => (:kindness(thing), "Whoever it is, I'm on your side.")
  _                            | :pillow      => (:kindness(thing), "Sleep well, for once.")
  _                            | :desk        => (:kindness(thing), "Give yourself a rest.")
  _                            | :windowsill  => (:kindness(thing), "There's more out there than that island.")
  _                            | :tray        => (:kindness(thing), "Good morning. Somebody knows you're here.")
  _                            | :suitcase    => (:kindness(thing), "For the journey, whichever way it is.")
  _                            | _            => (:kindness(thing), "Not everything you find in a drawer is bad.")
}

// The two come in the order of Thing.all, so in the last rows the second isn't a belonging.
table of_pair(first: Thing, second: Thing) -> (Intent, Str) {
  :ticket                      | :photograph                  => (:urge(:sail), "Go and see him.")
  :ticket                      | :watch                       => (:urge(:sail), "Take it over to him yourself.")
  :ticket                      | :letter                      => (:urge(:write), "If you won't get on the boat, the letter can.")
  :ticket                      | :key                         => (:urge(:sail), "You can still go home.")
  :photograph                  | :watch                       => (:dwell_on(:watch), "He was the boy's father too.")
  :photograph                  | :letter                      => (:urge(:write), "Write to the boy, if you can't write to the man.")
  :photograph                  | :key                         => (:dwell_on(:key), "You both grew up behind that door.")
  :watch                       | :letter                      => (:urge(:write), "It isn't too late to tell him.")
  :watch                       | :key                         => (:dwell_on(:watch), "Your father would have liked to go home.")
  :letter                      | :key                         => (:urge(:write), "Ask him if the door still sticks.")

  :ticket                      | _                            => (:kindness(second), "Four miles can be a long way. I know.")
  :photograph                  | _                            => (:kindness(second), "They look like nice children.")
  :watch                       | _                            => (:kindness(second), "I'm sorry for your loss.")
  :letter                      | _                            => (:kindness(second), "It's a hard thing to write. Take your time.")
  :key                         | _                            => (:kindness(second), "I come from somewhere too.")
  :toffee or :flower or :shell | :toffee or :flower or :shell => (:kindness(second), "It's all I have on me, and you're welcome to it.")
  _                            | _                            => (:kindness(first), "That makes two of us.")
}
