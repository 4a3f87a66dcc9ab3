// Where the guest goes on Sunday.
import ./guest { Guest }
import ./meanings { Venture }
import ./questions { Answer, Questions }
import ./room { Room, last_chapter }

// `sight` is what she leaves on the tea tray, and `farewell` is how her note ends.
pub table Ending | meets_brother: Bool | sight: Str                               | farewell: Str {
  expected       | true                | "Her tea was standing undrunk. She can't have been able to sit still." | "I am going over on the 9.40, and Col knows it. If you look out of the window now, you may see a small boat with a frightened old woman on it. There will be somebody on the jetty."
  unannounced    | true                | "She had taken all the biscuits, as one does for a voyage." | "I am going over on the 9.40. Col has no idea. He may shut the door on me, but I have the key to the back."
  visited        | true                | "Both cups had been used, and one of them had had three sugars." | "I never did get on the boat. Col said that it goes in both directions, and he came over on the early one. He is carrying my case down now, and complaining of the weight."
  posted         | false               | "A forwarding address had been printed on the tea card, very clearly, twice." | "I am going home by the train, to be there when the post comes. He may not answer. But it is said now, and he has it, and I can put it down."
  at_peace       | false               | "She had had a second cup, and taken her time over it." | "I am going home by the train. Everybody has told me what I ought to do, and you are the only one who told me that I needn't. The island will keep. If I come again, it will be because I want to."
  begun          | false               | "A hotel brochure had gone from the tray, the one with next spring's rates." | "I am going home by the train, with nothing finished. But I came with nothing begun. I have asked at the desk whether Twenty is free in April."
  unmoved        | false               | "The cup had been rinsed, to save you the trouble." | "I am going home by the train. I didn't cross, or ring, or write. It's odd to have been in a room for a week with the same five objects, and to feel that I have been somewhere."
  unspoken       | false               | "A coin had been left under the saucer." | "Thank you for keeping the room so nicely. Everything was always exactly where I had left it, so I don't suppose that you were saying anything. Once or twice I moved something myself, to see. It was a silly idea. I am going home by the train."
}

const times_to_be_at_peace = 3

pub fn of(guest: Guest, room: Room) -> Ending {
  if guest.diary.all(readings => readings.is_empty()) { return :unspoken }

  sails = guest.steps_taken(:sail, room) == last_chapter
  has_spoken = guest.steps_taken(:ring, room) == last_chapter
  has_posted = guest.steps_taken(:write, room) == last_chapter
  if sails {
    return if has_spoken or has_posted { :expected } else { :unannounced }
  }

  if has_spoken { return :visited }
  if has_posted { return :posted }
  if guest.times_let_be >= times_to_be_at_peace { return :at_peace }
  if Venture.all.any(venture => guest.steps_taken(venture, room) > 0) { :begun } else { :unmoved }
}

// The usual brochure would contradict a goodbye.
pub fn Ending.sight_after(self, questions: Questions) -> Text {
  if self == :begun and questions.has_answer(:goodbye) {
    "The room key had been laid in the middle of the tray, with its tag tucked under."
  } else {
    @sight
  }
}

// Two of the usual farewells could contradict an answer.
pub fn Ending.farewell_after(self, questions: Questions) -> Text {
  match self {
    :begun if questions.has_answer(:goodbye) => "I am going home by the train, with nothing finished. But I came with nothing begun, and the rest I can do from my own kitchen."
    :at_peace if Answer.all.any(answer => questions.has_answer(answer)) => "I am going home by the train. You answered when I asked, and I shan't forget what you said. But you are also the only one who told me that a thing can be let be. The island will keep."
    else => @farewell
  }
}

// What the housekeeper hears of her afterward. It's empty unless the last question was answered.
pub fn epilogue(questions: Questions) -> Text {
  match questions.status(:coming_back) {
    :answered(:come_back) => "In April you stop at the front desk, and turn the register round. There she is, against Twenty: Isobel Marwick. You go up and dust the pawn."
    :answered(:goodbye) => "Some weeks later a postcard comes, for Whoever Does Room Twenty. There is no message, only a pencil drawing of a pawn that has reached the far side of the board."
    else => ""
  }
}
