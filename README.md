# The Guest in Room Twenty

A game for the terminal. You are a hotel housekeeper with three spare minutes in the same room every
morning, from Monday until the guest checks out on Sunday. You never meet her. You move her things,
leave your own and put back what she has moved, and she answers overnight. At checkout, her note
tells you what she thought you were saying. A week takes about a quarter of an hour, isn't saved,
and can end in eight ways.

## Playing
Build it with `stet build`, and run `tmp/main`. Type one command on each line:

    look at the ticket
    set the ticket beside the telephone
    stand the photograph up
    leave
    look at the telephone
    put the ticket back
    help

The places are the telephone, the pillow, the desk, the windowsill, the tea tray, the drawer, the
suitcase, the wastebasket and your apron. A thing can also go beside another thing. Words that the
game doesn't know are ignored, so `stand the photograph on the sofa` stands it where it is. But
hiding, throwing, packing, taking or putting away a thing in an unknown place gets "Where?". You can
answer that with just a place or a thing, such as `pillow` or `beside the ticket`.

A few simple rules keep a harmless line from hurting her, and each has its limit.
- **Asking for a look.** A line that begins with take, get, have or pick, and has the word look, peek
  or glance, is a look at whatever it names first, or else at the room. "One thing at a time" still
  comes first. Only those words count, so `get a view of the flower` still pockets it, and `take the
  flower to look after` is a look.
- **Rubbish beside a keepsake.** A move, a turn or a putting back gets "Which thing?" if a word of
  place comes before the first thing that it names, even as "it". Those words are on, onto, in, into,
  to, at, by, beside, near, under, behind, against, with, from, off, over, round and around, except
  straight after turn or flip. So `move over the ticket` is refused, while `throw away the crumbs
  beneath the photograph` and `throw away the watch's handkerchief` still bin the keepsake.
- **"It" after cleaning.** After a line about cleaning, even a refused one, "it" stands for nothing,
  unless the line names a movable thing first, before any word of place, as `dust the photograph`
  does. Such a line begins with clean, tidy, make, change, wash, empty, dust or vacuum. The game knows
  no others, so after `sweep round the photograph`, "it" is the photograph.
- **Putting two things together.** Things are out of view in the drawer, the suitcase, the wastebasket
  and your apron. The first thing goes to the second, but if only the second is out of view, it's as
  if you had named them the other way round. If both are, you're refused. Nothing can be set beside a
  thing in your apron. The rest needs the word "together", so `put the photograph with the ticket`
  still follows the ticket into the drawer, the suitcase or the wastebasket.

Advice alone wears her out, and the bed shows how much courage she has left.

Once she has warmed to you, she may ask you something, by standing a chess pawn on the tea tray and
setting a small scene in each of two places. `look pawn` tells what she seems to be asking, and what
each place would say. Leave the pawn in one of them to answer, which takes a minute. Only its place
counts, and not what it sits with. Moving it anywhere else says "I don't know", except that binning
it is rude. You needn't answer: she waits two mornings at most, and doesn't hold it against you.

If several things that you said on one day came to the same thing, her note quotes only the first. A
move or a turn that would then go unmentioned is still told, without its words.

The note always tells what came of Saturday's sayings, since she may have packed her answer. It tells
an outcome only once within a day, and from Monday to Friday leaves out one that it has already told.

## What's proved
These rules hold for every week that can be played. They begin once a typed line has been read as a
command, and end before anything is put into words. Apart from the rule on asking for a look,
reading the line is only tested, and a misread line can move a thing that you didn't mean to move, as
the limits above show.
- **Only the room counts.** Nothing reaches her until `leave`, which hands over the room as it
  stands. Two mornings that begin alike and end with the same room lead to the same next day, and
  the same note. So undone moves, the order of moves and cleaning mean nothing to her.
- **A move changes just one thing,** the one that it names. Cleaning moves nothing. A look, or a line
  that isn't understood, changes nothing in the room, the guest or your time.
- **Asking for a look can only look.** Words that ask for a look, as above, are read as a look or
  refused. Splitting a line into words, and which thing is looked at, are only tested.
- **Putting two things together moves nothing out of view,** and setting one thing beside another
  never pockets anything. Which lines ask for those, which of the two things moves, and that a fair
  move isn't refused are only tested.
- **You can change your mind.** From Monday to Saturday, `put X back` always restores a thing that
  you have changed that morning.
- **No more than three things are left different in a morning.**
- **She notices all that you did, and nothing else.** She keeps a diary, which you never see, and
  writes her note from it. Each day's page has every turn (such as winding the watch), every two
  things newly together in view, and where each moved thing was put, unless it has joined one of her
  belongings. Of the pawn, it has only the place. There's a note on Sunday, and no sooner.
- **She picks each saying once a day.** Of a page's sayings that she takes to mean the same, she picks
  just the first to quote. If that would leave out a move or a turn, she picks it to tell unquoted.
  Which sayings mean the same is only tested. So is matching each to its moves and turns in the diary.
- **She takes only the answer that you gave.** She takes one just when the pawn stood on the tray for
  that question that morning, and you left it in that answer's place. No question is answered twice.
  Which place means which answer, and what she does about it, are only tested.
- **She asks one question at a time,** in order and once each, and waits two mornings at most. She
  never asks before she's warm enough, on the night of a slight (see below), or on Saturday night.
  That she does ask is only tested. Until Sunday, a morning begins with the pawn on the tray if a
  question is open, and otherwise has no pawn.
- **Nobody steals.** None of her belongings is ever in your apron, and no move or undo takes one out
  of the room. No night takes a thing from your apron or adds one, and nor does checkout.
- **A changed room gets an answer, from Monday to Friday.** By the next morning she has moved
  something or left a trace. That's at least one answer for the room, and not one for each thing.
  That you can tell it from what she'd have done anyway is only tested.
- **A slight leaves her no courage,** whatever else you did that morning. A slight is taking back a
  gift from an earlier day, or binning anything that you found in the room, except the ticket and the
  letter.
- **Giving and taking warm her most.** A night with a slight takes 2 from her warmth toward you. Any
  other adds 2 if one of your gifts has left your apron or one of her presents has gone into it, or
  else 1 if anything changed.

That a changed room gets an answer isn't proved for Saturday. She answers then too, but she packs,
and the answer may leave with her. So Sunday's room can look the same whether or not you changed
anything on Saturday, and then only the note shows that she noticed. A test plays such a week.

## What's only tested
These are tried on generated weeks:
- Every overnight change is found by following just the hints from `look`, even after cleaning and
  moving things. Of a thing that she has packed, you find only that it has gone.
- Her answer to a change made from Monday to Friday reads differently from what you'd have found if
  you had changed nothing, though it may take a closer look.
- She picks up every gift that you leave, whatever it's left with.
- The note tells each move and turn that you left, and what she made of it. Each deed that it credits
  you with is true of that day's room, and so is its list of quiet days.
- Of a day's sayings that come to the same thing, the note quotes just the first, in the diary's order.
- The note tells what came of each saying that it quotes for Saturday, and each outcome once that day.
- The note tells each question, which ones had no answer, and what she did of her own accord.
- Each morning says which question is new, waiting, answered or dropped, and hints at an open one.
- Her courage, her warmth, her ventures, her presents and her questions follow a plain model of the
  rules.
- If you never move the pawn, all else goes as it would if she never asked.
- Answering "Where?" gives the same reply, and the same game, as the whole line would have.
- Asking for a look gives the same reply, and the same game, as looking.
- If only the second of two things is out of view, putting them together goes as in the other order.
  A thing that's set beside another goes where that one is, unless it's in your apron.
- A week of typed lines runs to its end. No proof rules out a crash.

Examples test which command a line stands for: that a line about cleaning only cleans, that a line
about something else doesn't leave or quit, that a thing first named after a word of place stays
put, where a thing is sent, which lines answer "Where?", and which thing "it" is, after cleaning
too. They also test that a fair move is allowed and does what you asked, `undo`, that she notices a
rescue or a putting back, what she takes a sign to mean, what she does with a binned gift, her whims,
what the bed shows, the choice of ending, signature and postscript, how your answers bear on her
farewell, that all eight endings and "With love" can be reached, and what the program prints.

That she has something to say about each sign is checked every night as the game runs.

## The code
It's all in src/. `command` reads a line, `game` carries it out on a `morning`, and `stay` hands the
`room` to the `guest`. She finds `signs` in it, gives them `meanings`, and makes her `replies`
`overnight`, when she also asks her `questions`. `scenery` and `differences` describe the room, and
`ending` and `note` close the week.
