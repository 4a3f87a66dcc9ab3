# The Guest in Room Twenty

This is a game for the terminal about a friendship without words. You are a hotel housekeeper, with
three spare minutes in the same room every morning. You never meet its guest. You move her things,
leave your own and put back what she has moved, and she replies by rearranging the room overnight.
When she checks out on Sunday, her note tells you what she thought you were saying.

A week takes about a quarter of an hour, isn't saved, and can end in eight ways.

## How the game goes
**Your mornings.** From Monday to Saturday you may move things, or turn them, as by standing the
photograph up or winding the watch. Each thing that you leave different takes one of your minutes,
and putting it back returns the minute. Looking and cleaning are free.

**Her nights.** She sees only the room as you left it. She takes each turn, each new place and each
two things that newly sit together as something that you are saying. In the morning, the game tells
you what she has changed, and what's worth a closer look. Not all of it is a reply, since she may
also move a thing on a whim.

**Her nerve.** She came here for three ventures, which are to ring her brother Col, to sail over to
him and to write to him. Your moves can urge her on, but each step spends some of her nerve, so
advice alone wears her out. Kindness and remembering give it back. The bed shows how much she has.

**Her warmth.** Her warmth is how fond of you she has become. Any harmless change adds a little, but
giving and taking add most. The toffee, the flower and the shell in your apron are gifts that you can
leave for her. As she warms to you, she leaves presents for you to take.

**Slights.** You can also hurt her. A slight is taking back a gift from an earlier day, or binning
anything that you found in the room, except the ticket and the letter. It costs her some warmth and
all her nerve.

**The pawn.** Once she has warmed to you, she may ask you something, by standing a chess pawn on the
tea tray and setting a small scene in each of two places. `look pawn` tells what she seems to be
asking, and what each place would say. Leave the pawn in one of them to answer, which takes a minute.
Only its place counts, and not what it sits with. Moving it anywhere else says "I don't know", except
that binning it is a slight. You needn't answer: she waits two mornings at most, and doesn't hold it
against you.

**Her note.** For each day, the note quotes what she took you to be saying, and tells the outcome,
which is what came of it. If several of one day's sayings came to the same thing, it quotes only the
first. A move or a turn that would then go unmentioned is still told, without its words. It tells an
outcome only once within a day, and from Monday to Friday leaves out one that it has already told.
It always tells Saturday's, since she may have packed her reply before you could see it.

## How to play
Build the game with `stet build`, run `tmp/main`, and type one command on each line. This is how a
week might begin, after the opening. You type what follows each `>`, and the game prints the rest.

    > set the ticket beside the telephone

    You put the ticket beside the telephone. (You have two spare minutes.)

    > leave

    You finish the cleaning, and pull the door to.

    --- Tuesday ---

    Drizzle. You knock, count five, and stand a moment in the doorway. She has
    fought the sheets all night, and can have no courage left.

    Yesterday the ticket was beside the telephone. She has put it on the pillow,
    with the watch. It has been dropped there, by somebody backing away from the
    telephone.

    Yesterday the watch was in the drawer. She has put it on the pillow, with
    the ticket. She seems to have slept with it next to her ear.

    Something new has come: the pawn, on the tea tray.

    She has a new question for you, her first.

    Worth a closer look: the pawn, the telephone and the desk.

    (You have three spare minutes.)

These are the main commands, and `help` lists more.

| Type | To |
|-|-|
| `look`, `look at the telephone` | see the room, or take a closer look at a thing or a place |
| `put the key on the desk` | move a thing |
| `stand the photograph up`, `wind the watch` | turn a thing |
| `leave the toffee on the pillow`, `take the boat` | leave a gift, or take a present |
| `put the ticket back` | take back your own change to it, or else her overnight move |
| `undo` | take back your latest move |
| `leave` | end the morning |
| `read note` | read her note, on Sunday |
| `quit` | give up the game |

The places are the telephone, the pillow, the desk, the windowsill, the tea tray, the drawer, the
suitcase, the wastebasket and your apron. Things are out of view in the last four. A thing can also
go beside another thing, unless that one is in your apron.

Words that the game doesn't know are ignored, so `stand the photograph on the sofa` stands it where
it is. But hiding, throwing, packing, taking or putting away a thing in an unknown place gets
"Where?". You can answer that with just a place or a thing, such as `pillow` or `beside the ticket`.

## Known limits
A line can be misread. The game always says what you did, so `undo` a wrong move before you leave.

### Rules of wording
A few simple rules keep a harmless line from hurting her, and each has its limit.
- **You can ask for a look.** A line that begins with take, get, have or pick, and has the word look,
  peek or glance, is a look at whatever it names first, or else at the room. "One thing at a time"
  still comes first. Only those words count, so `get a view of the flower` still pockets it, and
  `take the flower to look after` is a look.
- **Rubbish isn't taken for the keepsake beside it.** A move, a turn or a putting back gets "Which
  thing?" if a word of place comes before the first thing that it names, even as "it". Those words
  are on, onto, in, into, to, at, by, beside, near, under, behind, against, with, from, off, over,
  round and around, except straight after turn or flip. So `move over the ticket` is refused, while
  `throw away the crumbs beneath the photograph` and `throw away the watch's handkerchief` still bin
  the keepsake.
- **"It" doesn't outlast cleaning.** After a line about cleaning, even a refused one, "it" stands for
  nothing, unless the line names a movable thing first, before any word of place, as `dust the
  photograph` does. Such a line begins with clean, tidy, make, change, wash, empty, dust or vacuum.
  The game knows no others, so after `sweep round the photograph`, "it" is the photograph.
- **Two things are put together in view.** The first thing goes to the second, but if only the second
  is out of view, it's as if you had named them the other way round. If both are, you're refused.
  This needs the word "together", so `put the photograph with the ticket` still follows the ticket
  into the drawer, the suitcase or the wastebasket.

### Other lines that are misread
- The last place named wins, even in an aside, so `put the ticket by the phone just in case` packs it.
- A place that only says where a thing lies is taken as where it's to go, so `take the boat on the
  tray` gets "It's like that already."
- An unknown place after "back" doesn't get "Where?". `put the watch at the back of the wardrobe`
  puts it back, which can undo her move, and she takes that as insisting.
- `set the photograph down on the bedside table` lays it on its face where it is, since the game
  doesn't know that place. She takes that as telling her to stop remembering.
- Turning a thing over to see its back is a turn like any other. It parts or joins the ticket's
  halves, and winds or stops the watch.
- A look at the directory, the pad, the meter, the quilt or the Bible gets "Which thing?", even when
  she has just used it.
- `close the suitcase` gets "That's the hotel's", though it's hers.

### Her replies and her note
- `put X back` can't make amends for yesterday's slight. It bins the thing again, and for a gift that
  you took back, it gets "It's like that already."
- Two belongings that say the same get one reply. If you set the ticket and the key by the telephone,
  she leaves the key there. A whim may move it later, which can pass for a late reply.
- She may pack her reply to Saturday unseen. A look then says only that the thing has gone, and the
  note tells the rest.
- The note can have her make up her mind to ring or to write after she has already done it.
- The note can say that Col knows of her crossing, though she posted the letter before she planned it
  and never rang.
- If you fetch out the letter for its last step, the note says both that she kept it by her and that
  she posted it.

## What's proved
These rules hold for every week that can be played. They begin once a typed line has been read as a
command, and end before anything is put into words. Apart from the rule on asking for a look,
reading the line is only tested, and a misread line can move a thing that you didn't mean to move, as
the limits above show.
- **Only the room counts.** Nothing reaches her until `leave`, which hands over the room as it
  stands. Two mornings that begin alike and end with the same room lead to the same next day, and
  the same note. So undone moves, the order of moves and cleaning mean nothing to her.
- **A move changes just one thing,** the one that it names. Cleaning moves nothing. A look, or a line
  that isn't understood, changes nothing in the room, the guest or your time.
- **Asking for a look can only look.** Words that ask for a look, as above, are read as a look or
  refused. Splitting a line into words, and which thing is looked at, are only tested.
- **Putting two things together moves nothing out of view,** and setting one thing beside another
  never pockets anything. Which lines ask for those, which of the two things moves, and that a fair
  move isn't refused are only tested.
- **You can change your mind.** From Monday to Saturday, `put X back` always restores a thing that
  you have changed that morning. Undoing a move straight away restores the room. That the `undo`
  command does that undoing, and that it can go further back, are only tested.
- **No more than three things are left different in a morning.**
- **She notices all that you did, and nothing else.** She keeps a diary, which you never see, and
  writes her note from it. Each day's page has every turn (such as winding the watch), every two
  things newly together in view, and where each moved thing was put, unless it has joined one of her
  belongings. Of the pawn, it has only the place. There's a note on Sunday, and no sooner.
- **She picks each saying once a day.** Of a page's sayings that she takes to mean the same, she picks
  just the first to quote. If that would leave out a move or a turn, she picks it to tell unquoted.
  Which sayings mean the same is only tested. So is matching each to its moves and turns in the diary.
- **She takes only the answer that you gave.** She takes one just when the pawn stood on the tray for
  that question that morning, and you left it in that answer's place. No question is answered twice.
  Which place means which answer, and what she does about it, are only tested.
- **She asks one question at a time,** in order and once each, and waits two mornings at most. She
  never asks before she's warm enough, on the night of a slight, or on Saturday night.
  That she does ask is only tested. Until Sunday, a morning begins with the pawn on the tray if a
  question is open, and otherwise has no pawn.
- **Nobody steals.** None of her belongings is ever in your apron, and no move or undo takes one out
  of the room. No night takes a thing from your apron or adds one, and nor does checkout.
- **A changed room gets a reply, from Monday to Friday.** By the next morning she has moved
  something or left a trace. That's at least one reply for the room, and not one for each thing.
  That you can tell it from what she'd have done anyway is only tested.
- **A slight leaves her no nerve,** whatever else you did that morning.
- **Giving and taking warm her most.** A night with a slight takes 2 from her warmth toward you. Any
  other adds 2 if one of your gifts has left your apron or one of her presents has gone into it, or
  else 1 if anything changed.

That a changed room gets a reply isn't proved for Saturday. She replies then too, but she packs,
and the reply may leave with her. So Sunday's room can look the same whether or not you changed
anything on Saturday, and then only the note shows that she noticed. A test plays such a week.

## What's only tested
These are tried on generated weeks:
- Every overnight change is found by following just the hints from `look`, even after cleaning and
  moving things. Of a thing that she has packed, you find only that it has gone.
- Her reply to a change made from Monday to Friday reads differently from what you'd have found if
  you had changed nothing, though it may take a closer look.
- She picks up every gift that you leave, whatever it's left with.
- The note tells each move and turn that you left, and what she made of it. Each deed that it credits
  you with is true of that day's room, and so is its list of quiet days.
- Of a day's sayings that come to the same thing, the note quotes just the first, in the diary's order.
- The note tells what came of each saying that it quotes for Saturday, and each outcome once that day.
- The note tells each question, which ones had no answer, and what she did of her own accord.
- Each morning says which question is new, waiting, answered or dropped, and hints at an open one.
- Her nerve, her warmth, her ventures, her presents and her questions follow a plain model of the
  rules.
- If you never move the pawn, all else goes as it would if she never asked.
- Answering "Where?" gives the same reply, and the same game, as the whole line would have.
- Asking for a look gives the same reply, and the same game, as looking.
- If only the second of two things is out of view, putting them together goes as in the other order.
  A thing that's set beside another goes where that one is, unless it's in your apron.
- A week of typed lines runs to its end. No proof rules out a crash.

These are tried on examples:
- A line stands for the right command. One about cleaning only cleans, one about something else
  doesn't leave or quit, and a thing first named after a word of place stays put.
- A thing is sent to the right place, the right lines answer "Where?", and "it" is the right thing,
  after cleaning too.
- A fair move is allowed and does what you asked, `undo` takes it back, and a refusal says why.
- She notices when you put a thing back, or fetch out one that she has put away.
- What she takes a change to mean, what she does with a binned gift, her whims and what the bed shows
  all follow the rules.
- The note has the right ending, signature and postscript, and her farewell fits your answers. All
  eight endings and "With love" can be reached.
- The program prints all that the game says, and the example above runs as shown.

That she has something to say about each change is checked every night as the game runs.

## The code
It's all in src/. `command` reads a line, with the help of its parts in src/command/. `game` carries
that out on a `morning` or gives a `refusal`, and `stay` hands the `room` to the `guest`. She finds
`signs` in it, gives them `meanings`, and makes her `replies` `overnight`, when she also asks her
`questions`. `scenery` and `differences` describe the room, and `ending` and `note` close the week.

`stet prove` proves the claims, and `stet test --scripts` runs the tests. Those that play the game
have a file for each subject, and share the helpers in src/game.tests. NOTES.md has the rules that
must always hold, and the finer ones that aren't given here.
