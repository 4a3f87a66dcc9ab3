# Notes

## Rules that must always hold
1. She replies only to the room as you left it. A move that you undid means nothing, and nor does the
   order of your moves.
2. Your cleaning is never taken as a message.
3. You can find everything that changed overnight by looking. Looking, or asking for a look, never
   changes the room or costs a minute.
4. Whatever you leave different, she reads, and the next morning something shows it. On Sunday that
   may be her note alone.
5. Her note tells what she made of each thing that you did, and never credits you with one that you
   didn't do. It never quotes two sayings for one day that come to the same thing, and it tells what
   came of everything that it quotes for Saturday.
6. Nobody steals: her belongings never end up in your apron, and what's in your apron stays there.
7. Throwing away something that she has kept always hurts her, unless you take the move back before
   you leave. The ticket and the letter are exceptions.
8. Answering "Where?" does exactly what the whole line would have done, and the question itself
   changes nothing.
9. She acts only on an answer that you left for a question that you could see that morning, and no
   question is answered twice.
10. If you never move the pawn, every other thing, her nerve, her warmth and the ending go exactly as
    they would if she never asked.
11. Putting two things together never takes either out of view, unless you name the place.

## Other rules

### The week
- Nothing is random: the same week always gets the same replies.
- The hotel's own things can't be arranged. A look at the chair, the lamp, the door, the carpet, the
  floor, the kettle, the pen, the trolley or the curtains is a look at the whole room. That isn't so
  of the ones that the game doesn't know by name.
- Chores left undone are done as you leave.
- On Sunday you can look, clean and take her presents, but not arrange. Leaving shows the note if
  you haven't read it.
- The end of input or `quit` stops the game with no note, and exit code 0.

### Reading a line
- `leave`, `quit` (or `exit`) and `undo` can't be taken back, so a line that names anything else,
  such as `exit the bathroom` or `undo the ticket`, does none of them.
- "It" is the thing that you last spoke of, even in a line that was refused. If two things were put
  together the other way round, it's the second. It's nothing after a line about a place or the
  hotel's things, one that isn't understood and names nothing, or one that asks for a look at
  something unknown, such as `take a look at the rubbish`, which shows the room. In a line about
  cleaning, "it" names a thing as a noun would, unless it only comes after "and" or "then". So
  `dust it` keeps "it", and `tidy up the rubbish and bin it` doesn't. Moving an "it" that's nothing
  gets "Which thing?", whatever else the line names, and it's still nothing afterward.
- A move whose first name is a place or one of the hotel's things gets "That's the hotel's", as
  `put the cup beside the key` and `put a coin on the desk` do. But if a word of place comes before
  that name and a movable thing after it, it gets "Which thing?".
- Any move to another thing that says "together" puts the two together, whatever its verb. But in
  `put the halves together beside the key`, or `put the flower together with the shell beside the
  key`, the key names the place.
- A move goes to the last place or thing that its line names, leaving out any that comes after
  "from", "off", "out of", "instead of" or "not".
- With no known destination, hiding and putting away use the drawer, throwing the wastebasket,
  packing the suitcase and taking the apron. But they ask "Where?" if the thing is followed anywhere
  by on, onto, in, into, to, at, by, beside, near, under, behind or against, unless that word only
  says where the thing comes from, as in `from beside the phone`. A line with "from" is never read
  as putting away.
- Straight after "Where?", a line that is only one place or thing finishes the move. It may begin with
  one of those twelve words, "with" or "next to", and then "the". "My apron" counts, and the cup
  stands for the tray, but "it", the note and the hotel's other things don't count. A line with no
  words keeps the question open, and any other drops it. Once the move is finished, "it" is the thing
  that was moved.

### What she reads, and how she replies
- Two things sit together if they're in the same place in view. She reads every pair that sits
  together and didn't that morning. A thing that joins a belonging isn't read by its place too,
  unless it's at the telephone or has been put back.
- Returning a thing to where it was yesterday is insisting. Fetching out what she has just put away
  is a rescue. Both change the room, so both are messages.
- Each gift gets a reply of its own.
- A whim moves one thing, on a night from Monday to Friday, even if you've said nothing. It may take
  the hinted closer look to tell it from a reply.
- Each venture takes three steps, and she faces one in a night (or two, as below), the one that's
  furthest on first. A step spends one nerve. With none, she hides the thing that asked her. So, urged
  to two that she can face, with the nerve for one, she hides the thing that asked for the second.
  But a letter that she has just posted stays posted.
- She starts with one nerve, and holds three at most. Leaving or moving a gift, taking or moving a
  present, a rescue, sleeping on a thing, or dwelling on the photograph, the watch or the key gives
  one.
- A slight also takes the nerve that its morning gave, so she takes no step that night. She puts a
  gift that she had kept, and you binned, in the drawer. One that began the morning in your apron is
  a kindness even in the bin, and even if you had taken it back on an earlier day.
- Warmth goes by the room as found and as left, so a thing that changes hands again on a later day is
  worth 2 again. She leaves a present at a warmth of 2, 5 and 8, one in a night, and her warmth sets
  how she signs the note.

### The pawn
- She has three questions, which need a warmth of 1, 4 and 6. At the end of a night from Monday to
  Friday she asks the next, unless she was slighted that night or one is open.
- While a question is open, each morning has a scene at each of its two places, and the hints name
  those and the pawn.
- An answer closes its question, even on a morning with a slight. Otherwise she drops it after its
  second morning, or at checkout. The next may come that same night.
- Moving the pawn is a message, but it makes no rescues or insisting, and the pawn takes up no room
  when she sets things down. In the bin it closes the question, and she asks no more. "I don't know"
  gives no nerve and no more time.
- Should she ring Col, or write? The telephone says ring and the desk write, and that venture becomes
  her resolve.
- Was it her fault? The pillow says no, and her nerve becomes 3 before any step, unless there's a
  slight. The windowsill says yes, which takes all her nerve as a slight does, but isn't one. From
  the next night on she can then face two different ventures in a night, each for a nerve.
- Should she come back? The drawer says yes: the pawn is there on Sunday, still hers, and the game
  closes with April's register. The suitcase says goodbye, and it closes with a postcard.
- From the night that she has a resolve until it's finished, she takes its next step unprompted, for
  one nerve, after any venture that you urged. It counts toward those that she can face that night,
  and no venture gets two steps. She skips it, and hides nothing, if she has no nerve or that morning
  told her to let something be, even a stamped ticket.
- An unprompted step leaves its usual traces, with a remark that she needed no urging. It counts
  toward the ending and gives no warmth. Unprompted ringing moves nothing.

### The note and the ending
- Two sayings come to the same thing if they urge the same venture, tell her to dwell on, hold on to
  or let be the same thing, or are a kindness with the same gift or present. The one that's quoted is
  the first in that day's diary, whatever was said on other days. A later one goes, deed and words
  alike, unless a move or a turn would then go untold. Then its deed follows the first saying: "I
  thought you meant the same when you…". Moving a thing and turning it are two things done, and a
  move is told by any one of its place, its rescue or a pair that it made.
- The note tells each question and each unprompted step after the day of its night, and neither stops
  a day from being quiet.
- Finished ventures decide the ending. With none, being told three times to let things be ends the
  week at peace. Her farewell, and what she leaves on the tray, never contradict an answer.
