# Notes

## Open questions
None.

## Rules that must always hold
1. She answers only the room as I left it. A move that I undid means nothing, and nor does the order
   of my moves.
2. My cleaning is never taken as a message.
3. I can find everything that changed overnight by looking, and looking costs me nothing.
4. Whatever I leave different, she reads, and the next morning something shows it. On Sunday that may
   be her note alone.
5. Her note tells me what she made of each thing I did, and never credits me with one I didn't do.
6. Nobody steals: her belongings never end up in my apron, and what's in my apron stays there.
7. Throwing away something that she has kept always hurts her, unless I take the move back before I
   leave. The ticket and the letter are exceptions.
8. Answering "Where?" does exactly what the whole line would have done, and the question itself
   changes nothing.
9. She acts only on an answer that I left for a question that I could see that morning, and no
   question is answered twice.
10. If I never move the pawn, every other thing, her nerve, her warmth and the ending go exactly as
    they would if she never asked.
11. Her note never quotes two sayings for one day that come to the same thing.
12. Asking for a look never changes the room or costs a minute.
13. Putting two things together never takes either out of view, unless I name the place.
14. Her note tells what came of everything that it quotes for Saturday.

## Other rules
- Nothing is random: the same week always gets the same answers.
- The three spare minutes limit only how many things are left different. Looking and cleaning are
  free, and putting a thing back returns its minute.
- Undoing what she did overnight changes the room, so it's a message.
- She may pack her answer to Saturday. Looking then shows only that the thing has gone, and the note
  tells the rest.
- Each gift gets an answer of its own, but two belongings that say the same get one. Set the ticket
  and the key by the telephone, and her answer leaves the key there, though a later whim may move it.
- It may take the hinted closer look to tell an answer from a whim.
- Two things sit together if they're in the same place in view, so not in the drawer or your apron.
  She reads every pair that sits together and didn't that morning. A thing that joins a belonging
  isn't read by its place too, unless it's at the telephone or has been put back.
- `put X back` takes back this morning's change to X. If there's none, it returns X to where it was
  yesterday, which she reads as insisting. Fetching out what she has just put away is a rescue.
- She has three ventures: ringing her brother, sailing and writing. Each takes three steps, and she
  faces one in a night (or two, as below), the one that's furthest on first. A step spends one nerve.
  With none, she hides the thing that asked her. So, urged to two that she can face, with the nerve
  for one, she hides the thing that asked for the second.
- She starts with one nerve, and holds three at most. Leaving or moving a gift, taking or moving a
  present, a rescue, sleeping on a thing, or dwelling on the photograph, the watch or the key gives
  one. A slight takes it all, including what that morning gave, so she takes no step that night.
- A slight is binning the photograph, the watch, the key, the pawn, a present, or a gift that was in
  the room that morning. So is taking back a gift on a later day.
- She puts a gift that she had kept, and you binned, in the drawer. One that began the morning in your
  apron is a kindness even in the bin, and even if you had taken it back on an earlier day.
- A night's warmth is -2 if there was a slight. Otherwise it's 2 if a gift has come out of your apron
  or a present has gone into it, between the room as found and as left, and 1 for any other message.
  A thing that changes hands again is worth 2 again. She leaves a present at 2, 5 and 8, one in a
  night, and warmth sets how she signs the note.
- From Monday to Friday night she may also move one thing unprompted, even if you've said nothing.
- Finished ventures decide the ending. With none, being told three times to let things be ends the
  week at peace.
- Two sayings come to the same thing if they urge the same venture, tell her to dwell on, hold on to
  or let be the same thing, or are a kindness with the same gift or present. The note gives only the
  first of them in that day's diary, whatever was said on other days.
- The note tells what came of each saying that it quotes, but an outcome only once within a day. From
  Monday to Friday it leaves out one that it has already told, since the room showed it. For Saturday
  it tells it again, in the same words.
- A later saying goes, deed and words alike, unless a move or a turn of mine would then go untold.
  Then its deed follows the first saying, unquoted: "I thought you meant the same when you…". Moving
  a thing and turning it are two things done. A move is told by any one of its place, its rescue or a
  pair that it made.
- The hotel's own things can't be arranged. A look at the chair, the lamp, the door, the carpet, the
  floor, the kettle, the pen, the trolley or the curtains is a look at the whole room. One that the
  game doesn't know by name, such as the directory, gets "Which thing?".
- Chores left undone are done as you leave.
- On Sunday you can look, clean and take her presents, but not arrange. Leaving shows the note if
  you haven't read it. The end of input or `quit` stops the game with no note, and exit code 0.
- `leave`, `quit` (or `exit`) and `undo` can't be taken back, so a line that names anything else,
  such as `exit the bathroom` or `undo the ticket`, does none of them.
- "It" is the thing that you last spoke of, even in a line that was refused. After a line about a
  place or the hotel's things, or one that isn't understood and names nothing, it's nothing. So it is
  after cleaning, unless the line names a movable thing first, before any word of place. Moving it
  then gets "Which thing?", whatever else the line names, and it's still nothing afterward.
- `dust it` names a thing as `dust the photograph` does, so "it" is kept. But an "it" that only comes
  after "and" or "then", as in `tidy up the rubbish and bin it`, names nothing that's cleaned.
- `take a look at the rubbish`, or at anything else unknown, shows the room and leaves "it" as nothing.
- A move whose first name is a place or one of the hotel's things gets "That's the hotel's", as
  `put the cup beside the key` and `put a coin on the desk` do. But if a word of place comes before
  that name and a movable thing after it, it gets "Which thing?".
- Any move to another thing that says "together" puts the two together, whatever its verb. But in
  `put the halves together beside the key`, or `put the flower together with the shell beside the
  key`, the key names the place. If the two are taken the other way round, "it" is then the second.
- A move goes to the last place or thing that its line names, leaving out any that comes after
  "from", "off", "out of", "instead of" or "not".
- With no known destination, hiding and putting away use the drawer, throwing the wastebasket,
  packing the suitcase and taking the apron. But they ask "Where?" if the thing is followed anywhere
  by on, onto, in, into, to, at, by, beside, near, under, behind or against, unless that word only
  says where the thing comes from, as in `from beside the phone`. A line with "from" is never read
  as putting away.
- Straight after "Where?", a line that is only one place or thing finishes the move. It may begin with
  one of those twelve words, "with" or "next to", and then "the". "My apron" counts, and the cup
  stands for the tray, but "it", the note and the hotel's other things aren't answers. A line with no
  words keeps the question open, and any other drops it. After an answer, "it" is the moved thing.

### The pawn
- She has three questions, asked once each and in order, at a warmth of 1, 4 and 6. At the end of a
  night from Monday to Friday she asks the next, unless she was slighted that night or one is open.
- While a question is open, each morning has the pawn on the tray and a scene at each of its two
  places, and the hints name all three. Otherwise the pawn is out of the room.
- An answer closes its question, even on a morning with a slight. Otherwise she drops it after its
  second morning, or at checkout, with no penalty. The next may come that same night.
- Moving the pawn takes a minute and is a message, but only its place counts: it makes no pairs,
  rescues or insisting, and takes up no room when she sets things down. In the bin it closes the
  question, and she asks no more. Any other place that isn't an answer says "I don't know", which
  gives no nerve and no more time.
- Should she ring Col, or write? The telephone says ring and the desk write, and that venture becomes
  her resolve.
- Was it her fault? The pillow says no, and her nerve becomes 3 before any step, unless there's a
  slight. The windowsill says yes, which takes all her nerve as a slight does, but isn't one. From
  the next night on she can then face two different ventures in a night, each for a nerve.
- Should she come back? The drawer says yes: the pawn is there on Sunday, still hers, and the game
  closes with April's register. The suitcase says goodbye, and it closes with a postcard.
- From the night that she has a resolve until it's finished, she takes its next step unprompted, for
  one nerve, after any venture that you urged. It counts toward those that she can face that night,
  and no venture gets two steps. She skips it, and hides nothing, if she has no nerve or that morning
  told her to let something be, even a stamped ticket.
- An unprompted step leaves its usual traces, with a remark that she needed no urging. It counts
  toward the ending and gives no warmth. Unprompted ringing moves nothing.
- A letter that she has just posted stays posted, even if it also asked for her second venture.
- The note tells each question and each unprompted step after the day of its night, and neither stops
  a day from being quiet. Her farewell, and what she leaves on the tray, never contradict an answer.
