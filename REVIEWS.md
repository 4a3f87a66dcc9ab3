# Reviews

## 2027-01-08, at 6d3c1ac
Each input begins a new game, and semicolons part the typed lines.

### Bugs, worst first
1. **Asking for a look pockets the thing.**
   - Input: `leave flower on sill; leave; take a closer look at the flower; leave`.
   - Right: a look, or a refusal that changes nothing. Looking costs nothing (NOTES.md, rule 3), and
     the game's own hint is "Worth a closer look".
   - Seen: "You put the flower in your apron", for a minute. Unless that's undone it's a slight: she
     has no courage on Wednesday, and the note says "On Tuesday you took back the flower".
     `get a better look at the flower` does the same. `take a closer look at the paper boat` takes
     the boat, and `take a look at the ticket` is refused as stealing.
2. **Throwing away rubbish bins the keepsake beside it.**
   - Input: `wind watch; leave; throw away the damp handkerchief beside the watch; leave`. Tuesday
     has just said that a damp handkerchief lies beside the watch.
   - Right: the watch stays where it is, since the line only says where the handkerchief lies.
     Cleaning is never a message (SPEC.md), and the note never credits me with a thing that I didn't
     do (rule 5). README.md says that unknown words are ignored, but no owner would want this of it.
   - Seen: "You put the watch in the wastebasket". Unless that's undone it's a slight, and the note
     quotes "It's only an old man's watch." `throw away the crumbs of rubber round the photograph`
     bins the photograph, `hide the biscuit behind the photograph` puts it in the drawer, and
     `put a coin beside the ticket; pillow` moves the ticket.
3. **The note has her resolve to do what she has already done.**
   - Input: `throw key away; leave; stand photograph; put letter on tray; leave; put letter back;
     wind watch; leave; put letter back; put key on desk; leave; put pawn on desk; leave; leave;
     read note`.
   - Right: a note that agrees with itself. Once the letter is posted, she can't still be waiting
     for the nerve to write it.
   - Seen: Thursday has "I signed the letter, and went out in the rain and posted it". That night she
     asks whether to ring or write, and Friday has "So I made up my mind to write, as soon as I had
     the nerve." It needs no slight, and ringing has it too: after `put ticket by phone; leave; leave
     toffee on desk; put ticket back; leave; leave shell on desk; put ticket back; put pawn by phone`,
     the note's Wednesday has "We went on until midnight", and then "So I made up my mind to ring, as
     soon as I had the nerve."

### For the owner to decide
These follow README.md or NOTES.md, but could hurt a player.
- **Saturday's answer can be packed unseen.** Wind the watch on Saturday, and she gets out the funeral
  card, but Sunday's `look watch` says only that it has gone. The note tells it. SPEC.md says that
  every overnight change can be discovered by looking.
- **A place that only says where a thing lies is taken as where it's to go.** With the flower by the
  telephone and the boat on the tray, `throw away the flower beside the phone` and `take the boat on
  the tray` each get "It's like that already."
- **An unknown place after "back" undoes her move.** `leave; put the watch at the back of the wardrobe`
  puts it in the drawer, which she reads as insisting. It doesn't ask "Where?".
- **Two belongings that say the same get one answer.** After `put ticket by phone; put key by phone;
  leave`, the key is untouched. NOTES.md says that it stays until you move it, but her whim takes it
  to the windowsill on Tuesday night, which can pass for a late answer.

### Tried, with nothing found
- The six cases of the ticket on repeats, and the open question in NOTES.md, which behaves as it says.
- 5,000 random weeks, each played again with looks, cleaning and undone moves added. The mornings and
  the note were the same both times, and no line was too wide. I read three of them closely.
- 5,000 games of up to 300 jumbled lines, with no crash.
- A line of 30 MB (1 s), bad UTF-8, NUL, CRLF, no final newline, empty and closed input, and the game
  piped into itself.

## 2027-01-08, second review, at 3d1f8ea
This one looked at "it" from line to line, pairs, turns, Sunday and the endings. Inputs are as above.

### Bugs, worst first
1. **After cleaning, "it" moves or bins a keepsake from an earlier line.**
   - Input: `look at the photograph; tidy up the rubbish; throw it away; leave`.
   - Right: "Which thing?", as after `wash the cup`. "It" is the thing that I last spoke of, and is
     nothing after a line about the hotel's things (NOTES.md). Cleaning is never a message (SPEC.md).
   - Seen: the room is cleaned, and then "You put the photograph in the wastebasket". Unless that's
     undone it's a slight, and the note quotes "Those children are gone. Stop moping." After four
     `leave`s, `look letter` says that the Bible is on top of it. Then `dust the Bible; put it back`
     moves the letter to the desk, and she starts to write.
2. **Putting two gifts together takes one back.**
   - Input: `leave flower on sill; leave; put the flower and the shell together; leave`.
   - Right: the shell joins the flower, as `put the shell and the flower together` has it, or else a
     refusal. Things in the apron don't sit together (NOTES.md), so pocketing can't be what was asked.
   - Seen: "You put the flower in your apron". Unless that's undone it's a slight: she has no courage
     on Wednesday, and the note quotes "I didn't mean you to keep that." On Monday, `put the
     photograph and the watch together` puts the photograph in the drawer, where they make no pair.
3. **Her answer to Saturday can be in neither the room nor the note.**
   - Input: `put ticket by phone; leave; put ticket back; leave; leave; leave; leave; put key by phone;
     leave; look key; look phone; read note`.
   - Right: the note says that she hadn't the nerve to ring on Saturday, as it does without Tuesday's
     move. When she packs her answer, "the note tells the rest", and "each day stands alone" (NOTES.md).
   - Seen: the looks say only that the key has gone. The note's Saturday stops at "Ask him if you may
     come in", with nothing on what came of it. In 182 of 4,000 random weeks, Saturday had one saying
     and no outcome. A test in src/note.tests expects a repeated outcome to be left out, but neither
     README.md nor NOTES.md gives that rule.
4. **Setting the photograph down somewhere lays it on its face.**
   - Input: `stand photograph; leave; set the photograph down on the bedside table; leave`. The game
     itself says that the telephone sits on the bedside table.
   - Right: a move to the telephone, or "Where?", as without "down". `set the photograph down by the
     telephone` moves it and leaves it standing.
   - Seen: "You lay the photograph on its face", where it is. She puts it away, and the note quotes
     "That's enough remembering for now."
5. **Looks at things that she has just used aren't understood** (minor).
   - Input: `put ticket by phone; leave; look phone; look at the directory; read the pad`. The look at
     the telephone has just described both.
   - Right: a look at the whole room, as for any of the hotel's things that she may have used (NOTES.md).
   - Seen: "Which thing?". The meter, the quilt and the Bible get the same.

### For the owner to decide
- **The last place named wins, even in an aside.** `put the ticket by the phone just in case` packs it
  in the suitcase, which says "You're allowed to go home". `put the ticket beside the telephone by the
  bed` and `stand the photograph on the desk facing the bed` each use the pillow.
- **Turning a thing over to see its back is a message.** After `put ticket on sill; leave`, she has
  pencilled on its back. `turn the ticket over` parts the halves, which says "Don't go". `turn the
  watch over` winds or stops it.
- **`put X back` can't make amends next day.** `throw photograph away; leave; put photograph back` bins
  it again. The day after taking back the flower, `put flower back` gets "It's like that already."
- **Col can know of a crossing that she hadn't planned when she wrote.** If she posts the letter on
  Wednesday, first looks up the sailings on Thursday and never rings, the note still has "I am going
  over on the 9.40, and Col knows it".
- **Two slips of wording.** Rescuing the letter for its last step gives "I kept the letter by me" and
  "posted it" for one night. `close the suitcase` gets "That's the hotel's", though it's hers.

### Tried, with nothing found
- 4,000 random weeks, checked from the printed text alone. Each thing that changed in view overnight
  was named on arrival, and each "Yesterday… She has put it…" fitted both rooms. No present was lost by
  Sunday, and the ending fitted the ventures that the note says she finished.
- 200,000 moves in one morning and as many undos (0.6 s, 54 MB), after which she had noticed nothing.
- A terminal and an open pipe: a line is answered before the next is sent, and Ctrl-D exits with 0.
