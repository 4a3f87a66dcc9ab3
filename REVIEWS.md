# Reviews

## 2027-01-08, at 6d3c1ac
Each input begins a new game, and semicolons part the typed lines.

### Bugs, worst first
1. **Asking for a look pockets the thing.**
   - Input: `leave flower on sill; leave; take a closer look at the flower; leave`.
   - Right: a look, or a refusal that changes nothing. Looking costs nothing (NOTES.md, rule 3), and
     the game's own hint is "Worth a closer look".
   - Seen: "You put the flower in your apron", for a minute. Unless that's undone it's a slight: she
     has no courage on Wednesday, and the note says "On Tuesday you took back the flower".
     `get a better look at the flower` does the same. `take a closer look at the paper boat` takes
     the boat, and `take a look at the ticket` is refused as stealing.
2. **Throwing away rubbish bins the keepsake beside it.**
   - Input: `wind watch; leave; throw away the damp handkerchief beside the watch; leave`. Tuesday
     has just said that a damp handkerchief lies beside the watch.
   - Right: the watch stays where it is, since the line only says where the handkerchief lies.
     Cleaning is never a message (SPEC.md), and the note never credits me with a thing that I didn't
     do (rule 5). README.md says that unknown words are ignored, but no owner would want this of it.
   - Seen: "You put the watch in the wastebasket". Unless that's undone it's a slight, and the note
     quotes "It's only an old man's watch." `throw away the crumbs of rubber round the photograph`
     bins the photograph, `hide the biscuit behind the photograph` puts it in the drawer, and
     `put a coin beside the ticket; pillow` moves the ticket.
3. **The note has her resolve to do what she has already done.**
   - Input: `throw key away; leave; stand photograph; put letter on tray; leave; put letter back;
     wind watch; leave; put letter back; put key on desk; leave; put pawn on desk; leave; leave;
     read note`.
   - Right: a note that agrees with itself. Once the letter is posted, she can't still be waiting
     for the nerve to write it.
   - Seen: Thursday has "I signed the letter, and went out in the rain and posted it". That night she
     asks whether to ring or write, and Friday has "So I made up my mind to write, as soon as I had
     the nerve." It needs no slight, and ringing has it too: after `put ticket by phone; leave; leave
     toffee on desk; put ticket back; leave; leave shell on desk; put ticket back; put pawn by phone`,
     the note's Wednesday has "We went on until midnight", and then "So I made up my mind to ring, as
     soon as I had the nerve."

### For the owner to decide
These follow README.md or NOTES.md, but could hurt a player.
- **Saturday's answer can be packed unseen.** Wind the watch on Saturday, and she gets out the funeral
  card, but Sunday's `look watch` says only that it has gone. The note tells it. SPEC.md says that
  every overnight change can be discovered by looking.
- **A place that only says where a thing lies is taken as where it's to go.** With the flower by the
  telephone and the boat on the tray, `throw away the flower beside the phone` and `take the boat on
  the tray` each get "It's like that already."
- **An unknown place after "back" undoes her move.** `leave; put the watch at the back of the wardrobe`
  puts it in the drawer, which she reads as insisting. It doesn't ask "Where?".
- **Two belongings that say the same get one answer.** After `put ticket by phone; put key by phone;
  leave`, the key is untouched. NOTES.md says that it stays until you move it, but her whim takes it
  to the windowsill on Tuesday night, which can pass for a late answer.

### Tried, with nothing found
- The six cases of the ticket on repeats, and the open question in NOTES.md, which behaves as it says.
- 5,000 random weeks, each played again with looks, cleaning and undone moves added. The mornings and
  the note were the same both times, and no line was too wide. I read three of them closely.
- 5,000 games of up to 300 jumbled lines, with no crash.
- A line of 30 MB (1 s), bad UTF-8, NUL, CRLF, no final newline, empty and closed input, and the game
  piped into itself.
