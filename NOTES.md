# Notes

## Open questions
- The spec gives "a few spare minutes", yet every change has to be discoverable and an undone move
  has to mean nothing. So the minutes limit only how many things are left different (three).
  Looking and cleaning are free, and putting a thing back returns its minute.
- "Puts back" is read two ways, and both hold. Undoing your own move of this morning means nothing.
  Undoing what the guest did overnight changes the room, so she reads it.

## Rules that must always hold
1. She answers only the room as I left it. A move that I undid means nothing, and nor does the order
   of my moves.
2. My cleaning is never taken as a message.
3. I can find everything that changed overnight by looking, and looking costs me nothing.
4. Whatever I leave different, she reads, and the next morning something shows it.
5. Her note tells me what she made of each thing I did, and never credits me with one I didn't do.
6. Nobody steals: her belongings never end up in my apron, and what's in my apron stays there.
