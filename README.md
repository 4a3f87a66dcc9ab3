# The Guest in Room Twenty

A game for the terminal. You are a hotel housekeeper with three spare minutes in the same room every
morning, from Monday until the guest checks out on Sunday. You never meet her. You move her things,
leave your own and put back what she has moved, and she answers overnight. At checkout, her note
tells you what she thought you were saying. A week takes about a quarter of an hour, isn't saved,
and can end in eight ways.

## Playing
Build it with `stet build`, and run `tmp/main`. Type one command on each line:

    look at the ticket
    set the ticket beside the telephone
    stand the photograph up
    leave
    look at the telephone
    put the ticket back
    help

Advice alone wears her out, and the bed shows how much courage she has left.

## What's proved
- Two mornings that begin alike and end with the same room lead to the same next day, and the same
  note. So undone moves, the order of moves and cleaning mean nothing to her.
- A cleaning command moves nothing, and a look changes nothing in the room, the guest or your time.
  Undoing a move restores the room. Which command a typed line stands for is only tested.
- She notices every thing that you left moved or turned, and nothing that you didn't do, and her
  diary records just that. Writing the note from the diary is only tested.
- No move of yours takes one of her belongings out of the room or into your apron.

## What's only tested
These are tried on generated weeks:
- Every overnight change is found by following the hints from `look`, even after cleaning.
- A changed room always gets an answer that shows, and she never touches your apron.
- The note has an account of each day on which you left something different, and of no other day.
  It names each thing that you changed.

Examples test the limit of three things, what she takes a sign to mean, and that each ending can be
reached.

## The code
It's all in src/. `command` reads a line, `game` carries it out on a `morning`, and `stay` hands the
`room` to the `guest`. She finds `signs` in it, gives them `meanings`, and makes her `replies`
`overnight`. `scenery` and `differences` describe the room, and `ending` and `note` close the week.
