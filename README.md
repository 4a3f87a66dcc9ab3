# The Guest in Room Twenty

A game for the terminal, in which you carry on a wordless friendship with a hotel guest.
