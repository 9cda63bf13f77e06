# bearoff

Plays out backgammon endings in which both sides are bearing off, to compare the plays of a roll.
