# Notes

## Open questions
- The spec doesn't say who wins. Here each hope that comes true earns a star, and the most stars win. A tie goes to whoever has the most hopes that no child guessed, so that the guessing matters.
- It doesn't say how many play, or with how many cards. Here it's you and two children, with five cards of each kind, so that everyone gets four turns.
- "A printed fortune" is taken to mean that it's shown when a game ends, and left in the terminal when you quit. Nothing goes to a printer or a file.

## Rules that must always hold
1. A phrase always has the same number of beats, and the card under the rhyme's last beat is the one that goes out.
2. The count never touches a card that's out, or the last card of its kind.
3. Every game ends, with exactly one job, one home and one pet, and those three are my fortune.
4. A turn adds, removes or swaps one phrase. No phrase is ever lost, and there's always a move to make.
5. The children can't peek. They guess my hopes only from the counts that I chose.
6. The card that I'm shown before I count is the card that goes out.
7. The children's hopes stay secret until the fortune is told.
