# Notes

## Open questions
- The spec doesn't say who wins. Here each hope that comes true earns a star, and the most stars win. A tie goes to whoever has the most hopes that the children's final guesses miss, so that the guessing matters.
- Should a tie be as easy for you to win as for a child? Two children guess at your hopes, but only one at each child's, so if you play as they do, you lose about three ties for each that you win. Counting just one child's guesses about you would make it nearly even.
- Should a hope that a child named earlier, and then dropped, count as a secret? Here it does, so a late bluff can win one back. Counting every guess would change the winners of about three games in ten.
- It doesn't say how many play, or with how many cards. Here it's you and two children, with five cards of each kind, so that everyone gets four turns. Whoever counts last wins most often, and that's a child in your first game.
- "A printed fortune" is taken to mean that it's shown when a game ends, and left in the terminal when you quit. Nothing goes to a printer or a file.

## Rules that must always hold
1. A phrase always has the same number of beats, and the card under the rhyme's last beat is the one that goes out.
2. The count never touches a card that's out, or the last card of its kind.
3. Every game ends, with exactly one job, one home and one pet, and those three are my fortune.
4. A turn adds, removes or swaps one phrase, and changes the rhyme's length or direction. No phrase is ever lost, and there's always a move to make.
5. The children can't peek. They guess my hopes only from the counts that I chose, and nothing that they do or say depends on my hopes.
6. The card that I'm shown before I count is the card that goes out.
7. The children's hopes stay secret until the fortune is told.
8. Each player is scored on the hopes that they played for.

## Other rules
- A count starts from the gap left by the last card out, and its first beat is on the next card that it can touch. A game's first count starts at twelve o'clock.
- The count runs anticlockwise when the rhyme has an odd number of reversing phrases, wherever they come in it.
- A game has six phrases, no two of which count alike. The rhyme opens as "tinker, tailor, astronaut", with four spares that everyone shares. A line that's taken out becomes a spare.
- You can't pass, or remove the rhyme's only line.
- The children's hopes are drawn at random, so players may share a hope.
- You play the same two of the four children until you quit. They differ in memory, suspicion, spite and whimsy.
- A child names a guess only when one card of a kind is clearly the likeliest, and may name one that's already out. The guesses that break a tie are those after the last count.
- The children guess at each other's hopes too, and on your turn one may whisper a guess about the other.
- Players who are level on both stars and secrets share the win.
- You go first in the first game, and the first turn then passes round.
- The game waits while the rules are shown, the window is too small, or it's asking whether to quit, which it does only in the middle of a game.
- Ctrl-C quits at once with exit code 130, and still prints the finished fortunes. Nothing is saved.
