# Notes

## Rules that must always hold
1. A phrase always has the same number of beats, and the card under the rhyme's last beat is the one that goes out. The count never touches a card that's out, or the last card of its kind.
2. Every game ends, with exactly one job, one home and one pet, and those three are my fortune.
3. A turn adds, removes or swaps one phrase, and changes the rhyme's length or direction. No phrase is ever lost, and there's always a move to make.
4. The card that a preview shows is the card that goes out. It marks with ! exactly the cards that the next child could knock out after my move, and its warning names exactly those that are my hopes.
5. The children can't peek. They guess my hopes only from the counts that I chose, and nothing that they do or say depends on my hopes.
6. The children's hopes stay secret until my bets are locked and the fortune is told. Until then, nothing on the screen depends on them, except through their moves, even when I look back.
7. Each player is scored on the hopes that they played for.
8. Every player watches exactly one other, and is watched by exactly one, whose guesses alone judge their secrets. The watcher that I'm shown as I choose my hopes, and the child that I'm told I watch, are the ones that the scoring goes by.
9. Once locked, my bets never change, and are the ones scored.
10. Looking back shows each count as it really happened, and changes nothing in the game. Any hope that it shows is one that the count's player played for in this game, and is described as that count left it.
11. A hope or a bet is only ever a card whose number I pressed, or that I highlighted with an arrow before I pressed Enter.
12. A capital does what its small letter does, and Ctrl-H does what Backspace does.

## Other rules
- You go first in the first game. Each game's first count starts at twelve o'clock.
- A game has six phrases, no two of which count alike. The rhyme opens as "tinker, tailor, astronaut", with four spares that everyone shares. A line that's taken out becomes a spare.
- You play the same two of the four children until you quit. They differ in memory, suspicion, spite and whimsy. Their hopes are drawn at random, so players may share one.
- A child names a guess only when one card of a kind is clearly the likeliest. Watcher or not, each shows their guesses about you and taunts you, and on your turn one may whisper a guess about the other.
- A hope that's been knocked out can still be guessed, or kept secret.
- You're told who's watching you, and whom you're watching, while you choose your hopes and in play, and not by color alone. As you choose, you're also told that your watcher's final guesses break ties and can earn them an extra star.
- On a question with no highlight, ↓ or → starts at the first card, and ↑ or ← at the last. Backspace on the question about the job just clears the highlight.
- Only choosing the pet gets you past the bets. The ending then shows who watched whom, which of your bets were right, and who earned an extra star and why.
- You can look back in play, while betting or at the ending. It covers only this game's counts whose card has gone out, and opens at the latest. While a child's hopes are secret, a line on their counts says so.
- While you look back, ? shows the rules and returns to the same count, and q does what it would have done where you came from.
- The rules always open at their first page, and the keys that close them do so from either.
- The game waits, and a highlight stays as it is, while the rules are shown, you're looking back, the window is too small, or it's asking whether to quit. It asks from when your hopes are chosen until your bets are locked.
- Ctrl-C quits at once with exit code 130, and still prints the fortunes. Nothing is saved.
