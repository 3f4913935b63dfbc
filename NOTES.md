# Notes

## Open questions
None.

## Rules that must always hold
1. A phrase always has the same number of beats, and the card under the rhyme's last beat is the one that goes out.
2. The count never touches a card that's out, or the last card of its kind.
3. Every game ends, with exactly one job, one home and one pet, and those three are my fortune.
4. A turn adds, removes or swaps one phrase, and changes the rhyme's length or direction. No phrase is ever lost, and there's always a move to make.
5. The children can't peek. They guess my hopes only from the counts that I chose, and nothing that they do or say depends on my hopes.
6. The card that I'm shown before I count is the card that goes out.
7. The children's hopes stay secret until my bets are locked and the fortune is told. Until then, nothing on the screen depends on them, except through their moves, even when I look back.
8. Each player is scored on the hopes that they played for.
9. Every player watches exactly one other, and is watched by exactly one. Their secrets are judged by that watcher's guesses, and nobody else's guesses count against them.
10. The watcher that I'm shown as I choose my hopes is the one whose guesses I'm scored by, and the child that I'm told I watch is the one whom my bets are scored against.
11. Once locked, my bets never change, and are the ones scored.
12. Looking back shows each count as it really happened, and changes nothing in the game.
13. Any hope that's shown with a count is one that its player played for in this game, and is described as that count really left it.
14. A hope or a bet is only ever a card whose number I pressed, or that I highlighted with an arrow before I pressed Enter.
15. A preview marks with ! exactly the cards that the next child could knock out after my move, and its warning names exactly those that are my hopes.
16. A capital does what its small letter does, and Ctrl-H does what Backspace does.

## Other rules
- There are three players and fifteen cards, five of each kind.
- A count starts from the gap left by the last card out, and its first beat is on the next card that it can touch. A game's first count starts at twelve o'clock.
- The count runs anticlockwise when the rhyme has an odd number of reversing phrases, wherever they come in it.
- A game has six phrases, no two of which count alike. The rhyme opens as "tinker, tailor, astronaut", with four spares that everyone shares. A line that's taken out becomes a spare.
- You can't pass, or remove the rhyme's only line.
- The children's hopes are drawn at random, so players may share a hope.
- You play the same two of the four children until you quit. They differ in memory, suspicion, spite and whimsy.
- A child names a guess only when one card of a kind is clearly the likeliest.
- The children guess at each other's hopes too, and on your turn one may whisper a guess about the other.
- Your watcher is the child who plays just after you in the first, third, fifth and so on of the games since the program started, and the other child in the rest, whoever goes first. You watch the child who isn't watching you, and that child watches your watcher.
- You're told who's watching you, and whom you're watching, while you choose your hopes and in play, and not by color alone. As you choose, you're also told that your watcher's final guesses both count in a tie and can earn them an extra star. The ending says who watched whom.
- The child who isn't watching you still guesses at your hopes, shows those guesses, taunts you and goes after your cards.
- After the last count's result, you bet on the job, home and pet of the child that you watch, with the cards and keys that chose your hopes. Choosing the pet locks all three, and nothing else gets you past them.
- Backspace on the question about the job has no choice to take back, and just clears the highlight.
- The rules, looking back, a small window and the question about quitting all leave the highlight, or the lack of one, as it was.
- Your bets are your final guesses. Your watcher still whispers about the child that you watch, but those guesses don't count.
- A secret is a hope that its owner's watcher doesn't name in their guesses after the last count. So one that was named earlier and then dropped is a secret, and a late bluff pays.
- A hope that's been knocked out can still be guessed, or kept secret.
- Each hope that comes true earns a star, and a watcher whose final guesses name all three of their player's hopes earns one extra. The most stars win, then the most secrets, and players who are level on both share the win.
- The ending shows your bets, which were right, and who earned an extra star and why.
- Looking back covers only this game's finished counts, and always opens at the latest. A count is finished once its card has gone out.
- A spared card is any other that the player could have knocked out. A card that's left in reach is one that the next player could knock out, so the last count leaves none.
- Looking back shows the hopes of the count's player, and nobody else's. Yours are always shown, and a child's once your bets are locked. Until then a child's count has no ♥, and a line says that their hopes are still secret.
- A hope is described by the first of these that was true just after the count: gone, safe, in reach, sheltered. Each that isn't gone has a ♥ in the circle, which hides neither ◆ nor !.
- While you look back, ? shows the rules and returns to the same count, and q does what it would have done where you came from.
- A finished game keeps its winners when the watcher changes.
- You go first in the first game, and the first turn then passes round, though whoever counts last has an edge.
- A printed fortune is one that's shown when the game ends, and left in the terminal when you quit. If you leave after the last count without locking your bets, it's still printed, but that game isn't scored.
- The rules have two pages, and always open at the first. ← and → turn them, and the keys that close them do so from either.
- The game waits while the rules are shown, you're looking back, the window is too small, or it's asking whether to quit. It asks from when your hopes are chosen until your bets are locked.
- Ctrl-C quits at once with exit code 130, and still prints the fortunes. Nothing is saved.
