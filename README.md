# Tinker, Tailor, Astronaut

This is a counting-out card game for the terminal. Five jobs, five homes and five pets lie in a circle, and you secretly hope for one of each. You and two computer children take turns to change a skipping rhyme, which counts round the circle and knocks out the card on its last beat. The children guess what you want and go after it. The last three cards are your fortune.

## Starting
    stet build
    tmp/main

The game needs a terminal of at least 80 columns and 24 rows, and refuses to start if its output goes to a file or a pipe. The deals are new each time, unless you give a seed. To try one, run `tmp/main --seed 21`, and then:

1. Press Enter to close the rules.
2. Press 1, 1, 1 to hope for the Pirate, the Treehouse and the Snail.
3. On each of your four turns, press → and then Enter, and watch the counts.
4. When you're asked to bet, press 4, 4, 3. You win!
5. Press q, and your fortune is printed:

```
╔═══════════════════════ YOUR FORTUNE ═══════════════════════╗
║     _/ X \_   /        o     ,-o            __   HONK!     ║
║      (o.#)   /          o  __|_           <(o )            ║
║     ?-|=|\_+/           .-'----'--.         \ \____/|      ║
║       |=|  ____       8=| O  O  O  )        ( '---' /      ║
║      _/ ! [_$$_]        '---------'          '_|-_|'       ║
║                                                            ║
║         You'll be a Pirate, loud and bold,                 ║
║           and lose the map to all your gold.               ║
║         You'll live aboard a Submarine,                    ║
║           where fishes lick the windows clean.             ║
║         Your Goose will guard you, day and night,          ║
║           and give the postman quite a fright.             ║
╚════════════════════════════════════════════════════════════╝
```

## Playing
**Your turn.** Add a spare phrase to the rhyme, remove a line, or swap one for the other. Each syllable is a beat, and the count runs anticlockwise if an odd number of lines are marked ⇄. It starts from the last gap, and skips the last card of any kind. A preview shows which card would go out, and marks with ! those that the next child could then reach.

**Watchers.** The child who plays just after you watches you in your first game, and then the two take turns, a game each. You watch the other child, who watches your watcher. Both children guess at everyone's hopes and go after them, but only a watcher's final guesses are scored. Your watcher is marked ◉.

**Your bets.** After the last count, you bet on the job, home and pet of the child that you watch, whether those cards are out or not. These are your final guesses, and choosing the pet locks them.

**Winning.** Each hope that comes true earns a star, and a watcher who names all three of their player's hopes earns one more. The most stars win. A tie goes to whoever has the most secrets, which are hopes that their watcher's final guesses miss, so it pays to bluff. Players who are level on both share the win.

**Looking back.** Press l to see who chose each count, and what it did. A ◆ marks each card that they could have knocked out instead, and a ! each that they left in reach of the next player. Children tend to keep their hopes out of reach. You also see that player's hopes, with a ♥ on each that's still standing, though a child's stay secret until your bets are locked. A hope is *gone* if it's out, *safe* if it's the last of its kind, and otherwise *in reach* or *sheltered*.

| Key | What it does |
|-|-|
| 1 to 5 | Chooses a hope or a bet |
| Arrows, then Enter | Highlights a hope or a bet, and then chooses it |
| Backspace or Ctrl-H | Takes back the last hope or bet, until the pet is chosen |
| 1 to 6 | Picks a spare to add, a line to remove, or one of each to swap |
| ← → | Finds a move that lands on the next card in reach |
| ↓ or ↑ | Finds another move that lands on the same card |
| Enter | Runs the count |
| Space | Hurries a count along |
| l | Looks back. Then ← → step through the counts, ↑ ↓ through the same player's, and l or Esc returns |
| n | Starts a new game, after a fortune |
| ? | Shows the rules, whose two pages ← → turn |
| q | Quits, and prints the fortune of each game that reached its last count. In the middle of a game it asks first: y goes home, and n or Esc keeps playing |

Caps Lock makes no difference.

## What's proved
The numbers are those of the rules in NOTES.md, and the next section says where these proofs stop.

1. **The count.** It goes a card to each beat, as described above, and never touches a card that's out or the last of its kind. Only the card under the last beat goes out, and the others keep their order.
2. **The end.** A deal has five different cards of each kind. Every turn costs one, no kind is wiped out, and the fortune is the one of each that's left. Every finished game's fortune is kept for printing, even if you haven't bet, and each new deal passes the first turn on.
3. **Moves.** You can add any spare, swap it for any line, or remove a line unless it's the only one, and nothing else. There's always a move. It changes only the phrases that it names, loses none, and changes the rhyme's length or direction. The turn passes round in order.
4. **The preview.** It shows one card, which is the one that goes out, and nothing changes your move once its count has begun. It marks exactly the cards that the next child could then knock out, and warns of just those that are your hopes.
5. **The children can't peek.** Given the same deal and counts, they hope, guess, move, whisper and taunt the same, whatever you hope for and however you picked it. What they believe about a player depends only on the deal and that player's counts.
6. **The children's secrets.** Until your bets are locked, the same moves give the same screens, pace and choices, whatever the children hope for.
7. **Scoring.** Each player is scored on the hopes that they played for, by the rules above, and somebody always wins. A child only knocks out their own hope if every move would.
8. **Watchers.** Everyone watches one player and is watched by one, in the order above, and nobody else's guesses affect their secrets. The scoring goes by the watchers that you're shown as you choose your hopes. Dealing again never changes a finished game's watchers, bets or winners.
9. **Your bets.** You bet after the last count, on the cards that were dealt, and the game isn't scored until you have. The three that you lock never change, and are the ones scored.
10. **Looking back.** Each count is shown with its own player, move, rhyme, circle and marks, and with that player's hopes, as it left them, exactly when you may see them. Looking back changes no game or later deal.
11. **Choosing a card.** Each question opens with no highlight, and only moving the highlight lights a card. A card is chosen only by its number, or by confirming while it's highlighted.

## What's only tested
- **Crashes.** The proofs rule them out only in playing an allowed move and in picking out the fortune's three cards. The children and the screens are tested over whole games of random keys and timers.
- **The course of a game.** Only tests show that you play for the three cards that you picked, and that play goes on until just three are left.
- **The children's guesses.** Tests cover which guesses a child makes, whispers or taunts with, that those in a child's name are really their own, and that nothing else on the screen speaks for them. Simulated games show that they guess well, can be bluffed, and hope, move and guess the same whichever is watching you.
- **Keys and timers.** Tests cover what each does, including which card or phrase a number picks, and where an arrow puts the highlight. Capitals and Ctrl-H (rule 12) are tried on each screen.
- **The card that went out.** As you look back, the ◆ marks are proved to leave out the card that's shown as going out. That it's the right card is only tested.
- **Drawing.** Where something is proved to be shown, the proof is that the right cards and names reach the code that draws them. Tests cover how they're drawn: the order of the cards, the highlight, which are crossed out or labelled "in reach" on your turn, that a card that's out has no ♥, and that no mark hides another. A preview's marks and the words of its warning are compared with a count by hand.
- **Wording and layout.** This includes each count's result, the mark on your watcher's row, the count's number and the line of hopes as you look back, all that the ending says, with its winner and tally, and showing and printing the fortune.

## What's checked in other ways
As you finish choosing your hopes or your bets, the program checks that they're a job, a home and a pet.

The build checks the limits in package.stet. They let only a round play a turn, ask a child for a move or reveal the children's hopes. They also keep the screens from working out guesses of their own, and send every key through the code that accepts capitals and Ctrl-H.
