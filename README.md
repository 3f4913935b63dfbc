# Tinker, Tailor, Astronaut

A counting-out card game for the terminal. Fifteen jobs, homes and pets lie in a circle, and you secretly hope for one of each. You and two computer children take turns to add, remove or swap a phrase in a skipping rhyme, which then counts round the circle and knocks out the card on its last beat. The children watch your counts, guess what you want and go after it. The last three cards are your fortune:

    ╔═══════════════════════ YOUR FORTUNE ═══════════════════════╗
    ║     (~~~~~)            |>        |>                        ║
    ║      |___|  ) )       [nnn]    [nnn]        .---.  o o     ║
    ║      (^.^)  ( (       | o |nnnn| o |       / ,-. \ \ /     ║
    ║      /|:|\_(///)      |   | __ |   |       \ '@' / ( )     ║
    ║      _/ \_            |___||##||___|     .__'---'__/ /     ║
    ║                                                            ║
    ║         You'll be a Baker, up at four,                     ║
    ║           with buns piled up from roof to floor.           ║
    ║         You'll have a Castle with a moat,                  ║
    ║           so cold you'll bathe in hat and coat.            ║
    ║         Your Snail will learn to fetch a stick,            ║
    ║           and take till June to do the trick.              ║
    ╚════════════════════════════════════════════════════════════╝

Each hope that comes true earns a star, and the most stars win. A tie goes to whoever has the most secrets, and players who are level on both share the win. A secret is a hope that its owner's **watcher** doesn't name in their guesses after the last count, so it pays to bluff. A watcher who names all three earns **an extra star**, which counts like any other. Two out of three earns none.

The children take turns at watching you. The one who plays just after you watches your first game, your third and so on, and the other watches the rest. You watch the other child, and that child watches your watcher. You're told who's who as you choose your hopes and as you play, your watcher's row of guesses is marked ◉, and the ending says who watched whom. Both children still guess at everyone's hopes and go after them, but only a watcher can cost anyone a secret.

Your guesses are **your bets**. After the last count, and before the fortune is told, you bet on the job, home and pet of the child that you watch, from all five of each kind, out or not. Choosing the pet locks all three. The ending shows which were right, and who earned an extra star.

To work them out, press l and **look back** at this game's counts while the game waits. Each shows who chose it, what they changed, the rhyme, the card that went out and the circle that it left. A ◆ marks each card that the player spared, and a ! each that they left in reach of the next player. A tip: children tend to keep their hopes out of the next player's reach.

Looking back also shows **what each count was played for**. A ♥ marks each of that player's hopes that's still standing, and a line names all three, each with the first of these that was true just after the count: **gone** if it's out, **safe** if it's the last of its kind, **in reach** if the next player could knock it out, or else **sheltered**. Your own counts always show your hopes. A child's stay secret until your bets are locked, so look back from the ending to see those.

## Playing
It needs a terminal to draw on, of at least 80 columns and 24 rows. So it refuses to start if its output is sent to a file or a pipe.

    stet build
    tmp/main             # a new deal each time
    tmp/main --seed 7    # the same deals each time

| Key | What it does |
|-|-|
| 1 to 5 | Chooses a hope or a bet at once |
| Arrows, then Enter | Highlights a hope or a bet, and then chooses it. Each question opens with no card highlighted, and until one is, Enter does nothing. ↓ or → starts at the first card, and ↑ or ← at the last |
| Backspace or Ctrl-H | Takes back the last hope or bet, until the pet is chosen |
| 1 to 6 | Picks a spare phrase to add, a line to remove, or one of each to swap |
| ← → | Finds a move that lands on the next card in reach |
| ↓ | Finds another move that lands on the same card |
| Enter | Runs the count |
| Space | Hurries a count along |
| l | Looks back, in play, while betting or at the ending. Then ← → step through the counts, ↑ ↓ through the same player's, and l or Esc returns |
| n | Starts a new game, after a fortune |
| ? | Shows the rules, whose two pages ← → turn |
| q | Quits, and prints the fortune of each game that reached its last count. In the middle of a game it asks first, and y goes home, while n or Esc keeps playing |

A capital does what its small letter does, so Caps Lock makes no difference.

## What's proved
The numbers are those of the rules in NOTES.md. Where a rule says that something is shown, the proof is that the right cards and names reach the code that draws them. How they're drawn is only tested. The proofs don't rule out a crash, except where rule 3 says so.

1. **The count.** A phrase has a beat for each syllable, and a rhyme has the beats of all its lines. It runs anticlockwise when an odd number of them reverse. A count starts from the last gap, goes a card to each beat, and knocks out just the card under the last beat. The other cards keep their order.
2. **Skipping.** No beat falls on a card that's out, or on the last card of its kind.
3. **The end.** A deal has five different cards of each kind. Every turn costs one card, and no kind is ever wiped out. A fortune is the three cards that are left when there's just one of each kind. Neither playing an allowed move nor picking out those three can crash. Every finished game's fortune is kept for printing, whether or not you've bet, and each new deal passes the first turn on. That play always goes on until just three cards are left is only tested.
4. **Moves.** You can add any spare, swap it for any line, or remove a line unless it's the only one. No other move is played, and there's always a move to make. A move changes only the phrases that it names, and always changes the rhyme's length or direction. None of a game's six phrases is lost, and the turn passes round in order.
5. **The children can't peek.** Given the same deal and the same counts, they hope, guess, move, whisper and taunt the same, whatever you hope for and however you picked it. What a child believes about a player depends only on the deal and that player's counts. That nothing else on the screen speaks for the children is only tested.
6. **The preview.** Before you confirm a move, you're shown one card, by name and in the circle. That's the card that goes out, and nothing can change your move once its count has begun.
7. **The children's secrets.** Until your bets are locked, the children's hopes affect only the moves that they choose. After the same moves, the game looks the same, runs at the same pace and offers you the same moves, whatever they hope for. That includes betting and looking back.
8. **Who wins.** Each player is scored on the hopes that they played for, and a child only knocks out one of their own if every move would. A player has a star for each hope in the fortune, and one more if they name all three hopes of the player that they watch. A secret is a hope that its owner's watcher doesn't name in their final guesses. The winners are those whom nobody beats on stars and then secrets, and there's always at least one. That you play for the three cards that you picked is only tested, and so is the line that announces the winner.
9. **One watcher each.** Every player watches exactly one other, and is watched by exactly one. Nobody else's guesses affect their secrets. Your watcher is the child just after you in odd-numbered games, and the other child in the rest. You watch the child who isn't watching you. Dealing again never changes a finished game's watchers, bets or winners.
10. **The watcher that you're shown.** As you choose your hopes, you're shown your watcher and the child that you watch, and you're shown that child again in play. Neither changes during the game. You're scored by the final guesses in your watcher's name, and the other child by your bets. That those guesses are really that child's own is only tested.
11. **Your bets.** You bet after the last count, on the cards that were dealt, and the game isn't scored until you have. Choosing the pet locks it with the job and the home that you'd picked. Those three never change, and are the ones scored.
12. **Looking back.** A count is shown with its own player and move, and with the rhyme and the circle just as it left them. The cards marked ! are exactly those that the next move could knock out. The cards marked ◆ are those that the player could have knocked out, apart from the one that's shown as going out. That it's the right one is only tested. Looking back changes nothing in this game, an earlier one or a later deal.
13. **What a count was played for.** A count is shown with the hopes that its own player played for in this game, and only those get a ♥. Yours are always shown, and a child's exactly when your bets are locked. Each is called gone, safe, in reach or sheltered, just as that count left it.
14. **Choosing a card.** Each question about a hope or a bet opens with no card highlighted, even one that you go back to, and only moving the highlight lights one. A card is chosen only by its number, or by confirming while it's highlighted. Which keys do those things is only tested, and so are where an arrow puts the highlight and how it's drawn.
15. **The preview's warning.** A preview marks with ! exactly the cards that the next child could knock out after your move, and nothing else on the board gets that mark. If any are your hopes, the warning is given just those to name, and otherwise it's given none. Putting them into words is only tested.

## What's only tested
As well as what's named above:
- That the children and the screens never crash, over whole games of keys and timers at random.
- Which guesses a child makes, whispers or taunts with, and that the children guess well and can be bluffed, over hundreds of simulated games.
- That the children hope, move and guess the same whichever of them is watching you.
- What each key does, including which card or phrase a number picks, and the timers.
- That a capital does what its small letter does, and Ctrl-H what Backspace does (rule 16), for every letter on each screen.
- A preview's ! marks and its warning as they appear on the screen, for every move on each of your turns in 24 games, against a model that counts by hand.
- How the circle is drawn: the order of the cards, which are crossed out, which are labelled "in reach" on your turn, that a card that's out has no ♥, and that none of ♥, ◆ and ! hides another.
- The wording and layout of each screen. That includes each count's result, the mark on your watcher's row, the count's number and the line of hopes as you look back, and all that the ending says, with its tally of wins.
- Showing and printing the fortune.

## What's checked in other ways
- As you finish choosing your hopes or your bets, the program checks that they're a job, a home and a pet.
- The limits in package.stet let only a round play a turn, ask a child for a move or reveal the children's hopes, and keep the screens from working out guesses of their own. They also let a screen read keys only through the code that accepts capitals and Ctrl-H. The build checks those.
