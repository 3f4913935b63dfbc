# Tinker, Tailor, Astronaut

A counting-out card game for the terminal. Fifteen jobs, homes and pets lie in a circle, and you secretly hope for one of each. You and two computer children take turns to add, remove or swap a phrase in a skipping rhyme, which then counts round the circle and knocks out the card on its last beat. The children watch your counts, guess what you want and go after it. The last three cards are your fortune:

    ╔═══════════════════════ YOUR FORTUNE ═══════════════════════╗
    ║     (~~~~~)            |>        |>                        ║
    ║      |___|  ) )       [nnn]    [nnn]        .---.  o o     ║
    ║      (^.^)  ( (       | o |nnnn| o |       / ,-. \ \ /     ║
    ║      /|:|\_(///)      |   | __ |   |       \ '@' / ( )     ║
    ║      _/ \_            |___||##||___|     .__'---'__/ /     ║
    ║                                                            ║
    ║         You'll be a Baker, up at four,                     ║
    ║           with buns piled up from roof to floor.           ║
    ║         You'll have a Castle with a moat,                  ║
    ║           so cold you'll bathe in hat and coat.            ║
    ║         Your Snail will learn to fetch a stick,            ║
    ║           and take till June to do the trick.              ║
    ╚════════════════════════════════════════════════════════════╝

Each hope that comes true earns a star, and the most stars win. A tie goes to whoever has the most secrets, and players who are level on both share the win. A secret is a hope that its owner's **watcher** doesn't name in their guesses after the last count, so it pays to bluff. A watcher who names all three earns **an extra star**, which counts like any other. Two out of three earns none.

The children take turns at watching you. The one who plays just after you watches your first game, your third and so on, and the other watches the rest. You watch the other child, and that child watches your watcher. You're told who's who as you choose your hopes and as you play, your watcher's row of guesses is marked ◉, and the ending says who watched whom. Both children still guess at everyone's hopes and go after them, but only a watcher can cost anyone a secret.

Your guesses are **your bets**. After the last count, and before the fortune is told, you bet on the job, home and pet of the child that you watch, from all five of each kind, out or not. Choosing the pet locks all three. The ending shows which were right, and who earned an extra star.

To work them out, press l and **look back** at this game's counts while the game waits. Each shows who chose it, what they changed, the rhyme, the card that went out and the circle that it left. A ◆ marks each card that the player spared, and a ! each that they left in reach of the next player. A tip: children tend to keep their hopes out of the next player's reach.

Looking back also shows **what each count was played for**. A ♥ marks each of that player's hopes that's still standing, and a line names all three, each with the first of these that was true just after the count: **gone** if it's out, **safe** if it's the last of its kind, **in reach** if the next player could knock it out, or else **sheltered**. Your own counts always show your hopes. A child's stay secret until your bets are locked, so look back from the ending to see those.

## Playing
It needs a terminal of at least 80 columns and 24 rows.

    stet build
    tmp/main             # a new deal each time
    tmp/main --seed 7    # the same deals each time

| Key | What it does |
|-|-|
| 1 to 5, or arrows and Enter | Chooses a hope or a bet |
| Backspace | Takes back the last hope or bet, until the pet is chosen |
| 1 to 6 | Picks a spare phrase to add, a line to remove, or one of each to swap |
| ← → | Finds a move that lands on the next card in reach |
| ↓ | Finds another move that lands on the same card |
| Enter | Runs the count |
| Space | Hurries a count along |
| l | Looks back, in play, while betting or at the ending. Then ← → step through the counts, ↑ ↓ through the same player's, and l or Esc returns |
| n | Starts a new game, after a fortune |
| ? | Shows the rules, whose two pages ← → turn |
| q | Quits, and prints the fortune of each game that reached its last count |

## What's proved
The numbers are those of the rules in NOTES.md. Apart from the two in rule 3 that say so, the proofs are about calls that return, and don't show that the program never panics.

1. **The count.** A phrase has as many beats as syllables. A rhyme has the sum of its lines' beats, and runs anticlockwise when an odd number of them reverse. Each beat falls on the next card that can be counted, starting from the gap, and a turn knocks out the card under the last beat and no other. The next count starts from the new gap, with the cards in their old order.
2. **Skipping.** No beat falls on a card that's out, or on the last card of its kind.
3. **The end.** A deal has five different cards of each kind. Every turn costs one card, the counting is over exactly when one of each kind is left, and the fortune is those three. Neither counting out an allowed move nor picking out those three can panic. From the last count on, that fortune is on the list to be printed, whether or not you've bet. Printing the list is only tested. Dealing again keeps the outcome of every finished game, and passes the first turn on.
4. **Moves.** A move changes only the phrases that it names, and always changes the rhyme's length or direction. A game has six phrases, none is lost, the rhyme is never empty, and there's always a move to make. Any spare can be added or swapped for any line, and any line but an only one can be removed. Only such a move is chanted, and the turn passes round in order.
5. **The children can't peek.** With the same deal and the same counts, they have the same hopes and guesses, and chant and play the same moves, whatever you hope for, and however you picked it. What a child believes about a player depends only on the deal and that player's counts. Their whispers, taunts and rows of guesses are made from those guesses and from what everyone can see, by code that's handed neither your hopes nor the page that shows them. The proof stops there: that your hopes change no other words on the screen, apart from your own reminders, is only tested.
6. **The preview.** Every move that you can confirm has one. Its headline names one card, and the finger is put on the same one. Confirming chants the move that was previewed, nothing can change that move during the chant, and that card goes out. The proof stops at the words and marks that are handed over to be drawn.
7. **The children's secrets.** Until your bets are locked, every cell of the game's page is the same after the same moves, whatever the children hope for. That includes each preview, beat and result, the betting, and each count that you look back at. Aiming offers the same moves too, and the pace is the same. A child's own moves do depend on their hopes, as they're meant to.
8. **Who wins.** You're scored on the hopes that you started the game with, and each child on the hopes that they played for. A child only knocks out one of those if every move would. A player has a star for each hope that's in the fortune, and one more exactly when they name all three hopes of the player that they watch. A secret is a hope that the watcher's last guesses about that player don't name. The winners are exactly those whom nobody beats on stars and then secrets, and there's always at least one.
9. **One watcher each.** Every player watches exactly one other, and is watched by exactly one. You watch the child who isn't watching you. Whatever anyone but a player's watcher had guessed, that player would have the same secrets. Your watcher is the child just after you in each odd-numbered game, and the other child in the rest. A finished game keeps its own watchers and bets, and so its winners, when you deal again.
10. **The watcher that you're shown.** The screen where you choose your hopes always names your watcher and the child that you watch, and the board always names that child too. The game starts with those two, and nothing in play changes them. You're scored by the last guesses from your watcher's seat, and the other child by your bets. The proof stops at the names that are handed over to be drawn. That a seat's guesses are made by the child who sits there is only tested.
11. **Your bets.** You bet after the last count, from the cards that were dealt. A game has no outcome until you choose the pet, which locks it with the job and the home that you'd picked. No key or timer changes them after that, and they're the ones scored.
12. **Looking back.** A count is shown with its own player and move, and with the rhyme and the circle just as it left them, however many counts have followed. The cards marked as spared are exactly the others that a move could have knocked out, and those left in reach are exactly the ones that the next move could. The proof stops at what's handed over to be drawn, and the count's number and the sentence naming the card that went out are only tested. No key or timer changes this game, an earlier one or a later deal as you start looking back, while you do, or as you stop.
13. **What a count was played for.** A count is shown with the hopes that its own player played for in this game, and the hearts are for those alone. Yours are always shown, and a child's exactly when your bets are locked. Each is described from the circle and the rhyme that the count left: gone exactly when it's out, safe exactly when it's the last of its kind, in reach exactly when some next move would knock it out, and otherwise sheltered. The proof stops at what's handed over to be drawn, so the line's words and the name in it, and that a card that's out has no ♥, are only tested.

## What's only tested
- That the children and the screens never panic, over whole games of keys and timers at random.
- Which guess a child names, whispers or taunts with, and that the children guess well and can be bluffed, over hundreds of simulated games.
- That the children hope, move and guess the same whichever of them is watching you.
- What each key does, including which card or phrase a number picks, and the timers.
- Where things are drawn, and their wording. That includes that the cards are drawn clockwise in the order that they're counted, the result of each count, the mark on your watcher's row, that none of ♥, ◆ and ! hides another, the ending's rows, what it says of who watched whom, your bets and the extra stars, its tally of wins, and the fortune as it's shown and printed.

## What's checked in other ways
- As you finish choosing your hopes or your bets, the program checks that they're a job, a home and a pet.
- The limits in package.stet let only a round play a turn, ask a child for a move or reveal the children's hopes, and keep the screens from working out guesses of their own. The build checks those.
