# Tinker, Tailor, Astronaut

A counting-out card game for the terminal. Fifteen jobs, homes and pets lie in a circle, and you secretly hope for one of each. You and two computer children take turns to add, remove or swap a phrase in a skipping rhyme, which then counts round the circle and knocks out the card on its last beat. The children watch your counts, guess what you want and go after it. The last three cards are your fortune:

    ╔═══════════════════════ YOUR FORTUNE ═══════════════════════╗
    ║     (~~~~~)            |>        |>                        ║
    ║      |___|  ) )       [nnn]    [nnn]        .---.  o o     ║
    ║      (^.^)  ( (       | o |nnnn| o |       / ,-. \ \ /     ║
    ║      /|:|\_(///)      |   | __ |   |       \ '@' / ( )     ║
    ║      _/ \_            |___||##||___|     .__'---'__/ /     ║
    ║                                                            ║
    ║         You'll be a Baker, up at four,                     ║
    ║           with buns piled up from roof to floor.           ║
    ║         You'll have a Castle with a moat,                  ║
    ║           so cold you'll bathe in hat and coat.            ║
    ║         Your Snail will learn to fetch a stick,            ║
    ║           and take till June to do the trick.              ║
    ╚════════════════════════════════════════════════════════════╝

Whoever has the most hopes come true wins. A tie goes to whoever has the most hopes that no child guessed, so it pays to bluff.

## Playing
It needs a terminal of at least 80 columns and 24 rows.

    stet build
    tmp/main             # a new deal each time
    tmp/main --seed 7    # the same deals each time

| Key | What it does |
|-|-|
| 1 to 6 | Picks a spare phrase to add, a line to remove, or one of each to swap |
| ← → | Finds a move that lands on the next card in reach |
| ↓ | Finds another move that lands on the same card |
| Enter | Runs the count |
| Space | Hurries a count along |
| n | Starts a new game, after a fortune |
| ? | Shows the rules |
| q | Quits, and prints the fortune of each game that you finished |

## What's proved
- No beat falls on a card that's out, or on the last card of its kind.
- A turn knocks out the card under the last beat, and no other.
- A game is over exactly when one card of each kind is left, and the fortune is those three.
- A move changes only the phrases that it names. No phrase is lost, the rhyme is never empty, and there's always a move to make.
- The children can't peek. After the same counts, they make the same moves and show the same guesses during play, whatever you hope for.
- A child only makes a move that's allowed, and only knocks out a hope of their own if every listed move would.

## What's only tested
- Which card each beat reaches, against a model that hops a finger round the circle, and that a phrase's beats match its syllables.
- That every allowed move is listed, the deal, the order of turns and who wins.
- That the children guess well and can be bluffed, over hundreds of simulated games.
- Everything on the screen, and the keys. That includes that the card you're shown is the one that goes out, that the children's hopes aren't shown before the end, and the fortune as it's printed.

That your own move is allowed is checked on every turn.
