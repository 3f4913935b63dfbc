# Reviews

The owner has settled all six of the questions below, and a preview's marks and warning are now checked. README.md and NOTES.md say what holds today.

## 2027-01-08, at dc057f0

**No bug found.**

### What I tried
All of this was on the built program, on a terminal.
- 240 whole games from 31 seeds, including 0, the largest, and 60 games in one sitting, against a model written from the rules. It checked each count, preview and mark, about 3,600 looked-back counts, the stars, secrets, winners and tally, and the printed fortunes. The games included rhymes of one line and of six, extra stars, and wins shared by two and by three.
- The same counts with different hopes, in 12 deals. The children moved, guessed and spoke alike.
- Interrupting a child's turn with the rules, looking back, the question about quitting and a small window, and with the first three stacked. The game waited, and went on from the same place. It also came back from Ctrl-Z.
- Ctrl-C, SIGINT, SIGTERM, SIGHUP and SIGQUIT in a second game, and quitting as you bet in windows from 0×0 to 500×200. The finished fortune was always printed.
- 45,000 random keys with resizing, a held key, pasted text, broken escape sequences, bad seeds and no terminal.

### For the owner to decide
1. **Should Enter be able to lock bets that you haven't seen?** The bets open on a timer, and Enter picks the first card of each kind. With `--seed 21` and hopes 1, 1, 1, play each turn by → and Enter, and hold Enter down on the last count's result. The bets are locked as Pirate, Treehouse and Snail in under a tenth of a second, and can't be taken back. It follows the rules, but an impatient player could lose the extra star that way.
2. **Should looking back show a child's hopes before your bets are locked?** This is the open question in NOTES.md. They stayed hidden in play, which seems right, since showing them would give away your bets' answers.
3. **Should `tmp/main > fortune.txt` keep the fortune?** Run from a terminal, it refuses with "there's no terminal to read keys from or to draw on". Nothing is saved, so the only way to keep a fortune is to copy it off the screen.
4. **Should Ctrl-H count as Backspace?** Some terminals send it for that key, and there a hope or a bet can't be taken back.

### Gaps in the checks
In a scratch copy, each of these slips left all 174 claims proved. The committed program has none of them, and README.md now names each gap.
- **The tests missed it too:** a preview's ! marks and its "Mind your …" warning, worked out from the circle before the move and not after it.
- **The tests caught it:** the wrong card recorded as knocked out, which also makes the ◆ marks wrong; a game that stops one count early; a game that starts with a pet that you didn't pick; the wrong child announced as the winner; the wrong cards labelled "in reach" on your turn; and a child who guesses all five cards of a kind.

## 2027-01-08, second review, at 609bc5b

**No bug found.**

### What I tried
I read the code, and then tried what the first review doesn't list, on the built program.
- Every move on 480 of your turns, in 120 games from 40 seeds. Each of the 6,530 was picked and put back by its numbers, and its preview named the card that I counted to from the screen. ← or → with ↓ reached exactly the same moves, "There are N ways" was always right, and Enter never removed the only line.
- The 377 taunts and 405 whispers in those games. Each taunt named the card that then went out, and each about you matched that child's row of guesses. Each whisper was about the other child, and a card that was neither out nor safe.
- Six games at the game's own pace, with no Space, three of them under a stream of mouse events and stray keys. All 649 beats were shown in order, each with its syllable lit, and the last was on the card that went out. The endings matched those of the same games when hurried.
- 1,000 games in one sitting, which took 41 seconds and 5 MB. The tally still fitted, and all 1,000 fortunes were printed.
- A whole game under each of ten settings, including NO_COLOR, TERM=dumb, no TERM and the C locale. I also tried the keypad's Enter, the other encoding of →, the mouse, control keys, Esc just before another key, and a pipe as input, which is refused.
- Starting in the background, Ctrl-Z followed by `bg` and `fg` or by `kill`, and SIGSTOP and SIGTSTP from outside. The finished fortune was always printed. The game also survived output that wasn't read for 12 seconds, and ended when its terminal was closed, even with SIGHUP ignored.

### For the owner to decide
The first review's four questions are still open. These two are smaller.
1. **Should the line about your watcher mention the extra star?** As you choose your hopes, it says "Your watcher is Mina, whose final guesses count in a tie." But they count without a tie too. With `--seed 21` and hopes 4, 5, 5, play each turn by → and Enter, and bet 4, 4, 3. Mina's guesses earn her a second star, and she wins outright. The scoring is right, and the rules explain it, but that line tells only half of it.
2. **Should letters work with Caps Lock on?** L, N, Q and Y do nothing, while the numbers and arrows still work. So a player can finish a game, and then find that the keys for looking back, a new game and quitting all seem dead. Ctrl-C still quits.
