// What a terminal sends for each key, and the runs of keys that take a game along.

pub const up = "\x1b[A"
pub const down = "\x1b[B"
pub const right = "\x1b[C"
pub const left = "\x1b[D"
pub const escape = "\x1b"
pub const backspace = "\x7f"
pub const ctrl_c = "\x03"
pub const ctrl_h = "\x08"

// Aims once, and counts with the move that this finds.
pub const first_move = "{right}\r"

// It takes two presses of Space to hurry through a count: one from its chant to its result, and one
// from there to the next turn.
pub const skip_chant = " "
pub const skip_result = " "
pub const skip_count = skip_chant + skip_result

// Hurries through both children's counts. Space does nothing on your turn or as you bet, so this
// stops there if fewer than two come first.
pub const skip_children = skip_count.repeat(2)

// Goes from anyone's turn to the next, since → and Enter do nothing on a child's.
pub const play_count = first_move + skip_count

// Goes from one of your turns to the next, or from your last to the bets.
pub const play_turn = play_count + skip_children

// Goes from the start of play to the bets, whoever counts first.
pub const play_to_bets = skip_children + play_turn.repeat(4)

// Stops just short of the bets, in a game where you count first.
pub const play_to_last_result = play_turn.repeat(3) + play_count + skip_count + skip_chant
