// How two posts share a move. The server scores by this, and the dialog says what it will come to.
import ./terms { Percent }

// Where the first post leaves off and the second goes on. Points are whole, so the first post gets
// the odd one, whichever way the move goes.
pub fn halfway(from: Percent, to: Percent) -> Percent {
  claim min(from, to) <= result <= max(from, to)
  claim 0 <= (result - from).abs() - (to - result).abs() <= 1

  to - (to - from) / 2
}

// A smaller move would leave the second post with nothing.
pub fn can_be_shared(from: Percent, to: Percent) -> Bool {
  claim result == (from != halfway(from, to) and halfway(from, to) != to)

  (to - from).abs() >= 2
}

expect halfway(30, 60) == 45 and halfway(30, 10) == 20
expect halfway(30, 55) == 43 and halfway(55, 30) == 42
