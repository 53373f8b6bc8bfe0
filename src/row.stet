// Follows a shelf through its moves, and counts the books on it that look alike.
//
// A book is known here only by its spine, a number that it shares with just those books. Numbers
// are much quicker to count than labels.

import shelf { Move }

// `spines` go from left to right, and `totals[spine]` is how many books have that one.
pub type Row { pub readonly spines: List<Int>, totals: List<Int> }
  claim @totals.size == @spines.size
  claim every spine in @spines { 0 <= spine < @spines.size }
  claim every spine in 0..@totals.size { @totals[spine] == @spines.count_of(spine) }

pub fn Row.of(take spines: List<Int>) -> Row {
  proved require every spine in spines { 0 <= spine < spines.size }

  claim result.spines == old spines

  var totals = List.filled(spines.size, 0)
  for spine in spines { totals[spine] += 1 }

  Row { spines, totals }
}

pub fn Row.follow(edit self, move: Move) {
  require 0 <= move.from < @spines.size, 0 <= move.to < @spines.size

  spec others = (old @spines).without(move.from)
  claim @spines == others[..move.to] + [(old @spines)[move.from]] + others[move.to..]

  move.make(edit @spines)
}

// Gives a position for each spine that's in the row.
pub fn Row.positions(self) -> List<Int> {
  claim result.size == @spines.size
  claim every spine in @spines { @spines.get(result[spine]) == spine }

  var positions = List.filled(@spines.size, 0)
  for position, spine in @spines { positions[spine] = position }

  positions
}

// How many books look like the one at `position`, counting itself.
pub fn Row.copies(self, position: Int) -> Int {
  require 0 <= position < @spines.size

  claim result == @spines.count_of(@spines[position])

  @totals[@spines[position]]
}

// Which of those it is, counting from 1 at the left.
pub fn Row.nth(self, position: Int) -> Int {
  require 0 <= position < @spines.size

  claim result == @spines[..position + 1].count_of(@spines[position])

  spine = @spines[position]
  if @totals[spine] == 1 { return 1 }

  // Count from the nearer end.
  if position < @spines.size / 2 {
    @spines[..position + 1].count(other => other == spine)
  } else {
    @totals[spine] - @spines[position + 1..].count(other => other == spine)
  }
}

// Gives `nth` for every position, in one pass along the shelf.
pub fn Row.every_nth(self) -> List<Int> {
  claim result.size == @spines.size
  claim every position, nth in result { nth == @spines[..position + 1].count_of(@spines[position]) }

  var seen = List.filled(@spines.size, 0), nths = List<Int>()
  for position, spine in @spines {
    invariant every other in 0..seen.size { seen[other] == @spines[..position].count_of(other) }

    seen[spine] += 1
    nths.push(seen[spine])
  }

  nths
}
