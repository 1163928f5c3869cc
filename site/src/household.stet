// What moving day does to the word in one house.
import ./dictionary { Letter, Word }

// The word that's left when the letter at `position` has gone.
pub spec fn without(word: [Letter], position: Int) -> [Letter] {
  word[..position] + word[position + 1..]
}

// The move as the player sees it. The newcomer squeezes into a gap of the morning word, where gap 0
// is before the first letter, and the leaver goes from whichever side of that gap it was on.
pub spec fn as_picked(word: [Letter], leaver: Int, newcomer: Letter, gap: Int) -> [Letter] {
  require 0 <= leaver < word.size and 0 <= gap <= word.size

  (left, right) = (word[..gap], word[gap..])
  if leaver < gap {
    without(left, leaver) + [newcomer] + right
  } else {
    left + [newcomer] + without(right, leaver - gap)
  }
}

// The position of a newcomer who settles in `gap`, once the letter at `leaver` has gone.
pub fn settled_position(gap: Size, leaver: Size) -> Size {
  if gap > leaver { gap - 1 } else { gap }
}

pub fn after_move(word: [Letter], leaver: Size, newcomer: Letter, gap: Size) -> Word {
  require leaver < word.size and gap <= word.size

  claim result == as_picked(word, leaver, newcomer, gap)

  // One letter has come and one has gone, and those who stay keep their order.
  claim result.size == word.size
  claim result[settled_position(gap, leaver)] == newcomer
  claim without(result, settled_position(gap, leaver)) == without(word, leaver)

  var moved: Word = word.list()
  _ = moved.remove(leaver)
  moved.insert(settled_position(gap, leaver), newcomer)
  moved
}
