// What moving day does to the word in one house.
import ./dictionary { Letter, Word }

// The word that's left when the letter at `position` has gone.
pub spec fn without(word: [Letter], position: Int) -> [Letter] {
  word[..position] + word[position + 1..]
}

// A newcomer settles in a gap of the morning word, where gap 0 is before the first letter. This
// gives its position once the letter at `leaver` has gone.
pub fn settled_position(gap: Size, leaver: Size) -> Size {
  if gap > leaver { gap - 1 } else { gap }
}

pub fn after_move(word: [Letter], leaver: Size, newcomer: Letter, gap: Size) -> Word {
  require leaver < word.size and gap <= word.size

  // One letter has come and one has gone, and those who stay keep their order.
  claim result.size == word.size
  claim result[settled_position(gap, leaver)] == newcomer
  claim without(result, settled_position(gap, leaver)) == without(word, leaver)

  var moved: Word = word.list()
  _ = moved.remove(leaver)
  moved.insert(settled_position(gap, leaver), newcomer)
  moved
}
