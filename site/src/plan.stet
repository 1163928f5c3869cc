// The player's plan for moving day, which is a list of vans.
import json { Json }
import ./dictionary { Letter, Word, spelled }

// Houses are known by their positions in the town. The van takes the letter at position `leaver`
// out of the house `from`, and settles it in a `gap` of the morning word in the house `to`.
pub data Van is Json { from: Size, leaver: Size, to: Size, gap: Size }

pub type Plan { pub readonly words: List<Word>, pub readonly vans: List<Van> }
  claim every van in @vans { is_possible(van, @words) }
  // No house sends two letters, or takes in two.
  claim every later in 0..@vans.size {
    every earlier in 0..later {
      @vans[earlier].from != @vans[later].from and @vans[earlier].to != @vans[later].to
    }
  }

// A van has to carry a letter that's there, to a gap in a different house.
fn is_possible(van: Van, words: [Word]) -> Bool {
  van.from < words.size
    and van.to < words.size
    and van.from != van.to
    and van.leaver < words[van.from].size
    and van.gap <= words[van.to].size
}

pub fn Plan.new(take words: List<Word>) -> Plan {
  claim result.words == words and result.vans.is_empty()

  Plan { words, vans: [] }
}

// Books a van in place of any that leaves from the same house or goes to the same house. A van that
// isn't possible is ignored.
pub fn Plan.book(edit self, van: Van) {
  claim @words == old @words
  claim if is_possible(van, @words) { @vans.has(van) } else { @vans == old @vans }
  claim every other in old @vans {
    if other.from != van.from and other.to != van.to { @vans.has(other) }
  }

  claim every other in @vans { other == van or (old @vans).has(other) }

  if not is_possible(van, @words) { return }
  @vans.retain(other => other.from != van.from and other.to != van.to)
  @vans.push(van)
}

pub fn Plan.with_vans(self, vans: [Van]) -> Plan {
  claim result.words == @words

  var booked = self
  for van in vans { booked.book(van) }

  booked
}

// Cancels the van that leaves this house, if there is one.
pub fn Plan.cancel(edit self, house: Size) {
  claim @words == old @words
  claim @vans == (old @vans).filter(van => van.from != house)

  @vans.retain(van => van.from != house)
}

pub fn Plan.van_from(self, house: Int) -> Van? {
  claim every van in @vans { (result == van) == (van.from == house) }

  @vans.first_where(van => van.from == house)
}

pub fn Plan.van_to(self, house: Int) -> Van? {
  claim every van in @vans { (result == van) == (van.to == house) }

  @vans.first_where(van => van.to == house)
}

pub fn Plan.cargo(self, van: Van) -> Letter { @words[van.from][van.leaver] }

pub fn Plan.houses(self) -> List<Size> { List.filled_by(@words.size, house => house) }

// A house goes by its morning word all day.
pub fn Plan.name_of(self, house: Size) -> Text { spelled(@words[house]) }
