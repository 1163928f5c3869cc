// The player's plan for moving day, which is a list of vans.
import json { Json }
import ./dictionary { Letter, Word, spelled }

// Houses are known by their positions in the town. The van takes the letter at position `leaver`
// out of the house `from`, and settles it in a `gap` of the morning word in the house `to`.
pub data Van is Json { from: Size, leaver: Size, to: Size, gap: Size }

pub type Plan { pub readonly words: List<Word>, pub readonly vans: List<Van> }
  claim every van in @vans { keeps_the_rules(van, @words) }
  // No house sends two letters, or takes in two.
  claim every later in 0..@vans.size {
    every earlier in 0..later {
      @vans[earlier].from != @vans[later].from and @vans[earlier].to != @vans[later].to
    }
  }

// A van has to carry a letter that's there, to a gap in a different house.
pub spec fn keeps_the_rules(van: Van, words: [Word]) -> Bool {
  origin = words.get(van.from) else return false
  destination = words.get(van.to) else return false
  van.from != van.to and van.leaver < origin.size and van.gap <= destination.size
}

// Two vans can't both drive if they leave the same house, or go to the same house.
pub spec fn clash(a: Van, b: Van) -> Bool { a.from == b.from or a.to == b.to }

// The vans of a plan once one more has been asked for.
pub spec fn after_booking(vans: [Van], van: Van, words: [Word]) -> [Van] {
  if keeps_the_rules(van, words) {
    vans.filter(other => not clash(other, van)) + [van]
  } else {
    vans
  }
}

// None of these bookings would cancel the van.
pub spec fn outlasts(van: Van, bookings: [Van], words: [Word]) -> Bool {
  every other in bookings { not (keeps_the_rules(other, words) and clash(van, other)) }
}

fn is_possible(van: Van, words: [Word]) -> Bool {
  claim result == keeps_the_rules(van, words)

  van.from < words.size
    and van.to < words.size
    and van.from != van.to
    and van.leaver < words[van.from].size
    and van.gap <= words[van.to].size
}

pub fn Plan.new(take words: List<Word>) -> Plan {
  claim result.words == words and result.vans.is_empty()

  Plan { words, vans: [] }
}

// Books a van in place of any that leaves from the same house or goes to the same house. A van that
// isn't possible is ignored.
pub fn Plan.book(edit self, van: Van) {
  claim @words == old @words
  claim @vans == after_booking(old @vans, van, @words)
  claim if is_possible(van, @words) { @vans.has(van) } else { @vans == old @vans }
  claim every other in old @vans {
    if other.from != van.from and other.to != van.to { @vans.has(other) }
  }

  claim every other in @vans { other == van or (old @vans).has(other) }

  if not is_possible(van, @words) { return }
  @vans.retain(other => other.from != van.from and other.to != van.to)
  @vans.push(van)
}

// Books each van in turn. The page books, previews and loads all its vans through this.
pub fn Plan.with_vans(self, vans: [Van]) -> Plan {
  claim result.words == @words
  claim if vans is [van] { result.vans == after_booking(@vans, van, @words) }

  // A van is lost only to a later one that clashes with it, and none is made up.
  claim every van in @vans {
    if outlasts(van, vans, @words) { result.vans.has(van) }
  }

  claim every at, van in vans {
    if keeps_the_rules(van, @words) and outlasts(van, vans[at + 1..], @words) {
      result.vans.has(van)
    }
  }

  claim every van in result.vans { @vans.has(van) or vans.has(van) }

  // A plan that was saved loads just as it was.
  claim every saved: Plan {
    if @vans.is_empty() and saved.words == @words and saved.vans == vans { result == saved }
  }

  var booked = self
  for at, van in vans {
    invariant every saved: Plan {
      if @vans.is_empty() and saved.words == @words and saved.vans == vans {
        booked.vans == vans[..at]
      }
    }

    booked.book(van)
  }

  booked
}

// Cancels the van that leaves this house, if there is one.
pub fn Plan.cancel(edit self, house: Size) {
  claim @words == old @words
  claim @vans == (old @vans).filter(van => van.from != house)

  @vans.retain(van => van.from != house)
}

pub fn Plan.without(self, canceled: [Van]) -> Plan {
  claim result.words == @words and result.vans == @vans.filter(van => not canceled.has(van))

  Plan { words: @words, vans: @vans.filter(van => not canceled.has(van)) }
}

pub fn Plan.van_from(self, house: Int) -> Van? {
  claim every van in @vans { (result == van) == (van.from == house) }
  claim if result is some(van) { @vans.has(van) }

  @vans.first_where(van => van.from == house)
}

pub fn Plan.van_to(self, house: Int) -> Van? {
  claim every van in @vans { (result == van) == (van.to == house) }
  claim if result is some(van) { @vans.has(van) }

  @vans.first_where(van => van.to == house)
}

pub fn Plan.cargo(self, van: Van) -> Letter { @words[van.from][van.leaver] }

pub fn Plan.houses(self) -> List<Size> { List.filled_by(@words.size, house => house) }

// A house goes by its morning word all day.
pub fn Plan.name_of(self, house: Size) -> Text { spelled(@words[house]) }
