// Builds a town from a complete working move, by passing letters along until they close a loop.
import random { Rng }
import ./dictionary { Letter, Word, everyday_words }
import ./household { after_move }
import ./nightfall { wins }
import ./places { Place }
import ./plan { Plan, Van }

pub type Town { pub readonly solution: Plan }
  claim wins(@solution)

pub fn Town.new(place: Place) -> Town {
  var rng = random.new(place.seed())
  loop {
    changes = draw_loop(place.scale.word_sizes, edit rng) else continue
    solution = scatter(changes, edit rng)
    if wins(solution) { return Town { solution } }
  }
}

// One way for a household to turn into another everyday word.
type Change { morning: Word, evening: Word, leaver: Size, gap: Size }

fn Change.letter_sent(self) -> Letter { @morning[@leaver] }

// In a plain trade, such as CAT for COT, the newcomer just takes the leaver's room.
fn Change.is_plain_trade(self) -> Bool {
  @morning[..@leaver] == @evening[..@leaver] and @morning[@leaver + 1..] == @evening[@leaver + 1..]
}

// Each household takes the letter that the one before it sends, and the last has to send the letter
// that the first took. This is none if the search meets a dead end.
fn draw_loop(word_sizes: [Int], edit rng: Rng) -> List<Change>? {
  first_letter = try rng.choice("ABCDEGHILMNOPRSTUW".bytes)
  var changes = List<Change>()
  for position, size in word_sizes {
    newcomer = changes.last().map(change => change.letter_sent()) else first_letter
    is_last = position == word_sizes.size - 1
    used = changes.map(change => change.morning) + changes.map(change => change.evening)

    // Most changes are plain trades, so every other long word is made to do something livelier.
    needs_twist = size > 3 and position % 2 == 1
    changes.push(try draw_change(size, newcomer, edit rng, change => {
      is_fresh = not used.has(change.morning) and not used.has(change.evening)
      is_too_plain = needs_twist and change.is_plain_trade()
      is_fresh and not is_too_plain and (change.letter_sent() == first_letter) == is_last
    }))
  }

  changes
}

fn draw_change(size: Int, newcomer: Letter, edit rng: Rng, suits: fn(Change) -> Bool) -> Change? {
  var words = everyday_words.keys().filter(word => word.size == size)
  rng.shuffle(edit words)
  for word in words {
    if rng.choice(changes_to(word, newcomer).filter(suits)) is some(change) { return change }
  }

  none
}

// This leaves out trading a letter for its twin, which is allowed but feels like a trick.
fn changes_to(morning: [Letter], newcomer: Letter) -> List<Change> {
  var found = List<Change>()
  for leaver, letter in morning {
    if letter == newcomer { continue }
    for gap in 0..=morning.size {
      evening = after_move(morning, leaver, newcomer, gap)
      if everyday_words.has(evening) { found.push(Change { morning, evening, leaver, gap }) }
    }
  }

  found
}

// Puts the households in random houses, so that the map doesn't give the loop away.
fn scatter(changes: [Change], edit rng: Rng) -> Plan {
  var homes: List<Size> = List.filled_by(changes.size, house => house)
  rng.shuffle(edit homes)

  var words = List.filled(changes.size, Word())
  var vans = List<Van>()
  for position, change in changes {
    next = (position + 1) % changes.size
    words[homes[position]] = change.morning
    vans.push(Van {
      from: homes[position],
      leaver: change.leaver,
      to: homes[next],
      gap: changes[next].gap,
    })
  }

  Plan(words).with_vans(vans)
}
