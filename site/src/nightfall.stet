// What a plan comes to: the word in each house by nightfall, and whether the town is won.
import ./dictionary { Letter, Word, is_word }
import ./household { after_move, as_picked, without }
import ./plan { Plan, Van }

part proofs/nightfall

pub type Outlook = unplanned | only_sending | only_taking | same_word | not_a_word | new_word

pub spec fn sends(plan: Plan, house: Int) -> Bool { plan.vans.any(van => van.from == house) }

pub spec fn takes_in(plan: Plan, house: Int) -> Bool { plan.vans.any(van => van.to == house) }

// What the vans that are booked so far make of a house's word.
pub spec fn word_by_now(plan: Plan, house: Int) -> [Letter] {
  word = plan.words.get(house) else return []
  match (plan.van_from(house), plan.van_to(house)) {
    (none, none) => word
    (some(leaving), none) => without(word, leaving.leaver)
    (none, some(arriving)) => {
      word[..arriving.gap] + [plan.words[arriving.from][arriving.leaver]] + word[arriving.gap..]
    }
    (some(leaving), some(arriving)) => {
      as_picked(word, leaving.leaver, plan.words[arriving.from][arriving.leaver], arriving.gap)
    }
  }
}

// This is none until the house both sends a letter and takes one in.
pub fn evening_word(plan: Plan, house: Int) -> Word? {
  claim (result is not none) == (sends(plan, house) and takes_in(plan, house))
  claim if result is some(word) { word == word_by_now(plan, house) }
  claim every leaving in plan.vans {
    every arriving in plan.vans {
      if leaving.from == house and arriving.to == house {
        newcomer = plan.words[arriving.from][arriving.leaver]
        result == some(as_picked(plan.words[house], leaving.leaver, newcomer, arriving.gap))
      }
    }
  }

  leaving = try plan.van_from(house)
  arriving = try plan.van_to(house)
  after_move(plan.words[house], leaving.leaver, plan.cargo(arriving), arriving.gap)
}

pub fn outlook(plan: Plan, house: Int) -> Outlook {
  // The sign on the door promises a new word just when the house will light up.
  claim (result == :new_word) == has_moved_well(plan, house)

  match evening_word(plan, house) {
    some(word) if word == plan.words[house] => :same_word
    some(word) if is_word(word) => :new_word
    some(_) => :not_a_word
    none if plan.van_from(house) is not none => :only_sending
    none if plan.van_to(house) is not none => :only_taking
    none => :unplanned
  }
}

// The brief's rule for one house. It loses a letter and gains one, and then spells a built-in word
// that isn't its original.
pub spec fn has_moved_well(plan: Plan, house: Int) -> Bool {
  any leaving in plan.vans {
    any arriving in plan.vans {
      leaving.from == house and arriving.to == house and {
        newcomer = plan.words[arriving.from][arriving.leaver]
        word = as_picked(plan.words[house], leaving.leaver, newcomer, arriving.gap)
        is_word(word) and word != plan.words[house]
      }
    }
  }
}

pub fn lights_up(plan: Plan, house: Int) -> Bool {
  claim result == has_moved_well(plan, house)

  outlook(plan, house) == :new_word
}

// Every house sends a letter and takes one in, so the bell may ring.
pub fn is_complete(plan: Plan) -> Bool {
  claim result == every house in 0..plan.words.size {
    plan.vans.count(van => van.from == house) == 1 and plan.vans.count(van => van.to == house) == 1
  }

  plan.houses().all(house => evening_word(plan, house) is not none)
}

// This isn't told which move the town was built from, so any plan that keeps the rules wins.
pub fn wins(plan: Plan) -> Bool {
  claim result == every house in 0..plan.words.size { has_moved_well(plan, house) }

  // Nobody is left with a winning plan and a bell that won't ring.
  claim if result { is_complete(plan) }

  plan.houses().all(house => lights_up(plan, house))
}

pub proof fn words_keep_their_sizes(win: Plan) {
  require wins(win)

  claim every van in win.vans { word_by_now(win, van.to).size == win.words[van.to].size }
}

// No letter is lost or made up on the way, whether or not the plan is complete.
pub proof fn town_keeps_its_letters(plan: Plan) {
  spec houses = range_list(0, plan.words.size)
  spec letters_now = houses.flat_map(house => word_by_now(plan, house))
  spec morning_letters = plan.words.flat_map(word => word)
  claim is_permutation(letters_now, morning_letters)

  prove every letter: Letter {
    letters_now.count_of(letter) == morning_letters.count_of(letter)
  } by {
    first_houses_balance(plan, plan.words.size, letter)
  }
}
