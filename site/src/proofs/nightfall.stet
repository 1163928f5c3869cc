// The lemmas behind `town_keeps_its_letters`, which count one letter at a time.
part of nightfall

spec fn carries(plan: Plan, van: Van, letter: Letter) -> Bool {
  plan.words.get(van.from)?.get(van.leaver) == some(letter)
}

spec fn sent_by_first(plan: Plan, few: Int, letter: Letter) -> Int {
  plan.vans.count(van => van.from < few and carries(plan, van, letter))
}

spec fn taken_by_first(plan: Plan, few: Int, letter: Letter) -> Int {
  plan.vans.count(van => van.to < few and carries(plan, van, letter))
}

// A house has what it began with, less what it sent, plus what it took in.
proof fn house_balances(plan: Plan, house: Int, letter: Letter) {
  require 0 <= house < plan.words.size

  spec sent = sent_by_first(plan, house + 1, letter) - sent_by_first(plan, house, letter)
  spec taken = taken_by_first(plan, house + 1, letter) - taken_by_first(plan, house, letter)
  claim word_by_now(plan, house).count_of(letter)
    == plan.words[house].count_of(letter) - sent + taken

  prove sent == plan.vans.count(van => van.from == house and carries(plan, van, letter))
  prove taken == plan.vans.count(van => van.to == house and carries(plan, van, letter))
  prove sent == Int(plan.van_from(house) is some(van) and carries(plan, van, letter))
  prove taken == Int(plan.van_to(house) is some(van) and carries(plan, van, letter))
}

// So do the first few houses together. Once that's all of them, each van counts on both sides.
proof fn first_houses_balance(plan: Plan, few: Int, letter: Letter) {
  require 0 <= few <= plan.words.size

  claim letters_by_now(plan, few).count_of(letter) + sent_by_first(plan, few, letter)
    == plan.words[..few].flat_map(word => word).count_of(letter) + taken_by_first(plan, few, letter)

  if few > 0 {
    last = few - 1
    first_houses_balance(plan, last, letter)
    house_balances(plan, last, letter)
    prove letters_by_now(plan, few) == letters_by_now(plan, last) + word_by_now(plan, last)
    prove plan.words[..few].flat_map(word => word)
      == plan.words[..last].flat_map(word => word) + plan.words[last]
    count_of_concat(letters_by_now(plan, last), word_by_now(plan, last), letter)
    count_of_concat(plan.words[..last].flat_map(word => word), plan.words[last], letter)
  }
}

spec fn letters_by_now(plan: Plan, few: Int) -> [Letter] {
  range_list(0, few).flat_map(house => word_by_now(plan, house))
}
