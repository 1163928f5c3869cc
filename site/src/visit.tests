import random
import ./dreams { Dreams }
import ./helpers { van }
import ./places { Place, Scale, first_place }
import ./rooms { gaps_in, rooms_in }

// LAD, PAL and SIN become SAD, ALL and PIN.
const winning_vans: List<Van> = [van(0, 0, 1, 3), van(1, 0, 2, 0), van(2, 0, 0, 0)]

test "the lights wait for the bell and then for night, and go out in the morning" {
  var today = Visit(first_place, winning_vans)
  today.fall_night()
  expect today.hour == :morning and today.lit_houses().is_empty()
  today.ring_bell()
  expect today.hour == :moving and today.lit_houses().is_empty() and not today.is_won()
  today.fall_night()
  expect today.lit_houses() == [0, 1, 2] and today.is_won()
  today.return_to_morning()
  expect today.lit_houses().is_empty() and today.can_ring()
}

type House = Int where 0 <= it <= 2

type Step =
  | book(House)
  | cancel(House)
  | clear
  | undo
  | ring
  | dusk
  | dawn
  | other_tab(House)
  | blunder
  | check
  | hint
  | cancel_marked

// This takes the place of the first winning van, and PAL can make no word with it.
const bad_van = van(0, 1, 1, 0)

// These vans clash only if they leave the same house, and three make a complete plan.
test "a visit agrees with a plain stack of plans" (steps: List<Step>) {
  var today = Visit(first_place, winning_vans)
  var plans: List<List<Van>> = [winning_vans], hour = Hour.morning, has_answer = false
  for step in steps {
    vans = copy plans[plans.size - 1]
    var changed: List<Van>? = none
    match step {
      :book(_) | :blunder => {
        chosen = if step is :book(house) { winning_vans[house] } else { bad_van }
        today.book(chosen)
        if not vans.has(chosen) {
          changed = vans.filter(booked => booked.from != chosen.from) + [chosen]
        }
      }
      :check => {
        today.check()
        has_answer = true
      }
      :hint => {
        _ = today.ask_for_hint(Dreams(copy today.town.solution, []))
        has_answer = true
      }
      :cancel_marked => {
        today.cancel_marked()
        if has_answer and vans.has(bad_van) { changed = vans.filter(booked => booked != bad_van) }
      }
      :cancel(house) => {
        today.cancel(house)
        changed = vans.filter(booked => booked.from != house)
      }
      :clear => {
        today.clear()
        changed = List<Van>()
      }
      :undo => {
        today.step_back()
        if hour == :morning and plans.size > 1 { _ = plans.pop() }
      }
      :ring => {
        today.ring_bell()
        if hour == :morning and vans.size == 3 { hour = :moving }
      }
      :dusk => {
        today.fall_night()
        if hour == :moving { hour = :night }
      }
      :dawn => {
        today.return_to_morning()
        hour = :morning
      }
      :other_tab(dropped) => {
        saved = winning_vans[dropped..].list()
        today.follow_saved(saved)
        if saved != vans { (plans, hour) = ([saved], :morning) }
      }
    }

    if hour == :morning and changed is some(next) { plans.push(next) }
    expect today.plan.vans == plans[plans.size - 1] and today.hour == hour
    expect today.can_step_back() == (plans.size > 1)

    if today.plan.vans != vans or hour != :morning { has_answer = false }
    expect (today.answer is not none) == has_answer
    expect today.marked() == vans.filter(booked => has_answer and booked == bad_van)
  }
}

test "of all the gaps in a newcomer's house, just the one where it shows changes nothing" {
  place = Place { scale: each(Scale.all), number: 1 }
  var today = Visit(place, []), rng = random.new(place.seed())
  houses = today.plan.words.size
  for _ in 0..100 {
    today.book(van(rng.below(houses), rng.below(5), rng.below(houses), rng.below(6)))
    for booked in today.plan.vans {
      rooms = rooms_in(today.plan, booked.to)
      room = rooms.first_where(it => it.tenant.home == booked.from) else panic("it has no window")
      for gap in gaps_in(today.plan, booked.to) {
        var tried = copy today
        tried.book(Van { ..booked, gap: gap.number })
        expect (tried == today) == (gap.left < room.x < gap.right)
      }
    }
  }
}
