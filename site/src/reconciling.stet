// How a tab takes in the journal that it finds in storage. `restored` gives that journal back what
// a fresh start has lost, and `merged` then joins it to this tab's own.
//
// This is a part of journal so that no other module can write an entry, or make up an award.
part of journal

spec fn hints_in(entry: Entry) -> (List<Size>, List<Van>) {
  (entry.hints.dreamers, entry.hints.dream_vans)
}

spec fn is_fair_merge(
  base: Entry,
  ours: Entry,
  theirs: Entry,
  is_open: Bool,
  joined: Entry,
) -> Bool {
  // Neither tab loses an award, and none is made up.
  has_better_award = Int(joined.award) == max(Int(ours.award), Int(theirs.award))

  // A plan that both have changed stays ours in the open town, and is theirs in any other.
  has_right_plan = match (ours.vans != base.vans, theirs.vans != base.vans) {
    (false, _) => joined.vans == theirs.vans
    (true, false) => joined.vans == ours.vans
    (true, true) => if is_open { joined.vans == ours.vans } else { joined.vans == theirs.vans }
  }

  // Hints that only one tab has taken or forgotten are that tab's.
  has_right_hints = (hints_in(ours) != hints_in(base) or hints_in(joined) == hints_in(theirs))
    and (hints_in(theirs) != hints_in(base) or hints_in(joined) == hints_in(ours))

  // A change is never mistaken for a fresh start, nor a fresh start for a change.
  knows_what_they_do = joined.knows_plan == (ours.knows_plan or theirs.knows_plan)
    and joined.hints.are_known == (ours.hints.are_known or theirs.hints.are_known)

  has_better_award and has_right_plan and has_right_hints and knows_what_they_do
}

// Joins what this tab has to what another has saved. Both began from `base`, so whatever `ours` has
// changed since then is work that couldn't be saved.
pub fn merged(base: Journal, ours: Journal, theirs: Journal, open_place: Place) -> Journal {
  claim every place: Place {
    is_fair_merge(
      base.entry(place),
      ours.entry(place),
      theirs.entry(place),
      place == open_place,
      result.entry(place),
    )
  }

  open_code = open_place.code()
  codes = base.entries.keys() + ours.entries.keys()
  var joined = copy theirs
  for at, code in codes {
    invariant every other: Text {
      if codes[..at].has(other) {
        is_fair_merge(
          base.entry_at(other),
          ours.entry_at(other),
          theirs.entry_at(other),
          other == open_code,
          joined.entry_at(other),
        )
      } else {
        joined.entry_at(other) == theirs.entry_at(other)
      }
    }

    entry = merged_entry(
      code,
      base.entry_at(code),
      ours.entry_at(code),
      theirs.entry_at(code),
      code == open_code,
    )
    if entry != joined.entry_at(code) { joined.entries[code] = entry }
  }

  if ours.last_visited != base.last_visited { joined.last_visited = ours.last_visited }
  joined
}

fn merged_entry(code: Str, base: Entry, ours: Entry, theirs: Entry, is_open: Bool) -> Entry {
  claim is_fair_merge(base, ours, theirs, is_open, result)

  var joined = copy theirs
  joined.grant(ours.award)
  joined.knows_plan = ours.knows_plan or theirs.knows_plan
  if ours.vans != base.vans and (is_open or theirs.vans == base.vans) { joined.vans = ours.vans }
  joined.hints = Hints {
    ..merged_hints(code, base.hints, ours.hints, theirs.hints, is_open),
    are_known: ours.hints.are_known or theirs.hints.are_known,
  }

  joined
}

fn merged_hints(code: Str, base: Hints, ours: Hints, theirs: Hints, is_open: Bool) -> Hints {
  if have_same_dreams(ours, base) or have_same_dreams(ours, theirs) { return theirs }
  if have_same_dreams(theirs, base) { return ours }
  town = Town(Place.from_code(code) else return theirs)
  Hints.of(merged_dreams(base.dreams(town), ours.dreams(town), theirs.dreams(town), is_open), town)
}

fn have_same_dreams(a: Hints, b: Hints) -> Bool {
  a.dreamers == b.dreamers and a.dream_vans == b.dream_vans
}

// Where no one win has both tabs' dreams, ours give way just as our plan would.
fn merged_dreams(base: Dreams, ours: Dreams, theirs: Dreams, is_open: Bool) -> Dreams {
  added = theirs.since(base) else return theirs
  win = if is_open { ours.win_with_most_of(added) } else { added.win_with_most_of(ours) }
  kept = ours.kept_by(win)
  Dreams(win, kept + added.kept_by(win).filter(house => not kept.has(house)))
}

spec fn is_restored(found: Entry, earlier: Entry, whole: Entry) -> Bool {
  plan_source = if earlier.knows_plan and not found.knows_plan { earlier } else { found }
  hints_source = if earlier.hints.are_known and not found.hints.are_known { earlier } else { found }
  (whole.vans, whole.knows_plan) == (plan_source.vans, plan_source.knows_plan)
    and (hints_in(whole), whole.hints.are_known)
      == (hints_in(hints_source), hints_source.hints.are_known)
    and whole.award == found.award
}

// Gives the journal that was found in storage, with what it doesn't know from an earlier one.
pub fn restored(found: Journal, earlier: Journal) -> Journal {
  claim every place: Place {
    is_restored(found.entry(place), earlier.entry(place), result.entry(place))
  }

  var whole = copy found
  for code, known in earlier.entries {
    invariant every other: Text {
      if _rest.has(other) {
        whole.entry_at(other) == found.entry_at(other)
      } else {
        is_restored(found.entry_at(other), earlier.entry_at(other), whole.entry_at(other))
      }
    }

    whole.entries.get_or_insert(code, blank_entry).fill_in(known)
  }

  whole
}

fn Entry.fill_in(edit self, earlier: Entry) {
  if earlier.knows_plan and not @knows_plan { (@vans, @knows_plan) = (earlier.vans, true) }
  if earlier.hints.are_known and not @hints.are_known { @hints = earlier.hints }
}

// A tab that takes in a journal keeps each plan and each set of hints that no player has changed
// there. Where one has, as by Clear or Forget hints, that reaches a tab with no unsaved work.
pub proof fn only_a_players_change_reaches_a_tab(
  base: Journal,
  ours: Journal,
  found: Journal,
  open_place: Place,
  place: Place,
) {
  spec was = base.entry(place)
  spec mine = ours.entry(place)
  spec theirs = found.entry(place)
  claim if restored(found, base) returns whole
      and merged(base, ours, whole, open_place) returns joined {
    kept = joined.entry(place)
    (if was.knows_plan and not theirs.knows_plan { kept.vans == mine.vans })
      and (if was.hints.are_known and not theirs.hints.are_known {
        hints_in(kept) == hints_in(mine)
      })
      and (if theirs.knows_plan and mine.vans == was.vans { kept.vans == theirs.vans })
      and (if theirs.hints.are_known and hints_in(mine) == hints_in(was) {
        hints_in(kept) == hints_in(theirs)
      })
  }
}
