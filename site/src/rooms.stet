// Who is at each window of a house, and where a newcomer could squeeze in. Each x is measured from
// the middle of the house.
import ./dictionary { Letter, Word }
import ./nightfall { evening_word, word_by_now }
import ./plan { Plan, Van }
import ./streets { lot_width }

pub const widest_room = 46.0

// A letter is known by the house that it woke up in, and its position in that word.
pub data Tenant { home: Size, position: Size }

pub data Room { key tenant: Tenant, x: F64, width: F64 }

// A gap is marked at `x`, and takes any letter that's put down between `left` and `right`.
pub data Gap { key number: Size, x: F64, left: F64, right: F64 }

pub fn Tenant.letter(self, plan: Plan) -> Letter { plan.words[@home][@position] }

pub fn Tenant.element_id(self) -> HtmlName { "letter-{@home}-{@position}" }

pub table wall_width(word_size: Int) -> F64 {
  3    => 172.0
  4    => 204.0
  else => 228.0
}

spec fn is_real(tenant: Tenant, plan: Plan) -> Bool {
  tenant.home < plan.words.size and tenant.position < plan.words[tenant.home].size
}

// Those who stay and the one who's coming, from left to right.
fn tenants_in(plan: Plan, house: Size) -> List<Tenant> {
  require house < plan.words.size

  claim every tenant in result { is_real(tenant, plan) }
  claim result.size == word_by_now(plan, house).size
  claim every at, tenant in result { tenant.letter(plan) == word_by_now(plan, house)[at] }

  var tenants = List.filled_by(plan.words[house].size, position => Tenant { home: house, position })
  if plan.van_to(house) is some(van) {
    tenants.insert(van.gap, Tenant { home: van.from, position: van.leaver })
  }

  if plan.van_from(house) is some(van) {
    leaver = Tenant { home: house, position: van.leaver }
    _ = tenants.remove(tenants.find(leaver) else panic("a van carries a letter that's there"))
  }

  tenants
}

pub fn rooms_in(plan: Plan, house: Size) -> List<Room> {
  require house < plan.words.size

  claim result.map(room => room.tenant.letter(plan)) == word_by_now(plan, house)
  claim result.map(room => room.tenant) == tenants_in(plan, house)

  tenants = tenants_in(plan, house)
  count = F64(tenants.size)
  width = min(widest_room, (wall_width(plan.words[house].size) - 12.0) / count)
  List.filled_by(tenants.size, index => {
    Room { tenant: tenants[index], x: (F64(index) - (count - 1.0) / 2.0) * width, width }
  })
}

pub fn look_alike(a: Plan, b: Plan) -> Bool {
  require a.words == b.words

  // That's so just when every letter is at the same window in both plans.
  spec has_same_windows = every house in 0..a.words.size {
    rooms_in(a, house) returns _
      and rooms_in(b, house) returns _
      and rooms_in(a, house).map(it => it.tenant) == rooms_in(b, house).map(it => it.tenant)
  }

  claim if has_same_windows { result }
  claim every house in 0..a.words.size {
    if result {
      rooms_in(a, house).map(it => it.tenant) == rooms_in(b, house).map(it => it.tenant)
    }
  }

  a.houses().all(house => tenants_in(a, house) == tenants_in(b, house))
}

// Books the van, unless its letter already shows in that gap. Comparing the vans wouldn't do, since
// the gaps on both sides of a letter that has left show as one.
pub fn with_letter_put(plan: Plan, van: Van) -> Plan {
  booked = plan.with_vans([van])
  if look_alike(booked, plan) { plan } else { booked }
}

// What the windows spell so far, which may be a letter short or a letter over.
pub fn word_so_far(plan: Plan, house: Size) -> Word {
  require house < plan.words.size

  claim result == word_by_now(plan, house)

  // Once a house has both its vans, the player reads the very word that's judged.
  claim if evening_word(plan, house) is some(judged) { result == judged }

  rooms_in(plan, house).map(room => room.tenant.letter(plan))
}

// The gaps are among those who stay, since a second newcomer takes the place of the first.
pub fn gaps_in(plan: Plan, house: Size) -> List<Gap> {
  require house < plan.words.size

  // Each gap is numbered for the letter on its right, and reaches as far as that letter's window.
  spec stayers = rooms_in(plan, house).filter(room => room.tenant.home == house)
  claim result.size == stayers.size + 1 and result[stayers.size].number == plan.words[house].size
  claim every at, room in stayers {
    result[at].number == room.tenant.position and identical(result[at].right, room.x)
  }

  rooms = rooms_in(plan, house)
  var gaps = List<Gap>()
  var open = Gap {
    number: 0,
    x: rooms[0].x - rooms[0].width / 2.0,
    left: -lot_width / 2.0,
    right: 0.0,
  }

  for room in rooms {
    if room.tenant.home == house {
      gaps.push(Gap { ..open, number: room.tenant.position, right: room.x })
      open = Gap { ..open, x: room.x + room.width / 2.0, left: room.x }
    } else {
      open.x = room.x
    }
  }

  gaps.push(Gap { ..open, number: plan.words[house].size, right: lot_width / 2.0 })
  gaps
}
