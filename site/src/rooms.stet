// Where a house's windows are, and where a newcomer could squeeze in. Each x is measured from the
// middle of the house.
import ./dictionary { Word }
import ./nightfall { evening_word, word_by_now }
import ./plan { Plan }
import ./streets { lot_width }
import ./tenants { Tenant, look_alike, tenants_in }

pub const widest_room = 46.0

pub data Room { key tenant: Tenant, x: F64, width: F64 }

// A gap is marked at `x`, and takes any letter that's put down between `left` and `right`.
pub data Gap { key number: Size, x: F64, left: F64, right: F64 }

pub table wall_width(word_size: Int) -> F64 {
  3    => 172.0
  4    => 204.0
  else => 228.0
}

pub fn rooms_in(plan: Plan, house: Size) -> List<Room> {
  require house < plan.words.size

  claim result.map(room => room.tenant.letter(plan)) == word_by_now(plan, house)
  claim result.map(room => room.tenant) == tenants_in(plan, house)

  tenants = tenants_in(plan, house)
  count = F64(tenants.size)
  width = min(widest_room, (wall_width(plan.words[house].size) - 12.0) / count)
  List.filled_by(tenants.size, index => {
    Room { tenant: tenants[index], x: (F64(index) - (count - 1.0) / 2.0) * width, width }
  })
}

// Two plans look alike just when every letter is drawn at the same window in both.
pub proof fn look_alike_as_drawn(a: Plan, b: Plan) {
  require a.words == b.words

  // These calls aren't proved never to panic, so the claim is about those that return.
  spec are_drawn = every house in 0..a.words.size {
    rooms_in(a, house) returns _ and rooms_in(b, house) returns _
  }

  spec has_same_windows = every house in 0..a.words.size {
    rooms_in(a, house).map(it => it.tenant) == rooms_in(b, house).map(it => it.tenant)
  }

  claim if are_drawn and look_alike(a, b) returns is_alike { is_alike == has_same_windows }
}

// What the windows spell so far, which may be a letter short or a letter over.
pub fn word_so_far(plan: Plan, house: Size) -> Word {
  require house < plan.words.size

  claim result == word_by_now(plan, house)

  // Once a house has both its vans, the player reads the very word that's judged.
  claim if evening_word(plan, house) is some(judged) { result == judged }

  rooms_in(plan, house).map(room => room.tenant.letter(plan))
}

// The gaps are among those who stay, since a second newcomer takes the place of the first.
pub fn gaps_in(plan: Plan, house: Size) -> List<Gap> {
  require house < plan.words.size

  // Each gap is numbered for the letter on its right, and reaches as far as that letter's window.
  spec stayers = rooms_in(plan, house).filter(room => room.tenant.home == house)
  claim result.size == stayers.size + 1 and result[stayers.size].number == plan.words[house].size
  claim every at, room in stayers {
    result[at].number == room.tenant.position and identical(result[at].right, room.x)
  }

  rooms = rooms_in(plan, house)
  var gaps = List<Gap>()
  var open = Gap {
    number: 0,
    x: rooms[0].x - rooms[0].width / 2.0,
    left: -lot_width / 2.0,
    right: 0.0,
  }

  for room in rooms {
    if room.tenant.home == house {
      gaps.push(Gap { ..open, number: room.tenant.position, right: room.x })
      open = Gap { ..open, x: room.x + room.width / 2.0, left: room.x }
    } else {
      open.x = room.x
    }
  }

  gaps.push(Gap { ..open, number: plan.words[house].size, right: lot_width / 2.0 })
  gaps
}
