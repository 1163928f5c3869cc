// Which letter is at each window. Putting one back where it shows changes nothing.
import ./dictionary { Letter }
import ./nightfall { word_by_now }
import ./plan { Plan, Van }

// A letter is known by the house that it woke up in, and its position in that word.
pub data Tenant { home: Size, position: Size }

pub fn Tenant.letter(self, plan: Plan) -> Letter { plan.words[@home][@position] }

pub fn Tenant.element_id(self) -> HtmlName { "letter-{@home}-{@position}" }

spec fn is_real(tenant: Tenant, plan: Plan) -> Bool {
  tenant.home < plan.words.size and tenant.position < plan.words[tenant.home].size
}

// Those who stay and the one who's coming, from left to right.
pub fn tenants_in(plan: Plan, house: Size) -> List<Tenant> {
  require house < plan.words.size

  claim every tenant in result { is_real(tenant, plan) }
  claim result.size == word_by_now(plan, house).size
  claim every at, tenant in result { tenant.letter(plan) == word_by_now(plan, house)[at] }

  var tenants = List.filled_by(plan.words[house].size, position => Tenant { home: house, position })
  if plan.van_to(house) is some(van) {
    tenants.insert(van.gap, Tenant { home: van.from, position: van.leaver })
  }

  if plan.van_from(house) is some(van) {
    leaver = Tenant { home: house, position: van.leaver }
    _ = tenants.remove(tenants.find(leaver) else panic("a van carries a letter that's there"))
  }

  tenants
}

// Every letter is at the same window in both plans. rooms.stet proves that of what's drawn.
pub fn look_alike(a: Plan, b: Plan) -> Bool {
  require a.words == b.words

  a.houses().all(house => tenants_in(a, house) == tenants_in(b, house))
}

// Books the van, unless its letter already shows in that gap. Comparing the vans wouldn't do, since
// the gaps on both sides of a letter that has left show as one.
pub fn with_letter_put(plan: Plan, van: Van) -> Plan {
  booked = plan.with_vans([van])
  if look_alike(booked, plan) { plan } else { booked }
}
