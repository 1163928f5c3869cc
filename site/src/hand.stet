// The letter that the player has picked up, and where they're thinking of putting it.
import widgets/toasts
import ./day
import ./game
import ./plan { Van }
import ./sound
import ./tenants { Tenant, with_letter_put }

pub data Aim { house: Size, gap: Size }

pub var held: Tenant? = none
pub var aim: Aim? = none

// The hand is empty once the bell has rung.
tested claim @held is none or day.hour == :morning

live proposed_van: Van? = if @held is some(tenant) { @aim?.van_for(tenant) } else { none }

// The map shows the plan as it would be if the letter were let go now.
pub live preview = if @proposed_van is some(van) {
  with_letter_put(game.plan, van)
} else {
  game.plan
}

pub fn Aim.van_for(self, tenant: Tenant) -> Van {
  Van { from: tenant.home, leaver: tenant.position, to: @house, gap: @gap }
}

pub fn can_go_to(house: Size) -> Bool { @held is some(tenant) and tenant.home != house }

pub fn pick_up(tenant: Tenant) {
  @held = tenant
  @aim = none
}

pub fn put_back() {
  @held = none
  @aim = none
}

pub fn toggle(tenant: Tenant) {
  if @held == tenant { put_back() } else { pick_up(tenant) }
}

pub fn aim_at(target: Aim?) { @aim = target }

// Books a van if the letter is aimed at a gap, and otherwise just puts it back.
pub fn let_go() {
  if @proposed_van is some(van) {
    mention_displaced(van)
    game.book(van)
    sound.doorbell(van.to)
  }

  put_back()
}

// The van that's displaced may start far from where the player is looking.
fn mention_displaced(van: Van) {
  earlier = game.plan.van_to(van.to) else return
  if earlier.from == van.from { return }
  (letter, home) = (Char(game.plan.cargo(earlier)), game.plan.name_of(earlier.from))
  toasts.show("A house takes in only one letter, so {letter} stays in {home}.")
}
