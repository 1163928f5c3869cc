// The time of day. The player plans in the morning, and the bell sends the vans off until
// nightfall.
import ./carrying
import ./game
import ./sound

// The sunset in night.css and scenery.css takes this long too.
const drive_milliseconds = 4200.0
pub const milliseconds_between_lights = 150

// How much of its route every van has driven, from 0 to 1.
pub var share_driven = 0.0

pub live hour = game.today.hour
pub live can_ring = game.today.can_ring()
pub live is_won = game.today.is_won()
pub live lit_houses = game.today.lit_houses()

// The vans wait at home all morning, and have all arrived by night.
tested claim match @hour {
  :morning => @share_driven == 0.0 and not ring_bell.running
  :moving => ring_bell.running
  :night => @share_driven == 1.0
}

pub action ring_bell() {
  skip if running

  if not @can_ring { return }
  carrying.call_off()
  game.send_vans()
  sound.tower_bell()
  if not Window.matches_media("(prefers-reduced-motion: reduce)") { await drive() }
  @share_driven = 1.0
  game.fall_night()
  for house in @lit_houses {
    sound.doorbell(house, delay_seconds: F64(house * milliseconds_between_lights) / 1000.0)
  }
}

fn drive() {
  start = await Window.next_frame()
  loop {
    time = (await Window.next_frame() - start) / drive_milliseconds
    if time >= 1.0 { return }

    // This curve has the vans pull away and stop gently.
    @share_driven = time * time * (3.0 - 2.0 * time)
  }
}

pub fn return_to_morning() {
  carrying.call_off()
  game.return_to_morning()
}

// This is a task because another tab can bring the morning back too, by changing the plan.
task park_vans {
  run while @hour == :morning

  ring_bell.stop()
  @share_driven = 0.0
}
