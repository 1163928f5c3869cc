// The time of day. The player plans in the morning, and the bell sends the vans off until
// nightfall.
import ./carrying
import ./game
import ./nightfall { is_complete, lights_up, wins }
import ./sound

pub type Hour = morning | moving | night

// The sunset in night.css and scenery.css takes this long too.
const drive_milliseconds = 4200.0
pub const milliseconds_between_lights = 150

pub var hour = Hour.morning

// How much of its route every van has driven, from 0 to 1.
pub var share_driven = 0.0

pub live can_ring = @hour == :morning and is_complete(game.plan)
pub live is_won = @hour == :night and wins(game.plan)

pub live lit_houses =
  game.plan.houses().filter(house => @hour == :night and lights_up(game.plan, house))

pub action ring_bell() {
  skip if running

  if not @can_ring { return }
  carrying.call_off()
  @hour = :moving
  sound.tower_bell()
  if not Window.matches_media("(prefers-reduced-motion: reduce)") { await drive() }
  @share_driven = 1.0
  @hour = :night
  game.record_award()
  for house in @lit_houses {
    sound.doorbell(house, delay_seconds: F64(house * milliseconds_between_lights) / 1000.0)
  }
}

fn drive() {
  start = await Window.next_frame()
  loop {
    time = (await Window.next_frame() - start) / drive_milliseconds
    if time >= 1.0 { return }

    // This curve has the vans pull away and stop gently.
    @share_driven = time * time * (3.0 - 2.0 * time)
  }
}

pub fn return_to_morning() {
  ring_bell.stop()
  carrying.call_off()
  @hour = :morning
  @share_driven = 0.0
}

// Another tab can change the plan after the bell has rung here.
task start_over_with_new_plan {
  restart on game.plan

  if @hour != :morning { return_to_morning() }
}
