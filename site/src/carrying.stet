// Dragging a letter across the map, which does in one gesture what two clicks do.
import browser
import page
import extra/sortable/dragging
import ./game
import ./hand { Aim }
import ./rooms { gaps_in }
import ./screen
import ./streets { Point }
import ./tenants { Tenant }

// Where the letter is on the map, while it's being dragged.
pub var position: Point? = none

// Any drop sets this, and each new touch clears it. So at a touch's end, it says whether that touch
// dropped a letter.
var has_dropped = false

pub live drag = dragging.drag<Tenant>(
  on.lift: hand.pick_up(value),
  on.follow: follow(),
  on.drop: drop(),
  on.cancel: abandon(),
)

// On a phone, the house that a letter is going to may be off the screen.
task scroll_along {
  run while @drag.is_lifted

  map = document.element("div.map")
  @drag.capture_in(map)
  var last_frame = await Window.next_frame()
  loop {
    now = await Window.next_frame()
    @drag.scroll_near_edges(map, now - last_frame)
    last_frame = now
    follow()
  }
}

// The area that letters are dragged in. A browser has its own uses for a finger, and this keeps
// them out of a drag.
pub view DragArea(children: view(), ...div) {
  <div
    on.touchstart={@has_dropped = false}
    on.touchmove={
      // The page would scroll under the letter.
      if @drag.is_pressed { event.prevent_default() }
    }
    on.touchend={
      // A short drag would count as a tap as well, and pick the letter up again.
      if @has_dropped { event.prevent_default() }
    }
    ...
  >
    children()
  </div>
}

// A letter that's only pressed isn't in the hand yet, but would be once the pointer moved.
pub fn call_off() {
  @drag.stop()
  abandon()
}

fn follow() {
  box = page.rect("#map-bounds") else return
  bounds = screen.layout.bounds()
  point = Point {
    x: bounds.left + (@drag.pointer.x - box.x) * bounds.width / box.width,
    y: bounds.top + (@drag.pointer.y - box.y) * bounds.height / box.height,
  }

  @position = point
  hand.aim_at(gap_under(point))
}

// Nothing can be dropped on a house that's outside the window, or behind the desk or a message.
fn house_under(point: Point) -> Size? {
  if is_map_in_sight(@drag.pointer.x, @drag.pointer.y) {
    screen.layout.house_at(point)
  } else {
    none
  }
}

fn is_map_in_sight(x: F64, y: F64) -> Bool {
  // This is the part of the page that the window shows, which a pinch makes smaller.
  shown = window.visual_viewport else return false
  0.0 <= x - shown.offset_left < shown.width
    and 0.0 <= y - shown.offset_top < shown.height
    and document.element_from_point(x, y)?.closest("div.map") is not none
}

fn gap_under(point: Point) -> Aim? {
  house = try house_under(point)
  if not hand.can_go_to(house) { return none }
  x = point.x - screen.layout.houses[house].origin().x
  gap = try gaps_in(game.plan, house).first_where(candidate => x < candidate.right)
  Aim { house, gap: gap.number }
}

fn drop() {
  @has_dropped = true
  follow()
  (some(tenant), some(point)) = (hand.held, @position) else return abandon()
  @position = none
  if house_under(point) == tenant.home { drop_at_home(tenant) } else { hand.let_go() }
}

// A letter that never left was probably just clicked with a shaky hand, so that one stays held.
fn drop_at_home(tenant: Tenant) {
  if game.plan.van_from(tenant.home)?.leaver != tenant.position { return }
  game.cancel(tenant.home)
  hand.put_back()
}

fn abandon() {
  @position = none
  hand.put_back()
}
