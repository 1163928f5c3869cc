// Dragging a letter across the map, which does in one gesture what two clicks do.
import browser
import page
import extra/sortable/dragging
import ./game
import ./hand { Aim }
import ./rooms { gaps_in }
import ./screen
import ./streets { Point }
import ./tenants { Tenant }

// Where the letter is on the map, while it's being dragged.
pub var position: Point? = none

// A browser takes a finger's short drag for a tap as well, which would pick the letter up again.
pub var has_touch_dragged = false

pub live drag = dragging.drag<Tenant>(
  on.lift: hand.pick_up(value),
  on.follow: follow(),
  on.drop: drop(),
  on.cancel: abandon(),
)

// On a phone, the house that a letter is going to may be off the screen.
task scroll_along {
  run while @drag.is_lifted

  map = document.element("div.map")
  @drag.capture_in(map)
  var last_frame = await Window.next_frame()
  loop {
    now = await Window.next_frame()
    @drag.scroll_near_edges(map, now - last_frame)
    last_frame = now
    follow()
  }
}

pub fn begin_touch() { @has_touch_dragged = false }

// A letter that's only pressed isn't in the hand yet, but would be once the pointer moved.
pub fn call_off() {
  @drag.stop()
  abandon()
}

fn follow() {
  box = page.rect("#map-bounds") else return
  bounds = screen.layout.bounds()
  point = Point {
    x: bounds.left + (@drag.pointer.x - box.x) * bounds.width / box.width,
    y: bounds.top + (@drag.pointer.y - box.y) * bounds.height / box.height,
  }

  @position = point
  hand.aim_at(gap_under(point))
}

// Nothing can be dropped on a house that's outside the window, or behind the desk or a message.
fn house_under(point: Point) -> Size? {
  if is_map_in_sight(@drag.pointer.x, @drag.pointer.y) {
    screen.layout.house_at(point)
  } else {
    none
  }
}

fn is_map_in_sight(x: F64, y: F64) -> Bool {
  // This is the part of the page that the window shows, which a pinch makes smaller.
  shown = window.visual_viewport else return false
  0.0 <= x - shown.offset_left < shown.width
    and 0.0 <= y - shown.offset_top < shown.height
    and document.element_from_point(x, y)?.closest("div.map") is not none
}

fn gap_under(point: Point) -> Aim? {
  house = try house_under(point)
  if not hand.can_go_to(house) { return none }
  x = point.x - screen.layout.houses[house].origin().x
  gap = try gaps_in(game.plan, house).first_where(candidate => x < candidate.right)
  Aim { house, gap: gap.number }
}

fn drop() {
  @has_touch_dragged = true
  follow()
  (some(tenant), some(point)) = (hand.held, @position) else return abandon()
  @position = none
  if house_under(point) == tenant.home { drop_at_home(tenant) } else { hand.let_go() }
}

// A letter that never left was probably just clicked with a shaky hand, so that one stays held.
fn drop_at_home(tenant: Tenant) {
  if game.plan.van_from(tenant.home)?.leaver != tenant.position { return }
  game.cancel(tenant.home)
  hand.put_back()
}

fn abandon() {
  @position = none
  hand.put_back()
}
