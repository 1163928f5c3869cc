// Dragging a letter across the map, which does in one gesture what two clicks do.
import browser
import page
import extra/sortable/dragging
import ./game
import ./hand { Aim }
import ./rooms { Tenant, gaps_in }
import ./screen
import ./streets { Point }

// Where the letter is on the map, while it's being dragged.
pub var position: Point? = none

pub live drag = dragging.drag<Tenant>(
  on.lift: hand.pick_up(value),
  on.follow: follow(),
  on.drop: drop(),
  on.cancel: abandon(),
)

// On a phone, the house that a letter is going to may be off the screen.
task scroll_along {
  run while @drag.is_lifted

  map = document.element("div.map")
  @drag.capture_in(map)
  var last_frame = await Window.next_frame()
  loop {
    now = await Window.next_frame()
    @drag.scroll_near_edges(map, now - last_frame)
    last_frame = now
    follow()
  }
}

fn follow() {
  box = page.rect("#map-bounds") else return
  bounds = screen.layout.bounds()
  point = Point {
    x: bounds.left + (@drag.pointer.x - box.x) * bounds.width / box.width,
    y: bounds.top + (@drag.pointer.y - box.y) * bounds.height / box.height,
  }

  @position = point
  hand.aim_at(gap_under(point))
}

fn gap_under(point: Point) -> Aim? {
  house = try screen.layout.house_at(point)
  if not hand.can_go_to(house) { return none }
  x = point.x - screen.layout.houses[house].origin().x
  gap = try gaps_in(game.plan, house).first_where(candidate => x < candidate.right)
  Aim { house, gap: gap.number }
}

fn drop() {
  follow()
  house = if @position is some(point) { screen.layout.house_at(point) } else { none }
  @position = none

  // A drag that ends at the letter's own house is probably a shaky click, so it stays in the hand.
  if house != hand.held?.home { hand.let_go() }
}

fn abandon() {
  @position = none
  hand.put_back()
}
