// The vans on the map, and the lines of their routes.
import ./curves { pose_along, svg_path }
import ./day
import ./game
import ./hand
import ./map_button { MapButton }
import ./routes { Route }
import ./tenants { Tenant }

pub view RouteLine(route: Route) {
  live path = svg_path(route.points)

  <g
    class="route tint-{route.van.from}"
    class.marked={game.marked.has(route.van)}
    aria-hidden="true"
  >
    <path class="casing" d={@path}/>
    <path class="line" d={@path}/>
    <path class="current" d={@path}/>
    <path
      class="arrow"
      d="M -2 -9 l 15 9 l -15 9 z"
      transform={pose_along(route.points, 1.0).point.translation()}
    />
  </g>
}

// The van is seen from above. Its body turns with the road, and its letter stays upright.
pub view MovingVan(route: Route) {
  live van = route.van
  live pose = pose_along(route.points, day.share_driven)
  live is_marked = game.marked.has(@van)
  live label = "Cancel the van from {game.plan.name_of(@van.from)} to {game.plan.name_of(@van.to)}"

  fn cancel() {
    Window.focus(Tenant { home: @van.from, position: @van.leaver }.element_id())
    game.cancel(@van.from)
  }

  <MapButton
    label={if @is_marked { "{@label}, marked" } else { @label }}
    is_enabled={day.hour == :morning and hand.held is none}
    class="van tint-{@van.from}"
    class.marked={@is_marked}
    transform={@pose.point.translation()}
    on.press={cancel()}
  >
    <g transform="rotate({@pose.heading.to_fixed(1)})">
      if day.hour == :moving {
        <path class="headlights" d="M 26 -9 l 44 -11 q 10 20 0 40 l -44 -11 z"/>
      }
      <path class="wheels" d="M -19 -15 h 7 M -19 15 h 7 M 14 -13 h 6 M 14 13 h 6"/>
      <rect class="cab" x="4" y="-12.5" width="24" height="25" rx="7"/>
      <path class="windshield" d="M 17 -9 l 5 -1 q 3 10 0 20 l -5 -1 z"/>
      <rect class="box" x="-25" y="-15" width="38" height="30" rx="4"/>
      <text class="cargo" y="8" transform="translate(-6 0) rotate({(-@pose.heading).to_fixed(1)})">
        "{Char(game.plan.cargo(@van))}"
      </text>
    </g>
    if @is_marked {
      <g class="warning-sign" transform="translate(42 6)">
        <path d="M 0 -17 l 17 30 h -34 z"/>
        <path class="exclamation" d="M 0 -7 v 8 m 0 6.5 v 0"/>
      </g>
    }
    <g class="cancel" transform="translate(29 -11)">
      <circle r="8"/>
      <path d="M -3 -3 l 6 6 m 0 -6 l -6 6"/>
    </g>
  </MapButton>
}
