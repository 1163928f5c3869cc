// The letters at a house's windows, and the gaps between them.
import ./carrying
import ./day
import ./dictionary { Letter, spelled }
import ./game
import ./hand { Aim }
import ./map_button { MapButton }
import ./plan { Plan }
import ./rooms { Gap, Room, gaps_in, rooms_in, widest_room, word_so_far }
import ./streets { lot_height }
import ./tenants { Tenant }

const window_y = 86.0

pub view Windows(plan: Plan, house: Size) {
  for room in rooms_in(plan, house) { <Occupant house={house} room={room}/> }

  // The gaps come from the plan that's booked. If they followed the preview, they'd slide out from
  // under the pointer.
  if hand.can_go_to(house) and hand.held is some(newcomer) {
    for gap in gaps_in(game.plan, house) { <Vacancy house={house} gap={gap} newcomer={newcomer}/> }
  }
}

view Occupant(house: Size, room: Room) {
  live tenant = room.tenant
  live letter = @tenant.letter(game.plan)
  live can_move = day.hour == :morning and not hand.can_go_to(house)

  <MapButton
    label="{Char(@letter)}, letter {@tenant.position + 1} of {game.plan.name_of(@tenant.home)}"
    is_enabled={@can_move}
    id={@tenant.element_id()}
    class="room tint-{@tenant.home}"
    class.newcomer={@tenant.home != house}
    aria-pressed={hand.held == @tenant}
    style.translate="{room.x}px {window_y}px"
    style.scale={room.width / widest_room}
    on.pointerdown={if @can_move { carrying.drag.begin(@tenant, event.handle, on_handle: true) }}
    on.press={hand.toggle(@tenant)}
  >
    <Tile letter={@letter}/>
  </MapButton>
}

view Vacancy(house: Size, gap: Gap, newcomer: Tenant) {
  live aim = Aim { house, gap: gap.number }
  live outcome = word_so_far(game.plan.with_vans([@aim.van_for(newcomer)]), house)

  fn settle() {
    hand.aim_at(@aim)
    hand.let_go()
    Window.focus(newcomer.element_id())
  }

  <MapButton
    label="Turn {game.plan.name_of(house)} into {spelled(@outcome)}"
    class="gap tint-{newcomer.home}"
    on.pointerenter={hand.aim_at(@aim)}
    on.pointerleave={hand.aim_at(none)}
    on.focus={hand.aim_at(@aim)}
    on.blur={hand.aim_at(none)}
    on.press={settle()}
  >
    <rect class="reach" x={gap.left} width={gap.right - gap.left} height={lot_height}/>
    <g
      class="marker"
      class.passed-over={hand.aim?.house == house}
      transform="translate({gap.x} 58)"
    >
      <path class="pin" d="M 0 13 l -7 -8 a 9 9 0 1 1 14 0 z"/>
      <path class="plus" d="M -4 -1 h 8 M 0 -5 v 8"/>
    </g>
  </MapButton>
}

pub view CarriedLetter() {
  (some(tenant), some(point)) = (hand.held, carrying.position) else return

  <g
    class="carried tint-{tenant.home}"
    class.aimed={hand.aim is not none}
    transform={point.translation()}
    aria-hidden="true"
  >
    <Tile letter={tenant.letter(game.plan)}/>
  </g>
}

view Tile(letter: Letter) {
  <g class="tile">
    <rect class="sill" x="-20" y="-18" width="40" height="44" rx="7"/>
    <rect class="pane" x="-20" y="-22" width="40" height="44" rx="7"/>
    <text class="letter" y="10.5">"{Char(letter)}"</text>
  </g>
}
