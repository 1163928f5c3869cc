// The letters at a house's windows.
import ./dictionary { Letter }
import ./plan { Plan }
import ./rooms { Room, rooms_in, widest_room }

const window_y = 86.0

pub view Windows(plan: Plan, house: Size) {
  for room in rooms_in(plan, house) {
    <g
      class="room"
      style.translate="{room.x}px {window_y}px"
      style.scale={room.width / widest_room}
    >
      <Tile letter={room.tenant.letter(plan)}/>
    </g>
  }
}

pub view Tile(letter: Letter) {
  <g class="tile">
    <rect class="sill" x="-20" y="-18" width="40" height="44" rx="7"/>
    <rect class="pane" x="-20" y="-22" width="40" height="44" rx="7"/>
    <text class="letter" y="10.5">"{Char(letter)}"</text>
  </g>
}
