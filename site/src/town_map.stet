// The map, which is drawn in layers from the ground up.
import ./building { Building, Shingles }
import ./dictionary { spelled }
import ./game
import ./scenery { Scenery }
import ./screen
import ./windows { Windows }

pub view TownMap() {
  live bounds = screen.layout.bounds()
  live plan = game.plan

  <div class="map">
    <svg
      viewBox="{@bounds.left} {@bounds.top} {@bounds.width} {@bounds.height}"
      role="group"
      aria-label="Map of {game.place.name()}"
    >
      <Shingles/>
      <Scenery layout={screen.layout}/>
      for house in @plan.houses() {
        <AtHouse house={house}><Building plan={@plan} house={house}/></AtHouse>
      }
      for house in @plan.houses() {
        <AtHouse house={house} class="house" role="group" aria-label={spelled(@plan.words[house])}>
          <Windows plan={@plan} house={house}/>
        </AtHouse>
      }
    </svg>
  </div>
}

// Draws its children in a house's lot, and in that house's color.
view AtHouse(house: Size, children: view(), ...g) {
  <g class="tint-{house}" transform={screen.layout.houses[house].origin().translation()} ...>
    children()
  </g>
}
