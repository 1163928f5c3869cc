// The map, which is drawn in layers from the ground up.
import ./building { Building, Shingles }
import ./game
import ./hand
import ./nightfall { outlook }
import ./routes { routes_for }
import ./scenery { Scenery }
import ./screen
import ./sign { Sign }
import ./traffic { MovingVan, RouteLine }
import ./windows { Windows }

pub view TownMap() {
  live bounds = screen.layout.bounds()
  live plan = hand.preview
  live routes = routes_for(@plan.vans, screen.layout)

  <div class="map" on.click={hand.put_back()}>
    <svg
      viewBox="{@bounds.left} {@bounds.top} {@bounds.width} {@bounds.height}"
      role="group"
      aria-label="Map of {game.place.name()}"
    >
      <Shingles/>
      <Scenery layout={screen.layout}/>
      for house in @plan.houses() {
        <AtHouse house={house}><Building plan={@plan} house={house}/></AtHouse>
      }
      for route in @routes key route.van.from { <RouteLine route={route}/> }
      for house in @plan.houses() {
        <AtHouse house={house} class="house" role="group" aria-label={@plan.name_of(house)}>
          <Windows plan={@plan} house={house}/>
          <Sign outlook={outlook(@plan, house)}/>
        </AtHouse>
      }
      for route in @routes key route.van.from { <MovingVan route={route}/> }
    </svg>
  </div>
}

// Draws its children in a house's lot, and in that house's color.
view AtHouse(house: Size, children: view(), ...g) {
  <g class="tint-{house}" transform={screen.layout.houses[house].origin().translation()} ...>
    children()
  </g>
}
