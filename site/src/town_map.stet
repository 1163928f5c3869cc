// The map, which is drawn in layers from the ground up.
import ./building { Building, Shingles }
import ./carrying { DragArea }
import ./day
import ./game
import ./hand
import ./keys
import ./night { Darkness, Fireworks, Lamplight }
import ./nightfall { outlook }
import ./plan { Plan }
import ./routes { routes_for }
import ./scenery { Scenery }
import ./screen
import ./sign { Dream, Sign }
import ./traffic { MovingVan, RouteLine }
import ./windows { CarriedLetter, Windows }

pub view TownMap() {
  live bounds = screen.layout.bounds()
  live plan = hand.preview
  live routes = routes_for(@plan.vans, screen.layout)

  <DragArea class="map">
    <svg
      viewBox="{@bounds.left} {@bounds.top} {@bounds.width} {@bounds.height}"
      role="group"
      aria-label="Map of {game.place.name()}"
    >
      <rect
        id="map-bounds"
        fill="none"
        x={@bounds.left}
        y={@bounds.top}
        width={@bounds.width}
        height={@bounds.height}
      />
      <Shingles/>
      <g role="presentation" on.click={hand.put_back()}>
        <Scenery layout={screen.layout}/>
        for house in @plan.houses() {
          <AtHouse house={house}><Building plan={@plan} house={house}/></AtHouse>
        }
      </g>
      <Darkness bounds={@bounds}/>
      for route in @routes key route.van.from { <RouteLine route={route}/> }
      if day.is_won { <Fireworks bounds={@bounds}/> }
      for house in @plan.houses() { <Household plan={@plan} house={house}/> }
      for route in @routes key route.van.from { <MovingVan route={route}/> }
      <CarriedLetter/>
    </svg>
  </DragArea>
}

// This is the part of a house that can still be seen after dark.
view Household(plan: Plan, house: Size) {
  live is_lit = day.lit_houses.has(house)
  live is_dark = day.hour == :night and not @is_lit

  <AtHouse
    house={house}
    class="house"
    class.lit={@is_lit}
    class.unlit={@is_dark}
    role="group"
    aria-label={plan.name_of(house)}
    on.keydown={keys.move_focus(event, house)}
    style.--light-delay="{house * day.milliseconds_between_lights}ms"
  >
    if @is_lit { <Lamplight/> }
    <Windows plan={plan} house={house}/>
    if day.hour == :morning or @is_dark { <Sign outlook={outlook(plan, house)}/> }
    if day.hour == :morning and game.dreams.over(house) is some(word) {
      <Dream word={word}/>
    }
  </AtHouse>
}

// Draws its children in a house's lot, and in that house's color.
view AtHouse(house: Size, children: view(), ...g) {
  <g class="tint-{house}" transform={screen.layout.houses[house].origin().translation()} ...>
    children()
  </g>
}
