// Everything on the map that takes no part in the game.
import ./streets { Lot, Streets, avenue_x, lot_height, lot_width, road_width, street_y }

// The countryside runs this far from the town, which fills a window of any likely shape.
pub const horizon = 3000.0

pub view Scenery(layout: Streets) {
  <g aria-hidden="true">
    <Sky width={layout.bounds().width}/>
    <Fields/>
    <Roads layout={layout}/>
    <Woods layout={layout}/>
    for index, lot in layout.parks key index {
      <g transform={lot.origin().translation()}>
        if index == 0 { <Pond/> } else { <Orchard/> }
      </g>
    }
    for index, lot in layout.towers key index { <BellTower lot={lot}/> }
  </g>
}

view Sky(width: F64) {
  <rect class="sky" x={-horizon} y={-horizon} width={3.0 * horizon} height={2.0 * horizon}/>
  <g transform="translate({width * 0.3} -36)"><circle class="sun" r="22"/></g>
  for index in -3..7 {
    <g transform="translate({index * 290 + 40} {-26 - (index * 7).floor_mod(3) * 46})">
      <path
        class="cloud"
        d="M 0 0 a 11 11 0 0 1 4 -21 a 18 18 0 0 1 33 -7 a 14 14 0 0 1 21 8 a 10 10 0 0 1 2 20 z"
      />
    </g>
  }
}

view Fields() {
  <pattern id="tufts" width="170" height="130" patternUnits="userSpaceOnUse">
    <path class="tuft" d="M 22 40 l -3 -6 m 3 6 v -8 m 0 8 l 4 -6 M 120 110 l -3 -6 m 3 6 l 3 -7"/>
    <circle class="daisy" cx="84" cy="22" r="2"/>
    <circle class="daisy" cx="46" cy="96" r="2"/>
  </pattern>
  <path
    class="far-hills"
    d="M {-horizon} 8 q 140 -50 280 0 {"t 280 0 ".repeat(30)} V 200 H {-horizon} z"
  />
  <path
    class="grass"
    d="M {-horizon} 44 q 210 -30 420 0 {"t 420 0 ".repeat(20)} V {horizon} H {-horizon} z"
  />
  <rect fill="url(#tufts)" x={-horizon} y="70" width={3.0 * horizon} height={horizon}/>
}

fn road_path(layout: Streets) -> Text {
  var path = ""
  for row in 0..layout.rows { path.add("M {-horizon} {street_y(row)} H {2.0 * horizon} ") }
  for column in 0..layout.columns - 1 {
    path.add("M {avenue_x(column)} {street_y(0)} V {horizon} ")
  }

  path
}

view Roads(layout: Streets) {
  <path class="curb" d={road_path(layout)} stroke-width={road_width + 6.0}/>
  <path class="road" d={road_path(layout)} stroke-width={road_width}/>
}

// Trees line the streets on their way out of town, and fill the blocks to its south.
view Woods(layout: Streets) {
  live east = avenue_x(layout.columns - 1)

  for row in 0..layout.rows {
    for step in 0..5 {
      distance = F64(44 + step * 78 + (row + step) % 3 * 16)
      y = street_y(row) - F64(44 + (row * 2 + step * 3) % 4 * 19)
      <Tree x={-distance} y={y} is_pine={(row + step) % 2 == 0}/>
      <Tree x={@east + distance - 20.0} y={y} is_pine={(row + step) % 3 == 1}/>
    }
  }
  for column in -2..layout.columns + 2 {
    block = Lot { row: layout.rows, column }.origin()
    for step in 0..3 {
      y = block.y + F64(78 + (column + step * 2).floor_mod(3) * 22)
      <Tree x={block.x + F64(step - 1) * 70.0} y={y} is_pine={(column + step) % 2 == 0}/>
    }
  }
}

view Tree(x: F64, y: F64, is_pine: Bool = false, has_apples: Bool = false) {
  <g transform="translate({x} {y})">
    <ellipse class="shadow" rx="18" ry="4"/>
    <rect class="trunk" x="-3" y="-20" width="6" height="20" rx="2"/>
    if is_pine {
      <path class="pine" d="M 0 -62 l 13 22 h -6 l 13 26 h -40 l 13 -26 h -6 z"/>
    } else {
      <circle class="leaves" cy="-36" r="22"/>
      <circle class="sunlit-leaves" cx="-6" cy="-42" r="12"/>
    }
    if has_apples {
      <path class="apples" d="M -11 -32 h 0 M 3 -47 h 0 M 10 -29 h 0"/>
    }
  </g>
}

view Pond() {
  <Tree x={-84.0} y={78.0} is_pine={true}/>
  <Tree x={76.0} y={74.0}/>
  <path
    class="pond"
    d="M -84 116 q 0 -38 62 -40 q 34 -2 58 12 q 52 6 48 34 q -6 30 -84 28 q -84 -2 -84 -34 z"
  />
  <path class="ripple" d="M -58 120 h 20 M 26 132 h 26 M 34 106 h 14"/>
  <g class="duck">
    <path class="beak" d="M 6 97 l 8 3 l -8 3 z"/>
    <path d="M -22 104 q 8 5 16 2 a 8 8 0 1 1 11 0 q 6 13 -10 13 q -16 0 -17 -15 z"/>
  </g>
}

view Orchard() {
  for index in 0..5 {
    <Tree x={F64(index - 2) * 42.0} y={F64(82 + index % 2 * 56)} has_apples={true}/>
  }
  <path class="fence" d="M -104 156 h 208 m -200 -8 {"v 16 m 16 -16 ".repeat(13)}"/>
}

view BellTower(lot: Lot) {
  <g transform={lot.origin().translation()}>
    <path class="square" d="M -76 172 q 0 -42 76 -42 t 76 42 z"/>
    <Tree x={-82.0} y={132.0}/>
    <Tree x={82.0} y={132.0}/>
    <rect class="stone" x="-31" y="40" width="62" height="112"/>
    <path class="ledge" d="M -35 90 h 70 M -35 152 h 70"/>
    <path class="spire" d="M -39 42 Q -12 28 0 4 Q 12 28 39 42 z"/>
    <path
      class="arch"
      d="M -20 87 v -20 a 20 20 0 0 1 40 0 v 20 z M -9 150 v -9 a 9 9 0 0 1 18 0 v 9 z"
    />
    <g transform="translate(0 52)">
      <path
        class="bell"
        d="M -14 25 q 5 -4 5 -14 a 9 9 0 0 1 18 0 q 0 10 5 14 z M -4 26 a 4 4 0 0 0 8 0 z"
      />
    </g>
    <g transform="translate(0 111)">
      <circle class="clock" r="14"/>
      <path class="clock-hand" d="M 0 0 v -10"/>
      <path class="clock-hand hour" d="M 0 0 h -7"/>
    </g>
  </g>
}
