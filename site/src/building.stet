// The outside of a house, with its morning word on the roof.
import ./plan { Plan }
import ./rooms { wall_width }

type Roof = hipped | gabled | curved

fn roof_path(roof: Roof, eaves: F64) -> Text {
  match roof {
    :hipped => "M {-eaves} 54 L {26.0 - eaves} 16 H {eaves - 26.0} L {eaves} 54 z"
    :gabled => "M {-eaves} 54 v -6 L 0 6 L {eaves} 48 v 6 z"
    :curved => "M {-eaves} 54 C {-eaves} 20 -60 12 0 12 S {eaves} 20 {eaves} 54 z"
  }
}

pub view Building(plan: Plan, house: Size) {
  live word = plan.words[house]
  live width = wall_width(@word.size)
  live side = @width / 2.0
  live plate_width = F64(@word.size) * 15.0 + 20.0

  <g aria-hidden="true">
    <rect class="shadow" x={-@side - 6.0} y="132" width={@width + 12.0} height="11" rx="5"/>
    <path class="doorstep" d="M -12 138 h 24 l 4 34 h -32 z"/>
    <rect class="chimney" x={@side - 42.0} y="8" width="16" height="36" rx="2"/>
    <rect class="wall" x={-@side} y="52" width={@width} height="86" rx="3"/>
    <rect class="shadow" x={-@side} y="52" width={@width} height="8"/>
    <path class="roof" d={roof_path(Roof.all[house % 3], @side + 4.0)}/>
    <path fill="url(#shingles)" d={roof_path(Roof.all[house % 3], @side + 4.0)}/>
    <path class="door" d="M -11 138 v -13 a 11 11 0 0 1 22 0 v 13 z"/>
    <circle class="knob" cx="5" cy="128" r="1.6"/>
    <Shrub x={22.0 - @side}/>
    <Shrub x={@side - 22.0}/>
    <rect class="plate" x={-@plate_width / 2.0} y="26" width={@plate_width} height="23" rx="6"/>
    <text class="morning-word" x="1" y="43.5">
      for position, letter in @word key position {
        <tspan class.leaving={plan.van_from(house)?.leaver == position}>"{Char(letter)}"</tspan>
      }
    </text>
  </g>
}

view Shrub(x: F64) {
  <g transform="translate({x} 140)">
    <path class="shrub" d="M -17 0 a 8 8 0 0 1 6 -13 a 11 11 0 0 1 21 0 a 8 8 0 0 1 7 13 z"/>
    <path class="blossoms" d="M -10 -6 h 0 M -1 -14 h 0 M 8 -6 h 0"/>
  </g>
}

// The map draws this once, for every roof to use.
pub view Shingles() {
  <pattern id="shingles" width="16" height="20" patternUnits="userSpaceOnUse">
    <path class="shingle" d="M 0 2 q 8 10 16 0 M -8 12 q 8 10 16 0 q 8 10 16 0"/>
  </pattern>
}
