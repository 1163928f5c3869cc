// The way that each van takes through the streets. Vans that share a road get lanes of their own,
// as lines do on a subway map.
import ./curves { with_round_corners }
import ./plan { Van }
import ./streets { Lot, Point, Streets, avenue_x, road_width, street_y }

// A van leaves from the right of its house's door, and parks to the left of the next house's.
const parking_x = 46.0
const driveway_x = 98.0
const driveway_y = 156.0

const widest_lane = 10.0

// Two stretches may share a lane if there's this much room between them.
const clearance = road_width - 4.0

pub data Route { van: Van, points: List<Point> }

type Road = street(row: Int) | avenue(column: Int)
type Stretch { road: Road, start: F64, end: F64, lane: Int = 0 }

// Lanes are given out in the order of booking, so that a new van doesn't push the others around.
pub fn routes_for(vans: [Van], layout: Streets) -> List<Route> {
  var traffic = List<Stretch>(), journeys = List<List<Stretch>>()
  for van in vans {
    var journey = stretches(layout.houses[van.from], layout.houses[van.to], layout.columns)
    for edit stretch in journey { stretch.lane = free_lane(stretch, traffic) }
    traffic.extend(journey)
    journeys.push(journey)
  }

  List.filled_by(vans.size, index => {
    van = vans[index]
    turns = corners(layout.houses[van.from], layout.houses[van.to], journeys[index], traffic)
    Route { van, points: with_round_corners(turns) }
  })
}

fn stretches(from: Lot, to: Lot, columns: Int) -> List<Stretch> {
  (start, end) = (from.origin().x + driveway_x, to.origin().x - driveway_x)
  if from.row == to.row { return [Stretch { road: :street(from.row), start, end }] }

  avenue = if to.column < from.column { from.column - 1 } else { min(from.column, columns - 2) }
  [
    Stretch { road: :street(from.row), start, end: avenue_x(avenue) },
    Stretch { road: :avenue(avenue), start: street_y(from.row), end: street_y(to.row) },
    Stretch { road: :street(to.row), start: avenue_x(avenue), end },
  ]
}

fn Stretch.meets(self, other: Stretch) -> Bool {
  @road == other.road
    and min(@start, @end) < max(other.start, other.end) + clearance
    and min(other.start, other.end) < max(@start, @end) + clearance
}

fn free_lane(stretch: Stretch, traffic: [Stretch]) -> Int {
  var lane = 0
  while traffic.any(other => other.lane == lane and other.meets(stretch)) { lane += 1 }

  lane
}

// A road's lanes are spread about its middle, and get narrower if there are many.
fn lane_offset(stretch: Stretch, traffic: [Stretch]) -> F64 {
  lanes = traffic.filter(other => other.road == stretch.road).map(other => other.lane)
  last_lane = F64(lanes.max() else stretch.lane)
  (F64(stretch.lane) - last_lane / 2.0) * min(widest_lane, road_width / (last_lane + 1.0))
}

fn corners(from: Lot, to: Lot, journey: [Stretch], traffic: [Stretch]) -> List<Point> {
  (home, goal) = (from.origin(), to.origin())
  var corner = Point { x: home.x + driveway_x, y: home.y + driveway_y }
  var points: List<Point> = [Point { ..corner, x: home.x + parking_x }, corner]
  for stretch in journey {
    match stretch.road {
      :street(row) => corner.y = street_y(row) + lane_offset(stretch, traffic)
      :avenue(column) => corner.x = avenue_x(column) + lane_offset(stretch, traffic)
    }

    points.push(corner)
  }

  points.push(Point { x: goal.x - driveway_x, y: corner.y })
  points.push(Point { x: goal.x - driveway_x, y: goal.y + driveway_y })
  points.push(Point { x: goal.x - parking_x, y: goal.y + driveway_y })
  points
}
