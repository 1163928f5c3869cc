// Where everything stands. Lots are in a grid, with a street below each row and an avenue between
// each two columns. Lengths are in the units of the map's viewBox.
import ./places { Scale }

pub const lot_width = 240.0
pub const lot_height = 172.0
pub const road_width = 48.0

const sky_height = 76.0
const verge = 10.0

pub data Point { x: F64, y: F64 }
pub data Area { left: F64, top: F64, width: F64, height: F64 }
pub data Lot { row: Int, column: Int }

pub data Streets { rows: Int, columns: Int, houses: List<Lot>, towers: List<Lot>, parks: List<Lot> }

// Each group is a row of lots, where H is a house, T the bell tower and P a park.
table sketch(scale: Scale, is_narrow: Bool) -> Str {
  :hamlet  | false => "HTH PHP"
  :village | false => "HTH HHH"
  :borough | false => "HHH HTH HHH"
  :city    | false => "HHHH HTHH HHHH"
  :hamlet  | true  => "HT HH"
  :village | true  => "HT HH HH"
  :borough | true  => "HT HH HH HH PH"
  :city    | true  => "HT HH HH HH HH HH"
}

pub fn Streets.new(scale: Scale, is_narrow: Bool) -> Streets {
  rows = sketch(scale, is_narrow).words().list()
  Streets {
    rows: rows.size,
    columns: rows[0].size,
    houses: lots_marked(rows, 'H'),
    towers: lots_marked(rows, 'T'),
    parks: lots_marked(rows, 'P'),
  }
}

fn lots_marked(rows: [Str], wanted: u8) -> List<Lot> {
  var lots = List<Lot>()
  for row, marks in rows {
    for column, mark in marks.bytes {
      if mark == wanted { lots.push(Lot { row, column }) }
    }
  }

  lots
}

// The part of the map that's always in sight. The countryside goes on beyond it.
pub fn Streets.bounds(self) -> Area {
  Area {
    left: -verge,
    top: -sky_height,
    width: F64(@columns) * (lot_width + road_width) - road_width + 2.0 * verge,
    height: F64(@rows) * (lot_height + road_width) + sky_height + 2.0 * verge,
  }
}

pub fn Streets.house_at(self, point: Point) -> Size? {
  @houses.find_where(lot => lot.contains(point))
}

// The nearest house that's this many rows further down the map.
pub fn Streets.house_across(self, house: Size, rows_down: Int) -> Size? {
  home = @houses[house]
  row = @houses.filter(lot => lot.row == home.row + rows_down)
  @houses.find(try row.min_by(lot => (lot.column - home.column).abs()))
}

pub fn Lot.contains(self, point: Point) -> Bool {
  (point.x - @origin().x).abs() < lot_width / 2.0 and 0.0 < point.y - @origin().y < lot_height
}

// Things in a lot are drawn from the middle of its top edge.
pub fn Lot.origin(self) -> Point {
  Point {
    x: F64(@column) * (lot_width + road_width) + lot_width / 2.0,
    y: F64(@row) * (lot_height + road_width),
  }
}

// The middle of the street below a row.
pub fn street_y(row: Int) -> F64 { F64(row + 1) * (lot_height + road_width) - road_width / 2.0 }

// The middle of the avenue to the right of a column.
pub fn avenue_x(column: Int) -> F64 {
  F64(column + 1) * (lot_width + road_width) - road_width / 2.0
}

pub fn Point.translation(self) -> Text { "translate({@x.to_fixed(1)} {@y.to_fixed(1)})" }
