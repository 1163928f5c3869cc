import ./curves { pose_along }
import ./helpers { van }
import ./places { Scale }
import ./streets { lot_height, lot_width }

fn is_in(point: Point, lot: Lot) -> Bool {
  (point.x - lot.origin().x).abs() < lot_width / 2.0 and 0.0 < point.y - lot.origin().y < lot_height
}

test "a route goes from its own yard to the other's, and crosses no other lot" {
  layout = Streets(each(Scale.all), each(false, true))
  lots = layout.houses + layout.towers + layout.parks
  for from, home in layout.houses {
    for to, goal in layout.houses {
      if from == to { continue }
      points = routes_for([van(from, 0, to, 0)], layout)[0].points
      expect is_in(pose_along(points, 0.0).point, home)
      expect is_in(pose_along(points, 1.0).point, goal)
      for step in 0..=40 {
        point = pose_along(points, F64(step) / 40.0).point
        expect lots.all(lot => lot == home or lot == goal or not is_in(point, lot))
      }
    }
  }
}

fn halfway_heights(vans: [Van]) -> List<F64> {
  routes_for(vans, Streets(:city, false)).map(route => pose_along(route.points, 0.5).point.y)
}

test "vans that share a stretch of street get their own lanes" {
  expect halfway_heights([van(0, 0, 3, 0), van(3, 0, 0, 0), van(1, 0, 2, 0)])
    == [186.0, 196.0, 206.0]
}

test "vans that never meet keep to the middle of the street" {
  expect halfway_heights([van(0, 0, 1, 0), van(2, 0, 3, 0)]) == [196.0, 196.0]
}
