const east_then_south = [
  Point { x: 0.0, y: 0.0 },
  Point { x: 300.0, y: 0.0 },
  Point { x: 300.0, y: 100.0 },
]

test "a van covers equal distances in equal shares, and faces the way that it's going" {
  expect pose_along(east_then_south, 0.5)
    == Pose { point: Point { x: 200.0, y: 0.0 }, heading: 0.0 }
  expect pose_along(east_then_south, 1.0) == Pose { point: east_then_south[2], heading: 90.0 }
}

test "rounding keeps the ends, and cuts the corner" {
  path = svg_path(with_round_corners(east_then_south))
  expect path.starts_with("M 0.0 0.0 L 285.0 0.0") and path.ends_with("L 300.0 15.0 L 300.0 100.0")
  expect not path.contains("300.0 0.0")
}
