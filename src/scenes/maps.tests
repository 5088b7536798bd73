// Small maps that several files of scenes start from. A drawing shows the ids on an empty map.
import ./client {
  add_building, add_entrance, add_facility, add_footpath, add_points, add_water_point, points_at,
}
import ./model { Edit }

// Two rooms side by side. The second survey doubled their shared corners, as 7 and 8.
//   4---3 8---6
//   |   | |   |
//   1---2 7---5
pub fn add_two_surveys() {
  add_points([(0, 0), (20, 0), (20, 20), (0, 20), (40, 0), (40, 20), (21, 0), (21, 21)])
}

// West and East, whose shared wall runs from (20,0) to (20,20) by way of these corners.
pub fn add_west_and_east(middle: [(Int, Int)] = [(20, 10)]) -> (Int, Int) {
  (
    add_building(points_at([(0, 0), (20, 0)] + middle + [(20, 20), (0, 20)])),
    add_building(points_at([(20, 0), (40, 0), (40, 20), (20, 20)] + middle.reversed())),
  )
}

// The lean-to's corner (60,30) lies on the hall's east wall, but the hall doesn't list it.
pub fn add_hall_and_lean_to() -> (Int, Int) {
  (
    add_building(points_at([(0, 0), (60, 0), (60, 60), (0, 60)])),
    add_building(points_at([(60, 0), (100, 0), (100, 30), (60, 30)])),
  )
}

// A flat triangle, whose tip is only 4 steps from its back wall.
pub fn add_kiosk() -> Int { add_building(points_at([(0, 0), (20, 0), (10, 4)])) }

// Four rooms in a block, each with a door, and some stray points among their corners.
//   7---8---9
//   | 3 | 4 |
//   4---5---6
//   | 1 | 2 |
//   1---2---3
pub fn add_block() {
  add_points(List.filled_by(9, i => (i % 3 * 8, i / 3 * 8)) + [(9, 9), (8, 0), (-1, 7), (12, 4)])
  for low in [1, 2, 4, 5] {
    _ = add_entrance(add_facility("clinic"), low, add_building([low, low + 1, low + 4, low + 3]))
  }

  _ = (add_footpath([12, 10, 13]), add_footpath([11, 3]), add_water_point(10), add_water_point(9))
}

// The block, with a second door in each room. The weld, the join and the division below then each
// change some doors, and leave others. The attachment bends a wall of two rooms, and a footpath
// along it.
pub fn add_block_with_doors() {
  add_block()
  for room in 1..=4 { _ = add_entrance(room, 5, room) }
  _ = add_footpath([6, 5])
}

// One valid repair of each kind, for that map.
pub const a_move: Edit = :move(5, 10, 7)
pub const a_weld: Edit = :weld(10, 5)
pub const an_attachment: Edit = :attach(13, 5, 6)
pub const a_join: Edit = :join(1, 2)
pub const a_division: Edit = :divide(1, 2, 4)
