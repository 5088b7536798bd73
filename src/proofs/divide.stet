// Why each wall goes to just one part.
part of divide

proof fn cut_shares_out_walls(ring: [Point], end: Int) {
  require all_differ(ring), 2 <= end <= ring.size - 2
  claim every a: Point, b: Point {
    if has_wall(ring, a, b) {
      has_wall(ring[..end + 1], a, b) != has_wall(ring[end..] + [ring[0]], a, b)
    } else {
      has_wall(ring[..end + 1], a, b) == (a == ring[end] and b == ring[0])
        and has_wall(ring[end..] + [ring[0]], a, b) == (a == ring[0] and b == ring[end])
    }
  }
}
