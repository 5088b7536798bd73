// The line that a footpath follows. Unlike an outline, it may loop or cross itself.
import ./attach { Attachment }
import ./grid { Point }
import ./lines { has_step }
import ./weld { Weld }

pub const max_points = 1000

pub type Track { pub readonly points: List<Point> }
  claim 2 <= @points.size <= max_points
  claim every i in 1..@points.size { @points[i - 1] != @points[i] }

pub type Flaw = too_few_points | too_many_points | repeats_a_point

pub fn Track.of(points: [Point]) -> Track {
  claim succeeds
    == (2 <= points.size <= 1000 and every i in 1..points.size { points[i - 1] != points[i] })
  claim if succeeds { result.points == points }
  claim if points.size > 1000 { fails Flaw.too_many_points }

  if points.size < 2 { fail Flaw.too_few_points }
  if points.size > max_points { fail Flaw.too_many_points }
  for i in 1..points.size {
    if points[i - 1] == points[i] { fail Flaw.repeats_a_point }
  }

  Track { points: copy points }
}

// It fails if the whole track would shrink to the kept point.
pub fn Track.welded(self, weld: Weld) -> Track {
  claim fails == every point in @points { point == weld.keep or point == weld.remove }
  claim if succeeds { not result.points.has(weld.remove) }
  claim if succeeds {
    every point in @points { result.points.has(weld.replaced(point)) }
  }

  claim if succeeds {
    every i in 1..@points.size { weld.keeps_step(@points[i - 1], @points[i], result.points) }
  }

  // It gains no point or step, and still runs between the same ends.
  claim if succeeds {
    every point in result.points {
      any was in @points { point == weld.replaced(was) }
    }
  }

  claim if succeeds {
    every i in 1..result.points.size {
      weld.comes_from_step(@points, result.points[i - 1], result.points[i])
    }
  }

  claim if succeeds { result.points.size <= @points.size }
  claim if succeeds {
    result.points.first() == weld.replaced(@points[0])
      and result.points.last() == weld.replaced(@points[@points.size - 1])
  }

  Track.of(weld.applied_to(@points))
}

// It fails if the track would have too many points.
pub fn Track.attached(self, attachment: Attachment) -> Track {
  claim succeeds == (@points.size + attachment.times_taken(@points) <= 1000)
  claim if fails { fails Flaw.too_many_points }
  claim if succeeds { result.points == attachment.bent(@points) }

  // It has both new steps in place of the edge, the same way round, and no other step changes.
  claim every a: Point, b: Point {
    if succeeds {
      has_step(result.points, a, b) == attachment.leaves_step(
        a,
        b,
        has_step(@points, a, b),
        has_step(@points, attachment.from, attachment.to),
        has_step(@points, attachment.to, attachment.from),
      )
    }
  }

  claim if succeeds {
    result.points.first() == @points.first() and result.points.last() == @points.last()
  }

  Track.of(attachment.applied_to(@points))
}
