// The report of the facilities that no footpath reaches.
import ../main { with_server }
import ./client {
  add_building, add_entrance, add_facility, add_footpath, add_points, add_water_point, admin, ids,
  move, new_point_at, point_at, points_of, trace_footpath, unreached, weld,
}
import ./maps { add_two_surveys }

with main

test "a facility is reported until a footpath touches one of its entrances" {
  with_server(() => {
    add_two_surveys()
    (house, clinic) = (add_building([1, 2, 3, 4]), add_facility("clinic"))
    expect unreached() == [clinic]

    _ = (add_entrance(clinic, 1, house), add_entrance(clinic, 3, house))
    _ = add_footpath([5, 2, 4])  // It touches the building, but at neither door.
    expect unreached() == [clinic]

    lane = add_footpath([6, 3, 8])
    expect unreached() == []
    expect admin().delete("/footpaths/{lane}").status() == 204
    expect unreached() == [clinic]
  })
}

test "a water point is reached at its own point or by a gate, but not by a doubled point" {
  with_server(() => {
    add_points([(0, 0), (9, 0), (9, 0), (5, 5)])
    (_on_path, doubled, fenced) = (add_water_point(2), add_water_point(3), add_water_point(4))
    _ = add_footpath([1, 2])
    expect unreached() == [doubled, fenced]

    first = admin().get("/reports/unreached-facilities?limit=1")
    rest = admin().get("/reports/unreached-facilities?after={first.text_at("next")}")
    expect ids(first) == [doubled] and ids(rest) == [fenced]

    _ = add_entrance(fenced, 1)
    expect unreached() == [doubled]
  })
}

test "a footpath of no length reaches nothing, until its points are apart" {
  with_server(() => {
    (first, second) = (new_point_at(500, 500), new_point_at(500, 500))
    (tap, toilet) = (add_water_point(first), add_facility("toilet"))
    _ = add_entrance(toilet, second)
    expect trace_footpath([first, second]).status() == 201 and unreached() == [tap, toilet]
    expect move(second, 500, 501).status() == 200 and unreached() == []
    expect move(second, 500, 500).status() == 200 and unreached() == [tap, toilet]
    _ = add_footpath([first, point_at(600, 500)])
    expect unreached() == [toilet]
  })
}

test "a footpath counts if any of its points is apart, until a weld leaves them in one place" {
  with_server(() => {
    add_points([(0, 0), (0, 0), (5, 0), (0, 0)])
    tap = add_water_point(1)
    lane = add_footpath([1, 2, 3, 2])  // Its first step has no length, and it ends where it began.
    expect unreached() == []
    expect weld(4, 3).status() == 200 and points_of(lane) == [1, 2, 4, 2]
    expect unreached() == [tap]
  })
}
