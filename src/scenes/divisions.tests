// Dividing a building between two of its corners.
import ../main { with_server }
import ./client {
  add_building, add_entrance, add_facility, add_member, admin, buildings_entered, corners_of,
  divide, points_at, read_map, refusal,
}
import ./maps { add_two_surveys }

with main

test "dividing a building keeps its area, and gives each entrance to the part that it's on" {
  with_server(() => {
    add_two_surveys()
    (hall, neighbor) = (add_building([1, 2, 5, 6, 3, 4]), add_building([6, 8, 3]))
    clinic = add_facility("clinic")
    for corner in [1, 2, 3, 6] { _ = add_entrance(clinic, corner, hall) }
    _ = add_entrance(clinic, 6, neighbor)

    divided = divide(hall, 3, 2)
    added = divided.int_at("added.id")
    expect divided.json_at("kept") == admin().get("/buildings/{hall}").body
    expect divided.json_at("added") == admin().get("/buildings/{added}").body
    expect divided.json_at("kept.area") == "400.0" and divided.json_at("added.area") == "400.0"
    expect divided.text_at("added.name") == "House"
    expect corners_of(hall) == [3, 4, 1, 2] and corners_of(added) == [2, 5, 6, 3]
    expect buildings_entered(clinic) == [hall, hall, hall, added, neighbor]

    named = admin().post("/divisions", `{"building":1,"from":1,"to":3,"name":"Shop"}`)
    expect named.text_at("kept.name") == "House" and named.text_at("added.name") == "Shop"
  })
}

test "a division that's refused changes nothing" {
  with_server(() => {
    add_two_surveys()
    hall = add_building([1, 2, 5, 6, 3, 4])
    before = read_map()
    expect refusal(divide(hall, 1, 5)) == "422 cut_not_inside"
    expect refusal(divide(hall, 1, 2)) == "422 cut_too_short"
    expect refusal(divide(hall, 1, 8)) == "422 not_a_corner"
    expect refusal(divide(99, 2, 3)) == "422 no_such_building"
    expect divide(hall, 2, 3, add_member(:volunteer, "amina")).status() == 403
    expect read_map() == before
    expect divide(hall, 2, 3, add_member(:reviewer, "baraka")).status() == 200
  })
}

test "a division may not give the added part an empty name" {
  with_server(() => {
    _ = add_building(points_at([(0, 0), (20, 0), (20, 20), (0, 20)]))
    before = read_map()
    expect admin().post("/divisions", `{"building":1,"from":1,"to":3,"name":""}`).status() == 400
    expect read_map() == before
  })
}
