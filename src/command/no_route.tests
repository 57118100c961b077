// A neighborhood that has no route before any request is granted stops the run, with exit code 1.
import server/scenarios
import ../input_file { InputFile }
import ../main { failure, run_on, run_on_file }
import ../permits { Docket, Permit }
import ../samples { millbrook, millbrook_with, permit, request }
import ../samples { high_street, mill_bridge, north_bridge, orchard_close, quarry_lane, river_walk }

const never_a_route = "there's no route to the hospital from Orchards, even with every street open"

// Orchard Close starts from a junction that no other street reaches.
fn with_island(docket: Docket) -> InputFile {
  var file = InputFile(docket)
  file.streets[orchard_close].from = "Island"
  file
}

test "a neighborhood that never has a route exits with 1" with scenarios {
  expect run_on_file(with_island(millbrook())) == failure(1, never_a_route)
}

test "with no requests, a neighborhood that never has a route still exits with 1" with scenarios {
  issued: List<Permit> = [
    permit("P1", orchard_close, "2020-06-01", "2020-06-02"),
    permit("P2", high_street, "2020-06-01", "2020-06-05"),
  ]

  expect run_on_file(with_island(millbrook_with())) == failure(1, never_a_route)
  expect run_on_file(with_island(millbrook_with(issued: issued))) == failure(1, never_a_route)
}

test "a neighborhood that's already cut off exits with 1" with scenarios {
  var docket = millbrook()
  docket.issued[0].closure.street = orchard_close
  expect run_on(docket)
    == failure(1, "on 2027-03-08, the issued permits (P-7) already cut off Orchards")
}

test "the message for a cut-off names only permits that are in force on that day" with scenarios {
  // P-7 closes Hill Road from the 8th to the 12th, and P-8 closes the other way on its last day.
  var docket = millbrook()
  docket.issued = [
    permit("ended", high_street, "2027-03-01", "2027-03-11"),
    permit("later", orchard_close, "2027-03-13", "2027-03-14"),
    permit("P-8", quarry_lane, "2027-03-12", "2027-03-20"),
    docket.issued[0],
  ]

  expect run_on(docket)
    == failure(1, "on 2027-03-12, the issued permits (P-8, P-7) already cut off Orchards")
}

test "the message for a cut-off leaves out the permits that it would happen without"
    with scenarios {
  // Either North Bridge or River Walk would do. The bridge is listed first, so it's set aside.
  docket = millbrook_with([request("deck", mill_bridge, 3, "2027-03-03", "2027-03-28")], issued: [
    permit("P1", north_bridge, "2027-03-08", "2027-03-12"),
    permit("P2", high_street, "2027-03-08", "2027-03-12"),
    permit("P3", mill_bridge, "2027-03-10", "2027-03-11"),
    permit("P4", river_walk, "2027-03-09", "2027-03-10"),
    permit("P5", mill_bridge, "2027-03-10", "2027-03-19"),
  ])

  expect run_on(docket)
    == failure(1, "on 2027-03-10, the issued permits (P3, P4, P5) already cut off Riverside")
}
