// How the vehicle stands on the ground with its books, and how that ground sinks.
import ../replies
import ../vehicle { Vehicle }
import ./helpers { expect_replies, expect_reply, send, vehicle_after }
import ./stops { ground_at }

// ## Ground and books

test "an empty vehicle on flat ground rests on its wheels, a little lower at the rear" {
  var vehicle = Vehicle.new()
  expect_replies(edit vehicle, [
    ("STATUS", "OK level=yes pitch=2.4 roll=0.0 twist=0.0"),
    ("SUPPORTS wheel", "OK contact=yes,yes,yes,yes load=1600.0,1600.0,1900.0,1900.0"),
    ("SUPPORTS jack", "OK contact=no,no,no,no gap=286.0,286.0,274.0,274.0"),
  ])
}

test "each bay loads the corners as README.md says" {
  for (bay, grams) in [
    ("FL", [1_672_000, 1_608_000, 1_918_000, 1_902_000]),
    ("FR", [1_608_000, 1_672_000, 1_902_000, 1_918_000]),
    ("ML", [1_645_000, 1_605_000, 1_945_000, 1_905_000]),
    ("MR", [1_605_000, 1_645_000, 1_905_000, 1_945_000]),
    ("RL", [1_609_000, 1_601_000, 1_981_000, 1_909_000]),
    ("RR", [1_601_000, 1_609_000, 1_909_000, 1_981_000]),
  ] {
    vehicle = vehicle_after(["BOOKS {bay} 500", "BOOKS {bay} 100"])
    expect vehicle.chassis.books.corner_weights() == grams
  }
}

test "books on one side tip the floor that way" {
  var vehicle = vehicle_after(["BOOKS FR 500", "BOOKS MR 500", "BOOKS RR 500"])
  expect_reply(edit vehicle, "STATUS", "OK level=no roll=12.0")
  expect send(edit vehicle, "RESET") == replies.status(Vehicle.new())
}

test "the floor is level up to 10 mm in a metre" {
  var vehicle = vehicle_after(["GROUND FL wheel 20 0", "GROUND RL wheel 20 0"])
  expect_replies(edit vehicle, [
    ("STATUS", "OK level=yes roll=10.0"),
    ("GROUND FL wheel 21 0", "OK level=no roll=10.3"),
  ])

  vehicle = vehicle_after(["GROUND RL wheel 62 0", "GROUND RR wheel 62 0"])
  expect_replies(edit vehicle, [
    ("STATUS", "OK level=yes pitch=-10.0"),
    ("GROUND RL wheel 63 0", "OK level=no pitch=-10.1"),
  ])
}

test "the rules go by finer values than the readings" {
  var vehicle = vehicle_after(["GROUND FL wheel 20 0", "GROUND RL wheel 20 0"])
  expect_replies(edit vehicle, [
    ("STATUS", "OK level=yes roll=10.0"),
    ("BOOKS FR 5", "OK level=no roll=10.0"),
    ("LIFT lower", "ERR not_level"),
  ])
}

// Four wheels at 40 mm a tonne and the frame at 25 take up 185 mm with one tonne of warp.
test "a bump under one wheel loads its diagonal and twists the frame" {
  var vehicle = vehicle_after(["GROUND FL wheel 185 0"])
  expect_replies(edit vehicle, [
    ("STATUS", "OK twist=25.0"),
    ("SUPPORTS wheel", "OK load=2600.0,600.0,900.0,2900.0"),
  ])
}

test "a rise at the front right reads as negative roll and twist" {
  var vehicle = vehicle_after(["GROUND FR wheel 185 0"])
  expect_reply(edit vehicle, "STATUS", "OK pitch=20.9 roll=-46.3 twist=-25.0")
}

test "a saddle isn't level, even with no tilt" {
  var vehicle = vehicle_after(["GROUND FL wheel 100 0", "GROUND RR wheel 100 0"])
  expect_reply(edit vehicle, "STATUS", "OK level=no pitch=2.4 roll=0.0 twist=27.0")
}

test "a wheel hangs over a deep hole" {
  var vehicle = vehicle_after(["GROUND FR wheel -400 0"])
  expect_reply(
    edit vehicle,
    "SUPPORTS wheel",
    "OK contact=yes,no,yes,yes load=3200.0,0.0,300.0,3500.0 gap=0.0,104.0,0.0,0.0",
  )
}

test "a retracted jack can ground on a rock" {
  var vehicle = vehicle_after(["GROUND FL jack 300 0"])
  expect_reply(edit vehicle, "SUPPORTS jack", "OK contact=yes,no,no,no")
}

test "new ground has no blocks on it and hasn't sunk" {
  var vehicle =
    vehicle_after(["GROUND FL jack 0 30", "BLOCKS FL jack 1", "JACK FL 300", "WAIT 600"])
  expect_replies(edit vehicle, [
    ("SUPPORTS jack", "OK sunk=10.7,0.0,0.0,0.0"),
    ("GROUND FL jack 0 30", "OK"),
  ])
  expect vehicle == vehicle_after(["GROUND FL jack 0 30", "JACK FL 300"])
}

// ## Settling

test "soft ground sinks under load, most of the way in five minutes" {
  var vehicle = vehicle_after(ground_at("FL FR RL RR", 0, 10) + ["WAIT 300"])
  expect_replies(edit vehicle, [
    ("SUPPORTS wheel", "OK sunk=10.1,10.1,12.0,12.0"),
    ("WAIT 86400", "OK"),
    ("SUPPORTS wheel", "OK sunk=16.0,16.0,19.0,19.0"),
    ("SUPPORTS jack", "OK sunk=0.0,0.0,0.0,0.0"),
  ])
}

test "ground doesn't rise again when the books are taken out" {
  site = ground_at("FL FR RL RR", 0, 10) + ["BOOKS RL 500", "BOOKS RR 500", "WAIT 86400"]
  var vehicle = vehicle_after(site + ["BOOKS RL 0", "BOOKS RR 0", "WAIT 86400"])
  expect_reply(edit vehicle, "SUPPORTS wheel", "OK sunk=16.5,16.5,23.5,23.5")
}

test "a soft verge takes the floor out of level" {
  var vehicle = vehicle_after(ground_at("FR RR", 0, 20))
  expect_reply(edit vehicle, "WAIT 0", "OK level=yes")
  expect_reply(edit vehicle, "WAIT 3600", "OK level=no roll=17.5")
}

test "one long wait is the same as several short ones" {
  site = ground_at("FL RL", 40, 70) + ["JACK FL 330"]
  expect vehicle_after(site + ["WAIT 9000"])
    == vehicle_after(site + ["WAIT 1", "WAIT 599", "WAIT 8400"])
}
