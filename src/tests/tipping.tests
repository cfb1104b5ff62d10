// What the jacks may do at speed 0 while the lift is out.
import ./helpers { expect_accepted, expect_replies, expect_reply, send, vehicle_after }
import ./stops {
  ground_at, longer_jacks_on_the_low_side, nose_down_under_the_lift, sunk_in_the_dip, the_washout,
  up_on_its_jacks,
}

// ## On a level floor

test "while the lift is out, the jacks may trim the floor but not tip it" {
  var vehicle = vehicle_after(ground_at("FR RR", -100, 0) + ["LEVEL", "LIFT lower", "WAIT 20"])
  expect_replies(edit vehicle, [
    ("STATUS", "OK jacks=307,410,308,410"),
    ("RETRACT", "ERR lift_out"),
    ("JACK FL 312", "OK level=yes"),
  ])
}

test "where the lift holds back RETRACT's own order, stowing it or a run of JACKs gets round that" {
  wheels: List<Text> = ["GROUND FR wheel -65 0", "GROUND RL wheel -30 0", "GROUND RR wheel 75 0"]
  books: List<Text> = ["BOOKS RL 500", "BOOKS MR 500"]
  var vehicle = vehicle_after(wheels + books + ["LIFT lower", "WAIT 20", "LEVEL"])
  expect_reply(edit vehicle, "RETRACT", "ERR lift_out")

  // As README.md advises, a JACK that's refused is passed over.
  var by_hand = copy vehicle
  for target in reverse 0..=360 {
    for corner in ["FL", "FR", "RL", "RR"] { _ = send(edit by_hand, "JACK {corner} {target}") }
  }

  expect_reply(edit by_hand, "STATUS", "OK level=yes jacks=0,0,0,0 lift=down")

  expect_accepted(edit vehicle, ["LIFT stow", "WAIT 20"])
  expect_reply(edit vehicle, "RETRACT", "OK jacks=0,0,0,0")
}

test "while the lift is out, LEVEL flattens a floor that is only just level" {
  var vehicle = vehicle_after(ground_at("FR RR", -19, 0) + ["LIFT lower", "WAIT 20"])
  expect_replies(edit vehicle, [
    ("STATUS", "OK level=yes roll=9.5"),
    ("LEVEL", "OK pitch=-0.1 roll=0.0"),
  ])
}

test "while the lift is out, a jack that only the frame holds back is refused for twist" {
  var vehicle = vehicle_after(up_on_its_jacks + ["LIFT lower", "WAIT 20"])
  expect_reply(edit vehicle, "JACK RR 0", "ERR twist reach=500,500,500,467 low=FL,RR")
}

// ## On a floor that isn't level

test "a floor that has sunk under the lift isn't tipped further until the lift is stowed" {
  var vehicle = vehicle_after(sunk_in_the_dip)
  expect_replies(edit vehicle, [
    ("STATUS", "OK level=no pitch=0.9 roll=11.8 jacks=307,440,308,441 lift=down block=none"),
    ("RETRACT", "ERR lift_out"),
    ("JACK RR 430", "ERR lift_out"),
    ("JACK FL 317", "ERR lift_out"),
    ("JACK RL 400", "ERR twist reach=307,440,350,441 low=FL,RR"),
    ("JACK RR 445", "OK level=no pitch=0.5 roll=10.8"),
    ("LEVEL", "OK jacks=307,459,308,470"),
    ("LIFT stow", "OK"),
    ("WAIT 20", "OK"),
    ("RETRACT", "OK roll=63.2 jacks=0,0,0,0 lift=stowed"),
  ])
}

// At 300 mm the pitch would be within its limit, but the roll would be 44.1.
test "under the lift, a better pitch doesn't excuse a worse roll" {
  var vehicle = vehicle_after(nose_down_under_the_lift)
  expect_replies(edit vehicle, [
    ("STATUS", "OK pitch=-22.6 roll=12.5 lift=halted"),
    ("JACK FL 100", "OK pitch=-22.6 roll=12.5 jacks=100,0,0,0"),
    ("JACK FL 300", "ERR lift_out"),
  ])
}

// On the wheels the pitch would be -17.6.
test "under the lift, the pitch may not get worse, but a roll may grow within its limit" {
  var vehicle = vehicle_after(ground_at("FL FR", -100, 0) + ["LEVEL", "LIFT lower", "WAIT 7"])
  expect_replies(edit vehicle, [
    ("GROUND FL jack -170 0", "OK"),
    ("GROUND FR jack -170 0", "OK pitch=-13.6 roll=0.0 lift=halted block=none"),
    ("RETRACT", "ERR lift_out"),
    ("JACK FL 410", "OK pitch=-12.5 roll=2.9"),
  ])
}

// The pitch stays outside its limit, so the floor is never level on the way.
test "under the lift, the roll may swing to the other side, but no further than it was" {
  var vehicle = vehicle_after(nose_down_under_the_lift)
  expect_replies(edit vehicle, [
    ("STATUS", "OK pitch=-22.6 roll=12.5"),
    ("JACK FR 259", "ERR lift_out"),
    ("JACK FR 258", "OK pitch=-12.6 roll=-12.4"),
  ])
}

// The roll would go from 15.0 to -11.4.
test "under the lift, a jack may not pass through level, even to a smaller tilt" {
  var vehicle = vehicle_after(["LIFT lower", "WAIT 20", "GROUND RL wheel 20 0"])
  expect_replies(edit vehicle, [
    ("GROUND FR wheel -30 0", "OK"),
    ("GROUND RR wheel -10 0", "OK pitch=-1.6 roll=15.0"),
    ("JACK FR 343", "ERR lift_out"),
    ("JACK FR 337", "OK level=yes roll=-9.5"),
  ])
}

test "under the lift, a floor that is only twisted may be tilted up to the limit" {
  var vehicle = vehicle_after(["LIFT lower", "WAIT 20", "GROUND FL wheel 140 0"])
  expect_replies(edit vehicle, [
    ("GROUND RR wheel 140 0", "OK level=no pitch=2.4 roll=0.0 twist=37.8"),
    ("JACK FR 379", "ERR lift_out"),
    ("JACK FR 378", "OK level=no pitch=6.3 roll=-9.8 twist=32.5"),
  ])
}

// A kilogram of books lowers the corner just enough for the jack to touch at 286 mm.
test "under the lift, a roll that grows by too little to show is refused too" {
  var vehicle = vehicle_after(["BOOKS FL 1", "LIFT lower", "WAIT 20", "GROUND FR wheel -30 0"])
  expect_replies(edit vehicle, [
    ("GROUND RR wheel -30 0", "OK roll=15.0"),
    ("JACK FL 286", "ERR lift_out"),
  ])

  var stowed = vehicle_after(["BOOKS FL 1", "GROUND FR wheel -30 0", "GROUND RR wheel -30 0"])
  expect_reply(edit stowed, "JACK FL 286", "OK roll=15.0")
}

// RETRACT begins with the longer jacks, which are on the low side.
test "under the lift, a move may tip the floor further on its way to a better place" {
  var vehicle = vehicle_after(longer_jacks_on_the_low_side)
  expect_replies(edit vehicle, [
    ("STATUS", "OK level=no roll=15.0"),
    ("JACK FR 509", "ERR lift_out"),
    ("RETRACT", "OK level=yes jacks=0,0,0,0 lift=down"),
  ])
}

test "under the lift, RETRACT is allowed where it rights the floor" {
  var vehicle = vehicle_after(["LEVEL", "LIFT lower", "WAIT 20", "GROUND FL jack 40 0"])
  expect_replies(edit vehicle, [
    ("GROUND RL jack 40 0", "OK level=no roll=19.0"),
    ("RETRACT", "OK level=yes roll=0.0 jacks=0,0,0,0 lift=down"),
  ])
}

test "under the lift, RETRACT may tip the floor further while a jack needs blocks" {
  var vehicle = vehicle_after(ground_at("FR RR", -150, 0) + ["LEVEL", "LIFT lower", "WAIT 20"])
  expect_replies(edit vehicle, [
    ("GROUND FR jack -300 0", "OK"),
    ("GROUND RR jack -300 0", "OK roll=73.8 block=FR:2,RR:2"),
    ("JACK FL 317", "ERR lift_out"),
    ("BLOCKS FR jack 2", "ERR no_room"),
    ("RETRACT", "OK roll=75.0"),
    ("BLOCKS FR jack 2", "OK"),
    ("BLOCKS RR jack 2", "OK"),
    ("LEVEL", "OK"),
    ("LIFT stow", "OK"),
    ("WAIT 20", "OK jacks=307,510,308,510 lift=stowed"),
  ])
}

test "under the lift, one jack that needs a block lets any be drawn up, until it has the block" {
  var vehicle = vehicle_after(["LIFT lower", "WAIT 20", "GROUND FR wheel -50 0"])
  expect_replies(edit vehicle, [
    ("GROUND RR jack -250 0", "OK level=no roll=12.5 block=RR:1"),
    ("JACK FL 300", "ERR lift_out"),
    ("JACK FR 254", "OK level=no roll=10.3"),
    ("JACK FR 250", "OK level=no roll=11.5"),
    ("BLOCKS RR jack 1", "OK block=none"),
    ("JACK FR 249", "ERR lift_out"),
    ("JACK FL 301", "ERR lift_out"),
    ("BLOCKS RR jack 0", "ERR lift_out"),
  ])
}

test "under the lift, no jack is extended to tip the floor further, even while one is short" {
  var vehicle = vehicle_after(the_washout)
  expect_replies(edit vehicle, [
    ("STATUS", "OK pitch=-7.6 roll=25.0 lift=down block=FR:6"),
    ("JACK RL 400", "ERR lift_out"),
    ("JACK FL 550", "ERR twist reach=335,0,0,0 low=FR,RL"),
    ("JACK RL 200", "OK pitch=-7.6 roll=25.0"),
    ("JACK RR 265", "OK pitch=-9.1 roll=21.2"),
  ])
}
