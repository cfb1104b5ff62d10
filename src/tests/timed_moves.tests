// Moves that take time. timed_moves_model.tests compares them with a model too.
import ../leveling
import ../replies
import ../vehicle { Vehicle }
import ./helpers { expect_replies, expect_reply, send, vehicle_after }
import ./stops {
  longer_jacks_on_the_low_side, nose_down_under_the_lift, on_the_edge_of_level, sunk_in_the_dip,
  the_dip, the_washout,
}

test "above speed 0, a jack moves only as the seconds pass" {
  var vehicle = Vehicle.new()
  expect send(edit vehicle, "PUMP 10")
    == "OK level=yes pitch=2.4 roll=0.0 twist=0.0 jacks=0,0,0,0 lift=stowed travel=0 lift_use=ok block=none driving=no pump=10 move=none target=none"
  expect_replies(edit vehicle, [
    ("JACK FL 25", "OK jacks=0,0,0,0 lift_use=jacks_moving move=running target=25,0,0,0"),
    ("DRIVE", "ERR jacks_moving"),
    ("LIFT lower", "ERR jacks_moving"),
    ("LEVEL", "ERR jacks_moving"),
    ("BLOCKS RR jack 1", "ERR jacks_moving"),
    ("PUMP 0", "ERR jacks_moving"),
    ("LIFT stow", "OK"),
    ("WAIT 2", "OK jacks=20,0,0,0 move=running"),
    ("WAIT 1", "OK jacks=25,0,0,0 move=done target=none"),
    ("JACK FL 25", "OK move=done"),
    ("STOP", "OK move=done"),
  ])

  expect send(edit vehicle, "PUMP 0").ends_with(" driving=no")
  expect_reply(edit vehicle, "RETRACT", "OK jacks=0,0,0,0")
}

test "a move ends where new ground would make it twist the frame, and doesn't resume" {
  var vehicle = vehicle_after(["PUMP 10"])
  expect_replies(edit vehicle, [
    ("JACK FL 500", "ERR twist reach=436,0,0,0 low=FR,RL"),
    ("JACK FL 320", "OK"),
    ("WAIT 10", "OK"),
    ("GROUND FL jack 150 0", "OK"),
    ("WAIT 60", "OK twist=25.0 jacks=286,0,0,0 move=twist"),
    ("GROUND FL jack 0 0", "OK"),
    ("WAIT 60", "OK jacks=286,0,0,0 move=twist"),
  ])
}

test "a second's last step can finish a move, but it's held up only when the next is due" {
  var vehicle = vehicle_after(["PUMP 11", "JACK FL 22"])
  expect_replies(edit vehicle, [
    ("WAIT 2", "OK jacks=22,0,0,0 move=done"),
    ("JACK FL 320", "OK"),
    ("GROUND FL jack 150 0", "OK"),
    ("WAIT 24", "OK jacks=286,0,0,0 move=running"),
    ("WAIT 1", "OK jacks=286,0,0,0 move=twist"),
  ])
}

// The lift is out on a floor that isn't level, at a site that's beyond blocks.
test "during a move, jacks_moving comes before any other refusal" {
  var vehicle = vehicle_after(["LIFT lower", "WAIT 20", "PUMP 1", "JACK FL 25", "WAIT 1"])
  expect_reply(edit vehicle, "GROUND FL wheel 500 0", "OK level=no lift_use=jacks_moving")
  line = each(
    "JACK FL 550",
    "LEVEL",
    "RETRACT",
    "BLOCKS FL wheel 1",
    "PUMP 1",
    "DRIVE",
    "LIFT lower",
    "LIFT stow",
  )
  expect_reply(edit vehicle, line, "ERR jacks_moving")
}

test "a move carries on through the requests that aren't refused" {
  line = each("BOOKS RR 100", "LIFT halt", "LIFT stow", "PARK", "STATUS", "SUPPORTS jack", "WAIT 0")
  var vehicle = vehicle_after(["PUMP 10", "JACK FL 25", line])
  expect_reply(edit vehicle, "WAIT 1", "OK jacks=10,0,0,0 move=running target=25,0,0,0")
}

test "the speed can be set on the road or while the lift runs, which forgets the last move" {
  var vehicle = vehicle_after(["PUMP 10", "RETRACT"])
  expect_replies(edit vehicle, [
    ("DRIVE", "OK driving=yes pump=10 move=done"),
    ("PUMP 10", "OK driving=yes pump=10 move=none"),
    ("JACK FL 1", "ERR driving"),
    ("PARK", "OK pump=10"),
    ("LIFT lower", "OK"),
    ("PUMP 100", "OK lift=lowering pump=100"),
    ("RETRACT", "ERR lift_running"),
  ])
}

test "under the lift, a move ends where new ground would make it tip a level floor" {
  var vehicle =
    vehicle_after(["LIFT lower", "WAIT 20", "PUMP 10", "JACK FL 280", "GROUND FL jack 100 0"])
  expect_reply(
    edit vehicle,
    "WAIT 60",
    "OK level=yes roll=9.9 jacks=219,0,0,0 lift=down move=lift_out",
  )
}

test "a timed LEVEL follows the ground as it sinks" {
  var vehicle = vehicle_after(the_dip + ["PUMP 10"])
  expect_replies(edit vehicle, [
    ("LEVEL", "OK target=307,440,308,441"),
    ("WAIT 150", "OK jacks=307,441,307,445 move=running target=307,442,308,446"),
    ("WAIT 1", "OK level=yes jacks=307,442,308,446 lift_use=ok move=done"),
  ])
}

test "the ground sinks on after a move is done" {
  var vehicle = vehicle_after(the_dip + ["PUMP 100", "LEVEL"])
  expect_reply(edit vehicle, "WAIT 3600", "OK level=no roll=11.8 jacks=307,440,308,441 move=done")
}

test "a timed LEVEL ends if a jack's ground washes out, and works again with blocks" {
  var vehicle = vehicle_after(["PUMP 10", "LEVEL", "WAIT 10"])
  expect_replies(edit vehicle, [
    (
      "GROUND RR jack -300 0",
      "OK jacks=25,25,25,25 block=RR:2 move=running target=307,307,308,308",
    ),
    ("WAIT 60", "OK jacks=25,25,25,25 move=needs_blocks"),
    ("BLOCKS RR jack 2", "OK"),
    ("LEVEL", "OK"),
    ("WAIT 300", "OK jacks=307,307,308,508 move=done"),
    ("PUMP 10", "OK move=none"),
    ("LEVEL", "OK move=done"),
  ])
}

test "a timed LEVEL gives up only where a new one would be refused, and with the same word" {
  for (ground, expected) in [
    ("GROUND RR jack -500 0", "OK jacks=25,25,25,25 move=repark"),
    ("GROUND RL jack 0 90", "OK level=yes block=RL:1 move=done"),
  ] {
    var vehicle = vehicle_after(["PUMP 100", "LEVEL", "WAIT 1", ground])
    expect_reply(edit vehicle, "WAIT 12", expected)
  }
}

test "a timed LEVEL that the lift holds on the edge of level ends as done" {
  var vehicle = vehicle_after(on_the_edge_of_level)
  expect_replies(edit vehicle, [
    ("LEVEL", "OK level=yes"),
    ("PUMP 100", "OK"),
    ("LEVEL", "OK move=running target=227,287,228,220"),
    ("WAIT 1", "OK level=yes pitch=9.9 roll=10.0 twist=24.8 jacks=166,190,101,91 move=done"),
  ])
}

// ## Stopping a move

test "STOP leaves the jacks where they are" {
  var vehicle = vehicle_after(["PUMP 7"])
  expect_replies(edit vehicle, [
    ("LEVEL", "OK target=307,307,308,308"),
    ("WAIT 1", "OK jacks=2,1,2,2"),
    ("STOP", "OK move=stopped target=none"),
    ("WAIT 100", "OK jacks=2,1,2,2 move=stopped"),
    ("DRIVE", "ERR jacks_down"),
    ("RETRACT", "OK"),
    ("WAIT 1", "OK jacks=0,0,0,0 move=done"),
    ("DRIVE", "OK driving=yes pump=7"),
  ])
}

test "with no move running, STOP changes nothing" {
  var vehicle =
    vehicle_after(["PUMP {each(0, 10)}", each("STATUS", "RETRACT", "DRIVE", "LIFT lower")])
  before = vehicle
  expect send(edit vehicle, "STOP") == replies.status(before)
  expect vehicle == before
}

test "a LEVEL can be stopped as soon as the floor is level, to stow the lift" {
  var vehicle = vehicle_after(sunk_in_the_dip)
  expect_replies(edit vehicle, [
    ("PUMP 5", "OK level=no roll=11.8 lift=down"),
    ("RETRACT", "ERR lift_out"),
    ("LEVEL", "OK"),
    ("WAIT 3", "OK level=yes roll=8.1 jacks=307,443,308,453 move=running target=307,459,308,470"),
    ("LIFT stow", "ERR jacks_moving"),
    ("STOP", "OK"),
    ("LIFT stow", "OK lift=stowing"),
    ("LEVEL", "ERR lift_running"),
    ("WAIT 20", "OK jacks=307,443,308,453 lift=stowed move=stopped"),
  ])
}

// ## On a floor that isn't level, with the lift out

test "under the lift, no step of a JACK takes the roll outside its limit" {
  var vehicle = vehicle_after(nose_down_under_the_lift)
  expect_replies(edit vehicle, [
    ("PUMP 10", "OK pitch=-22.6 roll=12.5 lift=halted"),
    ("JACK FR 258", "OK"),
    ("WAIT 60", "OK pitch=-13.6 roll=-9.9 jacks=0,250,0,0 move=lift_out"),
  ])
}

test "under the lift, only a JACK that draws up is let off that rule once some jack needs blocks" {
  var vehicle = vehicle_after(nose_down_under_the_lift)
  expect_replies(edit vehicle, [
    ("PUMP 10", "OK"),
    ("JACK FR 258", "OK block=none"),
    ("GROUND RR jack -300 0", "OK block=RR:2"),
    ("WAIT 60", "OK pitch=-13.6 roll=-9.9 jacks=0,250,0,0 move=lift_out"),
    ("JACK FR 0", "OK"),
    ("WAIT 60", "OK pitch=-22.6 roll=12.5 jacks=0,0,0,0 move=done"),
  ])
}

test "under the lift, no step extends a jack to tip the floor further, even while one is short" {
  var vehicle = vehicle_after(the_washout)
  expect_replies(edit vehicle, [
    ("PUMP 10", "OK"),
    ("JACK RL 250", "OK"),
    ("WAIT 5", "OK"),
    ("GROUND RL jack 100 0", "OK jacks=0,0,50,0 move=running"),
    ("WAIT 60", "OK roll=25.0 jacks=0,0,195,0 move=lift_out"),
    ("JACK RL 196", "ERR lift_out"),
  ])
}

// The longer jacks would go first, but they're on the low side.
test "under the lift, a jack that would tip the floor further waits for the others" {
  var vehicle = vehicle_after(longer_jacks_on_the_low_side)
  expect_replies(edit vehicle, [
    ("STATUS", "OK level=no roll=15.0"),
    ("PUMP 4", "OK"),
    ("RETRACT", "OK"),
    ("WAIT 1", "OK roll=14.0 jacks=498,510,498,510"),
    ("WAIT 600", "OK level=yes jacks=0,0,0,0 move=done"),
  ])
}

// The books go back before the first step, which leaves the floor on the edge of level.
test "a LEVEL that began on a floor that wasn't level isn't held at the edge" {
  var vehicle = vehicle_after(on_the_edge_of_level)
  expect_replies(edit vehicle, [
    ("PUMP 100", "OK level=yes"),
    ("BOOKS RR 500", "OK level=no"),
    ("LEVEL", "OK"),
    ("BOOKS RR 239", "OK level=yes"),
    ("WAIT 1", "OK move=running"),
    ("WAIT 4", "OK level=yes move=done"),
  ])

  expect leveling.plan(vehicle.chassis) == vehicle.chassis.jacks
}

test "under the lift, a LEVEL may tip the floor further, and be stopped there" {
  var vehicle = vehicle_after(["LEVEL", "LIFT lower", "WAIT 20", "PUMP 1", "GROUND FL jack -1 0"])
  expect_replies(edit vehicle, [
    ("LEVEL", "OK level=yes move=running"),
    ("GROUND RR wheel 150 0", "OK level=no block=none"),
    ("WAIT 61", "OK roll=-19.7"),
    ("WAIT 1", "OK roll=-20.1"),
    ("STOP", "OK roll=-20.1 move=stopped"),
    ("LEVEL", "OK"),
    ("WAIT 600", "OK level=yes move=done"),
  ])
}
