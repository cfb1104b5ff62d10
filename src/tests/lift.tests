// When the lift runs, and how it's brought back from a floor that has gone out of level.
import ../vehicle { Vehicle }
import ./helpers { expect_accepted, expect_replies, expect_reply, vehicle_after }
import ./stops { ground_at, on_the_edge_of_level, sunk_past_the_edge, the_washout }

// ## Running and halting

test "the lift takes twenty seconds each way, and can be halted or turned back" {
  var vehicle = Vehicle.new()
  expect_replies(edit vehicle, [
    ("LIFT lower", "OK lift=lowering travel=0"),
    ("WAIT 5", "OK lift=lowering travel=5"),
    ("LIFT halt", "OK lift=halted travel=5"),
    ("WAIT 5", "OK lift=halted travel=5"),
    ("LIFT lower", "OK lift=lowering travel=5"),
    ("WAIT 15", "OK lift=down travel=20"),
    ("LIFT lower", "OK lift=down travel=20"),
    ("LIFT stow", "OK lift=stowing travel=20"),
    ("WAIT 19", "OK lift=stowing travel=1"),
    ("WAIT 9", "OK lift=stowed travel=0"),
    ("LIFT lower", "OK lift=lowering travel=0"),
    ("LIFT stow", "OK lift=stowed travel=0"),
  ])
}

test "the lift waits for a level floor" {
  var vehicle = vehicle_after(ground_at("FR RR", -100, 0))
  expect_replies(edit vehicle, [
    ("LIFT stow", "OK lift=stowed lift_use=not_level"),
    ("LIFT lower", "ERR not_level"),
    ("LEVEL", "OK lift_use=ok"),
  ])
}

test "the lift isn't lowered where a jack could sink out of reach" {
  var vehicle = vehicle_after(["GROUND RL jack 0 90", "LEVEL"])
  expect_replies(edit vehicle, [
    ("STATUS", "OK level=yes lift_use=needs_blocks"),
    ("LIFT lower", "ERR needs_blocks block=RL:1"),
  ])
}

test "the lift halts in the second that the floor sinks out of level, and stays halted" {
  var vehicle = vehicle_after(ground_at("FR RR", -18, 20) + ["LIFT lower"])
  expect_replies(edit vehicle, [
    ("WAIT 60", "OK level=no lift=halted travel=17"),
    ("LIFT stow", "ERR not_level"),
    ("LEVEL", "OK level=yes lift=halted"),
    ("LIFT stow", "OK"),
    ("WAIT 17", "OK lift=stowed"),
  ])
}

test "the lift halts at once if books or new ground tip the floor" {
  var vehicle = vehicle_after(["BOOKS FR 500", "BOOKS MR 500", "LIFT lower", "WAIT 3"])
  line = each("BOOKS RR 500", "GROUND FR wheel -50 0")
  expect_reply(edit vehicle, line, "OK level=no lift=halted travel=3")
}

test "the lift carries on through whatever leaves the floor level" {
  var vehicle = vehicle_after(["LIFT lower", "WAIT 3"])
  line = each("BOOKS RR 100", "GROUND FR wheel -5 0", "PARK", "STATUS", "LIFT lower")
  expect_reply(edit vehicle, line, "OK level=yes lift=lowering travel=3")
}

test "the lift can be halted on its way back, and isn't stowed until the last second" {
  var vehicle = vehicle_after(["LIFT lower", "WAIT 20", "LIFT stow", "WAIT 19", "LIFT halt"])
  expect_reply(edit vehicle, "WAIT 60", "OK lift=halted travel=1")
  expect_reply(edit vehicle, "DRIVE", "ERR lift_out")
}

test "jacks and blocks are locked while the lift runs" {
  var vehicle = vehicle_after(["LIFT lower", "GROUND FR jack {each(0, -500)} 0"])
  line = each("JACK FL 1", "LEVEL", "RETRACT", "BLOCKS FL jack 1")
  expect_reply(edit vehicle, line, "ERR lift_running")
}

// ## Bringing it back

test "if the ground under a lowered lift turns to mud, LEVEL doesn't wait for blocks" {
  var vehicle = vehicle_after(["LIFT lower", "WAIT 20"] + ground_at("RL", -60, 90))
  expect_replies(edit vehicle, [
    ("LIFT stow", "ERR not_level"),
    ("LEVEL", "OK level=yes block=RL:1"),
    ("LIFT stow", "OK lift=stowing"),
  ])
}

test "a lift lowered on the wheels comes back, after jacks and blocks were tried by hand" {
  var vehicle = vehicle_after(ground_at("FR RR", 0, 40) + ["LIFT lower", "WAIT 20"])
  expect_replies(edit vehicle, [
    ("WAIT 3600", "OK level=no lift=down"),
    ("BLOCKS RR jack 2", "OK level=no lift=down"),
    ("JACK FL 380", "ERR lift_out"),
    ("JACK FL 200", "OK level=no lift=down"),
    ("LIFT stow", "ERR not_level"),
    ("RETRACT", "OK level=no lift=down"),
    ("BLOCKS RR jack 0", "OK level=no lift=down"),
    ("JACK RL 340", "ERR lift_out"),
    ("JACK RR 240", "OK level=no lift=down"),
    ("LEVEL", "OK level=yes lift=down"),
    ("RETRACT", "ERR lift_out"),
    ("LIFT stow", "OK level=yes lift=stowing"),
    ("WAIT 20", "OK level=yes lift=stowed"),
  ])
}

test "if LEVEL has to stop on the very edge of level, the lift comes back at the second try" {
  var vehicle = vehicle_after(on_the_edge_of_level)
  expect_reply(edit vehicle, "LEVEL", "OK level=yes pitch=9.9 roll=9.9 twist=24.9")

  for expected in ["OK lift=halted", "OK lift=stowed"] {
    expect_accepted(edit vehicle, ["LEVEL", "LIFT stow"])
    expect_reply(edit vehicle, "WAIT 20", expected)
  }
}

test "LEVEL takes a floor that has sunk under the lift all the way to flat, so one try stows it" {
  var vehicle = vehicle_after(sunk_past_the_edge)
  expect_replies(edit vehicle, [
    ("STATUS", "OK level=no lift=down"),
    ("LEVEL", "OK"),
    ("LIFT stow", "OK"),
    ("WAIT 20", "OK level=yes lift=stowed"),
  ])
}

test "if a jack's ground washes out under a lowered lift, blocks and LEVEL bring the lift back" {
  var vehicle = vehicle_after(ground_at("FR RR", -150, 0) + ["LEVEL", "LIFT lower", "WAIT 20"])
  expect_replies(edit vehicle, [
    ("GROUND RR jack -330 0", "OK level=no"),
    ("LEVEL", "ERR needs_blocks block=RR:2"),
    ("JACK RR 0", "OK"),
    ("BLOCKS RR jack 2", "OK"),
    ("LEVEL", "OK"),
    ("LIFT stow", "OK"),
  ])
}

test "GROUND can strand the lift, and free it again" {
  var vehicle = vehicle_after(the_washout)
  expect_replies(edit vehicle, [
    ("LIFT stow", "ERR not_level"),
    ("LEVEL", "ERR repark block=FR:6"),
    ("DRIVE", "ERR lift_out"),
    ("GROUND FR jack 0 0", "OK"),
    ("LEVEL", "OK"),
    ("LIFT stow", "OK"),
    ("WAIT 20", "OK jacks=307,310,308,308 lift=stowed"),
  ])
}

test "wheels can sink faster than slow jacks catch them, but the lift still comes back" {
  var vehicle = vehicle_after(["GROUND FR wheel 0 100", "GROUND RR wheel 0 100"])
  expect_replies(edit vehicle, [
    ("LIFT lower", "OK"),
    ("WAIT 20", "OK"),
    ("PUMP 1", "OK"),
    ("LEVEL", "OK"),
    ("WAIT 600", "OK roll=64.9 jacks=149,151,149,151 lift=down move=running"),
    ("WAIT 3600", "OK level=yes jacks=307,310,308,310 move=done"),
    ("LIFT stow", "OK"),
    ("WAIT 20", "OK lift=stowed"),
  ])
}
