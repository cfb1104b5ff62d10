// DRIVE, PARK and the road between them.
import ./helpers { expect_replies, expect_reply, vehicle_after }
import ./stops { ground_at }

test "one millimetre on any jack forbids driving" {
  var vehicle = vehicle_after(["JACK {each(["FL", "FR", "RL", "RR"])} 1"])
  expect_replies(edit vehicle, [
    ("DRIVE", "ERR jacks_down"),
    ("RETRACT", "OK"),
    ("DRIVE", "OK driving=yes"),
  ])
}

test "a lift that has only just started, or is nearly back, forbids driving" {
  var vehicle = vehicle_after(["LIFT lower"])
  for line in ["WAIT 20", "LIFT stow", "WAIT 19", "WAIT 1"] {
    expect_reply(edit vehicle, "DRIVE", "ERR lift_out")
    expect_reply(edit vehicle, line, "OK")
  }

  expect_reply(edit vehicle, "DRIVE", "OK driving=yes")
}

test "with the lift out and the jacks down, DRIVE names the lift, which has to come in first" {
  var vehicle = vehicle_after(["LEVEL", "LIFT lower", "WAIT 20"])
  expect_reply(edit vehicle, "DRIVE", "ERR lift_out")
}

test "nothing comes down on the road" {
  var vehicle = vehicle_after(["DRIVE", "GROUND FR jack {each(0, -500)} 0"])
  line = each("JACK FL 1", "LEVEL", "LIFT lower", "BLOCKS FL jack 1")
  expect_reply(edit vehicle, line, "ERR driving")
}

test "on the road, the status shows how the vehicle would stand at the next stop" {
  var vehicle = vehicle_after(["DRIVE"])
  expect_replies(edit vehicle, [
    ("STATUS", "OK level=yes lift_use=driving"),
    ("GROUND FL wheel 185 0", "OK level=no driving=yes"),
  ])
}

test "the books come along to the next stop, and the ground and blocks don't" {
  first_stop = ground_at("FL", 50, 30) + ["BOOKS RL 200", "BLOCKS FR jack 1", "WAIT 600"]
  next_stop = ground_at("RR", -40, 10)
  expect vehicle_after(first_stop + ["DRIVE"] + next_stop + ["DRIVE", "WAIT 600", "PARK"])
    == vehicle_after(next_stop + ["BOOKS RL 200"])
}
