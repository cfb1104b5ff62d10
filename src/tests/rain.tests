// What RAIN does to the ground, and when it's refused.
import ../vehicle { Vehicle }
import ./helpers { expect_replies, expect_reply, send, vehicle_after }
import ./stops { ground_at, the_dip }

test "rain doesn't soften paving" {
  var vehicle = Vehicle.new()
  for line in ["RAIN 0", "RAIN 100", "WAIT 3600"] {
    expect send(edit vehicle, line)
      == "OK level=yes pitch=2.4 roll=0.0 twist=0.0 jacks=0,0,0,0 lift=stowed travel=0 lift_use=ok block=none driving=no"
  }

  expect_reply(edit vehicle, "SUPPORTS wheel", "OK sunk=0.0,0.0,0.0,0.0")
}

test "showers add up, and the ground sinks only as time passes" {
  var vehicle = vehicle_after(["GROUND FL wheel 0 10", "RAIN 15"])
  expect_replies(edit vehicle, [
    ("RAIN 5", "OK level=yes roll=0.0"),
    ("WAIT 3600", "OK level=no pitch=-1.7 roll=-10.3 twist=-5.6"),
    ("SUPPORTS wheel", "OK sunk=41.3,0.0,0.0,0.0"),
  ])
}

test "softness stops at 100" {
  var vehicle = vehicle_after(["GROUND FL wheel 0 90", "RAIN 50", "WAIT 3600"])
  expect_reply(edit vehicle, "SUPPORTS wheel", "OK sunk=103.9,0.0,0.0,0.0")
  expect vehicle == vehicle_after(["GROUND FL wheel 0 100", "WAIT 3600"])
}

test "the block advice goes by the new softness at once" {
  var vehicle = vehicle_after(the_dip)
  expect_replies(edit vehicle, [
    ("STATUS", "OK block=none"),
    ("RAIN 30", "OK roll=63.2 lift_use=needs_blocks block=FR:1,RR:2"),
    ("BLOCKS FR jack 1", "OK"),
    ("BLOCKS RR jack 2", "OK"),
    ("LEVEL", "OK level=yes jacks=307,390,308,391 lift_use=ok block=none"),
  ])
}

test "rain leaves the blocks and the ruts, and the ground sinks on from there" {
  var vehicle = vehicle_after(the_dip + ["LEVEL", "WAIT 3600"])
  expect_replies(edit vehicle, [
    ("RAIN 5", "OK roll=11.8"),
    ("SUPPORTS jack", "OK sunk=0.0,19.4,0.0,28.8 blocks=0,0,0,1"),
    ("WAIT 3600", "OK roll=14.9"),
    ("SUPPORTS jack", "OK sunk=0.0,27.4,0.0,33.1 blocks=0,0,0,1"),
  ])
}

test "the lift carries on through a shower" {
  var vehicle = vehicle_after(["GROUND RR jack 0 10", "LEVEL", "LIFT lower", "WAIT 5"])
  expect_replies(edit vehicle, [
    ("RAIN 10", "OK lift=lowering travel=5"),
    ("WAIT 15", "OK lift=down"),
    ("WAIT 3600", "OK level=yes roll=1.9 twist=-5.8"),
  ])
}

test "a move carries on through a shower" {
  var vehicle = vehicle_after(the_dip + ["PUMP 10", "LEVEL", "WAIT 10"])
  expect_replies(edit vehicle, [
    ("RAIN 5", "OK jacks=0,50,0,50 move=running target=307,440,308,441"),
    ("WAIT 200", "OK level=yes jacks=307,443,308,447 move=done"),
  ])
}

test "on the road, it rains on the next stop's ground as that has been described so far" {
  on_the_road: List<Text> = ["DRIVE", "GROUND FL wheel 0 10", "RAIN 20", "GROUND FR wheel 0 10"]
  var vehicle = vehicle_after(on_the_road + ["PARK", "WAIT 3600"])
  expect_reply(edit vehicle, "SUPPORTS wheel", "OK sunk=43.7,17.4,0.0,0.0")
}

test "new ground and the next stop have none of the earlier rain" {
  shower = ground_at("FL", 0, 10) + ["RAIN 20"]
  expect vehicle_after(shower + ground_at("FL", 0, 10)) == vehicle_after(ground_at("FL", 0, 10))
  expect vehicle_after(shower + ["DRIVE", "PARK"]) == Vehicle.new()
}

// ## Showers that could strand the lift

test "a shower that would strand the lift is refused until the lift is stowed" {
  var vehicle = vehicle_after(ground_at("FR RR", -150, 10) + ["LEVEL"])
  expect_replies(edit vehicle, [
    ("LIFT lower", "OK lift=lowering travel=0"),
    ("RAIN 90", "ERR lift_out"),
    ("WAIT 20", "OK lift=down"),
    ("RAIN 90", "ERR lift_out"),
    ("LIFT stow", "OK"),
    ("WAIT 19", "OK lift=stowing travel=1"),
    ("RAIN 90", "ERR lift_out"),
    ("WAIT 1", "OK lift=stowed"),
    ("RAIN 90", "OK lift_use=needs_blocks"),
    ("WAIT 3600", "OK level=no"),
    ("LEVEL", "ERR needs_blocks block=FR:2,RR:2"),
  ])
}

test "under the lift, it can rain until a jack would need a block, and the lift comes back" {
  site = ground_at("FR RR", -150, 10) + ["LEVEL"]
  var stowed = vehicle_after(site)
  expect_reply(edit stowed, "RAIN 7", "OK block=none")
  expect_reply(edit stowed, "RAIN 1", "OK block=RR:1")

  var vehicle = vehicle_after(site + ["LIFT lower", "WAIT 20"])
  expect_replies(edit vehicle, [
    ("RAIN 8", "ERR lift_out"),
    ("RAIN 7", "OK block=none"),
    ("RAIN 1", "ERR lift_out"),
    ("RAIN 0", "OK"),
    ("WAIT 86400", "OK level=no"),
    ("LEVEL", "OK level=yes"),
    ("LIFT stow", "OK"),
    ("WAIT 20", "OK lift=stowed"),
  ])
}

test "under the lift, rain may make a short jack shorter" {
  var vehicle = vehicle_after(ground_at("FR RR", -150, 10) + ["LEVEL", "LIFT lower", "WAIT 20"])
  expect_replies(edit vehicle, [
    ("GROUND RR jack -150 100", "OK block=RR:1"),
    ("RAIN 90", "ERR lift_out"),
    ("GROUND FR jack -200 10", "OK block=FR:1,RR:1"),
    ("RAIN 90", "OK lift=down block=FR:2,RR:1"),
  ])
}

test "under the lift, one short jack doesn't let rain take another's reserve" {
  site: List<Text> = ["GROUND RR wheel -180 0", "GROUND RR jack -180 10"]
  var vehicle = vehicle_after(site + ["LEVEL", "LIFT lower", "WAIT 20"])
  expect_replies(edit vehicle, [
    ("GROUND FR jack 0 60", "OK block=FR:1"),
    ("RAIN 90", "ERR lift_out"),
    ("RAIN 1", "OK block=FR:1"),
    ("WAIT 3600", "OK level=yes roll=8.6"),
    ("LIFT stow", "OK"),
    ("WAIT 20", "OK"),
    ("RAIN 90", "OK lift=stowed block=FR:1,RR:2"),
  ])
}
