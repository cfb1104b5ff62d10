// Putting blocks in, and taking them out.
import ../vehicle { Vehicle }
import ./helpers { expect_accepted, expect_replies, expect_reply, vehicle_after }
import ./stops { ground_at, up_on_its_jacks }

test "blocks go in only where there's room, and come out only when they bear nothing" {
  var vehicle = vehicle_after(["JACK FL 180", "BLOCKS FL jack 2"])
  expect_replies(edit vehicle, [
    ("SUPPORTS jack", "OK gap=6.0,286.0,274.0,274.0 blocks=2,0,0,0"),
    ("BLOCKS FL jack 3", "ERR no_room"),
    ("BLOCKS FL wheel 1", "ERR no_room"),
  ])

  expect_replies(edit vehicle, [
    ("JACK FL 200", "OK"),
    ("BLOCKS FL jack 1", "ERR under_load"),
    ("BLOCKS FL jack 2", "OK"),
    ("RETRACT", "OK"),
    ("BLOCKS FL jack 0", "OK"),
  ])
  expect vehicle == Vehicle.new()
}

test "a wheel's blocks come out only while the jacks hold it off them" {
  var vehicle = vehicle_after(up_on_its_jacks)
  corner = each(["FL", "FR", "RL", "RR"])
  expect_accepted(edit vehicle, ["BLOCKS {corner} wheel 2", "RETRACT"])

  expect_replies(edit vehicle, [
    ("BLOCKS {corner} wheel 1", "ERR under_load"),
    ("BLOCKS {corner} wheel 3", "ERR no_room"),
  ])
}

test "a loaded jack doesn't hold the blocks under the wheel beside it" {
  var vehicle = vehicle_after(up_on_its_jacks)
  expect_replies(edit vehicle, [
    ("BLOCKS FL wheel 2", "OK"),
    ("SUPPORTS wheel", "OK blocks=2,0,0,0"),
    ("BLOCKS FL wheel 0", "OK"),
  ])
  expect vehicle == vehicle_after(up_on_its_jacks)
}

// The front right and the rear left weigh just the same, so neither of them bears anything.
test "blocks that a balanced vehicle leans on stay in, though they bear nothing" {
  var vehicle = vehicle_after(["BOOKS FR 400", "BOOKS MR 50", "BLOCKS RL jack 4"])
  expect_replies(edit vehicle, [
    ("GROUND FR wheel -400 0", "OK"),
    ("GROUND RL wheel -400 0", "OK pitch=-3.1 roll=15.0 twist=47.8"),
    ("SUPPORTS jack", "OK load=0.0,0.0,0.0,0.0"),
    ("BLOCKS FR jack 2", "OK pitch=-3.1 roll=15.0 twist=47.8"),
    ("BLOCKS FR jack 0", "OK pitch=-3.1 roll=15.0 twist=47.8"),
    ("BLOCKS RL jack 3", "ERR under_load"),
    ("BLOCKS RL jack 0", "ERR under_load"),
  ])
}

test "blocks that are leaned on are under_load, even if the lift needs them too" {
  site: List<Text> = ["BOOKS FR 400", "BOOKS MR 50", "GROUND RL jack 0 90", "BLOCKS RL jack 4"]
  var vehicle = vehicle_after(site + ["LIFT lower", "WAIT 20"])
  expect_replies(edit vehicle, [
    ("BLOCKS RL jack 0", "ERR lift_out"),
    ("GROUND FR wheel -400 0", "OK"),
    ("GROUND RL wheel -400 0", "OK block=none"),
    ("BLOCKS RL jack 0", "ERR under_load"),
  ])
}

test "a block fits a gap of exactly its own height" {
  var vehicle = vehicle_after(["JACK FL 237"])
  expect_replies(edit vehicle, [
    ("BLOCKS FL jack 1", "ERR no_room"),
    ("JACK FL 236", "OK"),
    ("BLOCKS FL jack 1", "OK"),
  ])
}

test "a block, or a stack of them, spreads the load, so the ground sinks a quarter as far" {
  count = each(1..=4)
  blocks: List<Text> = ["BLOCKS FL jack {count}", "BLOCKS FR jack {count}"]
  var vehicle = vehicle_after(ground_at("FL FR", 0, 20) + blocks)
  for target in 290..=450 by 20 {
    for corner in ["FL", "FR"] {
      expect_reply(edit vehicle, "JACK {corner} {target - 50 * count}", "OK")
    }
  }

  expect_replies(edit vehicle, [
    ("WAIT 86400", "OK"),
    ("SUPPORTS jack", "OK load=1600.0,1600.0,0.0,0.0 sunk=8.0,8.0,0.0,0.0"),
  ])
}

test "if the wheels' ground would twist the frame, the jacks stay down until a wheel is blocked" {
  var vehicle = vehicle_after(up_on_its_jacks)
  expect_replies(edit vehicle, [
    ("GROUND FR wheel -220 0", "OK"),
    ("RETRACT", "ERR twist reach=0,143,0,0 low=FR,RL"),
    ("BLOCKS FR wheel 1", "OK"),
    ("RETRACT", "OK twist=23.0 jacks=0,0,0,0"),
  ])
}

// ## With the lift out

test "while the lift is out, a block that a jack may need stays where it is" {
  var vehicle = vehicle_after(["GROUND RL jack 0 90", "BLOCKS RL jack 2", "LIFT lower", "WAIT 20"])
  expect_reply(edit vehicle, "BLOCKS RL jack 1", "OK")
  expect_reply(edit vehicle, "BLOCKS RL jack 0", "ERR lift_out")
}

test "while the lift is out, one short jack doesn't free the blocks that another needs" {
  var vehicle =
    vehicle_after(["GROUND RR jack -300 0", "BLOCKS RR jack 3", "LIFT lower", "WAIT 20"])
  expect_replies(edit vehicle, [
    ("GROUND FR jack 0 60", "OK block=FR:1"),
    ("BLOCKS RR jack 2", "OK block=FR:1"),
    ("BLOCKS RR jack 0", "ERR lift_out"),
    ("BLOCKS FR jack 1", "OK block=none"),
  ])
}

test "while the lift is out, a jack that's short already may lose its blocks" {
  var vehicle = vehicle_after(["LIFT lower", "WAIT 20", "GROUND RR jack -300 0"])
  expect_replies(edit vehicle, [
    ("BLOCKS RR jack 1", "OK block=RR:2"),
    ("BLOCKS RR jack 0", "OK block=RR:2"),
  ])
}

// A block under a wheel raises the lowest flat floor, which the rear right jack only just reaches.
test "while the lift is out, a block that goes in may cost a reserve only if a jack is short" {
  var vehicle = vehicle_after(up_on_its_jacks)
  expect_replies(edit vehicle, [
    ("LIFT lower", "OK"),
    ("WAIT 20", "OK"),
    ("GROUND RR jack -238 0", "OK block=none"),
    ("BLOCKS FL wheel 1", "ERR lift_out"),
    ("GROUND FR jack 0 60", "OK block=FR:1"),
    ("BLOCKS FL wheel 1", "OK block=FR:1,RR:1"),
  ])
}
