// LEVEL, and the advice on which jacks need blocks.
import ./helpers { expect_replies, expect_reply, vehicle_after }
import ./stops { ground_at }

// ## Automatic leveling

test "LEVEL flattens the floor on a slope, with every jack bearing" {
  var vehicle = vehicle_after(ground_at("FR RR", -100, 0) + ["BOOKS RR 400"])
  expect_reply(edit vehicle, "LEVEL", "OK level=yes pitch=0.0 block=none")
  expect vehicle.chassis.stance().roll().abs() <= 500
  expect_reply(edit vehicle, "SUPPORTS jack", "OK contact=yes,yes,yes,yes")
}

// That jack holds its corner at 47 mm or so, and the others come up to meet it.
test "LEVEL goes no higher than a retracted jack on a rock forces it to" {
  var vehicle = vehicle_after(["GROUND FL jack 400 0"])
  expect_reply(edit vehicle, "LEVEL", "OK level=yes jacks=0,400,401,401")
}

test "LEVEL takes out a twist that the ground had put past the limit" {
  var vehicle = vehicle_after(ground_at("FL", 200, 0))
  expect_reply(edit vehicle, "STATUS", "OK twist=27.0")
  expect_reply(edit vehicle, "LEVEL", "OK level=yes")
  expect vehicle.chassis.stance().twist.abs() < 2_000_000
}

test "LEVEL is accepted where the jacks can't come back" {
  var vehicle = vehicle_after(["GROUND FR wheel -300 0", "GROUND RL wheel -300 0"])
  expect_replies(edit vehicle, [
    ("LEVEL", "OK"),
    ("BLOCKS FR wheel 4", "OK"),
    ("BLOCKS RL wheel 4", "OK level=yes jacks=307,310,310,308"),
    ("RETRACT", "ERR twist reach=0,228,228,0 low=FR,RL"),
    ("DRIVE", "ERR jacks_down"),
  ])
}

test "JACK can make a floor level that LEVEL refuses" {
  var vehicle = vehicle_after(ground_at("FR", -260, 0))
  expect_replies(edit vehicle, [
    ("LEVEL", "ERR needs_blocks block=FR:1"),
    ("JACK FR 550", "OK level=yes"),
    ("LIFT lower", "ERR needs_blocks block=FR:1"),
  ])
}

// ## Block advice

// The front left is held at 350 - 44 mm, so a jack on the right needs 306 + 350 mm and a little
// more.
test "LEVEL names the corners that need blocks, and works once they have them" {
  var vehicle = vehicle_after(ground_at("FL RL", 350, 0))
  expect_replies(edit vehicle, [
    ("LEVEL", "ERR needs_blocks block=FR:3,RR:3"),
    ("BLOCKS FR jack 3", "OK"),
    ("LEVEL", "ERR needs_blocks block=RR:3"),
    ("BLOCKS RR jack 3", "OK"),
    ("LEVEL", "OK level=yes block=none"),
  ])
}

test "a slope that four blocks can't make up for calls for another spot" {
  var vehicle = vehicle_after(ground_at("FL RL", 500, 0))
  expect_reply(edit vehicle, "LEVEL", "ERR repark block=FR:6,RR:6")
}

// With no books, the floor can be no lower than -44 mm. A jack reaches 200 mm below the ground at
// 0. With every bay full, it gives 4.6 mm at the front and 5.4 mm at the rear, and at worst it
// bears 4.6 t or 5 t. The books that are on board now make no difference.
test "the advice changes at the very millimetre where a jack could fall short" {
  books = each("BOOKS FL 0", "BOOKS FL 500", "BOOKS RR 500")
  for (jack, advice) in [
    ("FR jack -239 0", "lift_use=ok block=none"),
    ("FR jack -240 0", "lift_use=needs_blocks block=FR:1"),
    ("FR jack -289 0", "lift_use=needs_blocks block=FR:1"),
    ("FR jack -290 0", "lift_use=needs_blocks block=FR:2"),
    ("FR jack -439 0", "lift_use=needs_blocks block=FR:4"),
    ("FR jack -440 0", "lift_use=repark block=FR:5"),
    ("RR jack -438 0", "lift_use=needs_blocks block=RR:4"),
    ("RR jack -439 0", "lift_use=repark block=RR:5"),
    ("FL jack -9 50", "lift_use=ok block=none"),
    ("FL jack -10 50", "lift_use=needs_blocks block=FL:1"),
    ("FL jack -231 50", "lift_use=needs_blocks block=FL:1"),
    ("FL jack -232 50", "lift_use=needs_blocks block=FL:2"),
    ("RR jack 262 100", "lift_use=ok block=none"),
    ("RR jack 261 100", "lift_use=needs_blocks block=RR:1"),
  ] {
    var vehicle = vehicle_after([books])
    expect_reply(edit vehicle, "GROUND {jack}", "OK {advice}")
  }
}

test "where exactly four blocks will do, they're asked for and they do" {
  var vehicle = vehicle_after(["GROUND FR jack -439 0", "BLOCKS FR jack {each(0..4)}"])
  for line in ["LEVEL", "LIFT lower"] {
    expect_reply(edit vehicle, line, "ERR needs_blocks block=FR:4")
  }

  expect_reply(edit vehicle, "BLOCKS FR jack 4", "OK")
  expect_reply(edit vehicle, "LEVEL", "OK level=yes lift_use=ok")
}

// The block is so close under the retracted jack that the floor can't go as low as before.
test "a block under one jack can leave another one short, which is then named" {
  var vehicle =
    vehicle_after(["GROUND RL wheel 16 0", "GROUND RL jack 265 100", "GROUND FR jack -235 0"])
  expect_replies(edit vehicle, [
    ("JACK FL 420", "OK block=RL:1"),
    ("BLOCKS RL jack 1", "OK block=FR:1"),
    ("BLOCKS FR jack 1", "OK block=none"),
  ])
}

test "a jack on mud needs a block before it has begun to sink" {
  var vehicle = vehicle_after(["GROUND RL jack 0 90"])
  expect_reply(edit vehicle, "LEVEL", "OK level=yes block=RL:1")
}

test "an advised block may not fit, once the wheel beside it has sunk" {
  var vehicle = vehicle_after(ground_at("RR", 280, 100))
  expect_replies(edit vehicle, [
    ("WAIT 3600", "OK jacks=0,0,0,0 lift_use=needs_blocks block=RR:1"),
    ("BLOCKS RR jack 1", "ERR no_room"),
  ])
}
