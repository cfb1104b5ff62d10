// JACK and RETRACT at speed 0, with the lift stowed.
import ../replies
import ../vehicle { Vehicle }
import ./helpers { expect_replies, expect_reply, send, vehicle_after }
import ./stops { ground_at, up_on_its_jacks }

test "a jack takes load from its wheel once it reaches the ground" {
  var vehicle = vehicle_after(["JACK FL 286"])
  expect_replies(edit vehicle, [
    ("SUPPORTS jack", "OK contact=no,no,no,no gap=0.0,286.0,274.0,274.0"),
    ("JACK FL 287", "OK"),
    ("SUPPORTS jack", "OK contact=yes,no,no,no"),
    ("JACK FL 300", "OK jacks=300,0,0,0"),
    ("SUPPORTS jack", "OK contact=yes,no,no,no"),
  ])
}

// At the limit the jack bears 2.6 t, so it needs 350 + 5.2 mm, plus the 81 mm that the corner is
// at.
test "a jack that would twist the frame past its limit doesn't move" {
  var vehicle = Vehicle.new()
  expect_reply(edit vehicle, "JACK FL 550", "ERR twist reach=436,0,0,0 low=FR,RL")
  expect vehicle == Vehicle.new()
  expect_replies(edit vehicle, [
    ("JACK FL 436", "OK twist=25.0"),
    ("JACK FL 437", "ERR twist reach=436,0,0,0 low=FR,RL"),
  ])
}

test "retracting one jack can twist the frame too, so RETRACT brings them down together" {
  var vehicle = vehicle_after(up_on_its_jacks)
  expect_replies(edit vehicle, [
    ("SUPPORTS wheel", "OK contact=no,no,no,no"),
    ("JACK RR 0", "ERR twist reach=500,500,500,467 low=FL,RR"),
  ])
  expect send(edit vehicle, "RETRACT") == replies.status(Vehicle.new())
}

test "where the ground has twisted the frame too far, a jack may ease it but not add to it" {
  var vehicle = vehicle_after(["GROUND FL wheel 250 0", "GROUND FL jack 250 0"])
  expect_replies(edit vehicle, [
    ("STATUS", "OK twist=33.8"),
    ("JACK FL 300", "ERR twist reach=231,0,0,0 low=FR,RL"),
    ("JACK FR 360", "OK twist=30.5"),
    ("JACK FR 359", "ERR twist reach=0,360,0,0 low=FR,RL"),
  ])
}

test "past the twist limit, RETRACT can be refused where another order of steps would do" {
  wheels: List<Text> = ["GROUND FL wheel -180 0", "GROUND RL wheel 70 0", "GROUND RR wheel -60 0"]
  var vehicle = vehicle_after(wheels + ["LEVEL"])
  expect_replies(edit vehicle, [
    ("GROUND RL jack 90 0", "OK twist=-40.0"),
    ("RETRACT", "ERR twist reach=230,0,0,0 low=FL,RR"),
    ("JACK FL 0", "OK"),
    ("RETRACT", "OK jacks=0,0,0,0"),
  ])
}

test "with a corner in the air the twist can't grow, so even the high corner's jack may extend" {
  var vehicle = vehicle_after(ground_at("FL", 300, 0))
  expect_replies(edit vehicle, [
    ("STATUS", "OK pitch=32.8 twist=40.0"),
    ("JACK FL 550", "OK pitch=97.1 twist=40.0 jacks=550,0,0,0"),
  ])
}
