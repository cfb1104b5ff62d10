// The stops that README.md shows.
import ../vehicle { Vehicle }
import ./helpers { expect_replies, send }

const readme: Str = embed "../../README.md"

test "README.md's first example prints just what it shows" {
  var vehicle = Vehicle.new(), printed = ""
  for line in readme.lines() {
    request = line.strip_prefix("    send ") else continue
    printed.add("    {send(edit vehicle, request)}\n")
  }

  expect printed.contains(" lift=down ")
  expect readme.contains("\n\n{printed}\n")
}

test "the stop in README.md" {
  var vehicle = Vehicle.new()
  expect_replies(edit vehicle, [
    ("GROUND FR wheel -120 10", "OK level=no"),
    ("GROUND RR wheel -120 10", "OK roll=60.0"),
    ("GROUND FR jack -130 10", "OK lift_use=not_level"),
    ("GROUND RR jack -180 60", "OK lift_use=needs_blocks block=RR:1"),
    ("BOOKS RR 400", "OK roll=63.2"),
    ("LIFT lower", "ERR needs_blocks block=RR:1"),
    ("BLOCKS RR jack 1", "OK block=none"),
    ("LEVEL", "OK level=yes jacks=307,440,308,441 lift_use=ok"),
    ("LIFT lower", "OK lift=lowering"),
    ("WAIT 3600", "OK level=no roll=11.8 lift=down"),
    ("LIFT stow", "ERR not_level"),
    ("RETRACT", "ERR lift_out"),
    ("LEVEL", "OK level=yes jacks=307,459,308,470"),
    ("LIFT stow", "OK lift=stowing"),
    ("WAIT 20", "OK lift=stowed"),
    ("DRIVE", "ERR jacks_down"),
    ("RETRACT", "OK jacks=0,0,0,0"),
    ("DRIVE", "OK driving=yes"),
  ])
}
