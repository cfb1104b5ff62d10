// Starting again.
import ../vehicle { Vehicle }
import ./helpers { send, vehicle_after }
import ./stops { ground_at }

test "RESET gives a new vehicle from any state" {
  stranded =
    ground_at("FR RR", -150, 10) + ["LEVEL", "LIFT lower", "WAIT 5", "GROUND RR jack -500 0"]
  running: List<Text> = ["BOOKS ML 300", "BLOCKS FL jack 1", "LEVEL", "LIFT lower", "WAIT 5"]
  on_the_road: List<Text> = ["DRIVE", "GROUND FL wheel 400 0"]
  moving: List<Text> = ["PUMP 10", "JACK FL 25", "WAIT 1"]
  var vehicle = vehicle_after(each(stranded, running, on_the_road, moving))
  expect send(edit vehicle, "RESET")
    == "OK level=yes pitch=2.4 roll=0.0 twist=0.0 jacks=0,0,0,0 lift=stowed travel=0 lift_use=ok block=none driving=no"
  expect vehicle == Vehicle.new()
}
