// Carries out a request on the vehicle. Nothing here waits.
import ./protocol { Request }
import ./replies
import ./vehicle { Vehicle }

// Returns the reply, which for most requests is the status that they leave.
pub fn run(edit vehicle: Vehicle, request: Request) -> Text {
  match request {
    :ground(corner, support, patch) => vehicle.set_ground(corner, support, patch)
    :books(bay, weight) => vehicle.load_books(bay, weight)
    :reset => vehicle = Vehicle.new()
    :status => {}
    :supports(support) => return replies.supports(vehicle, support)
  }

  replies.status(vehicle)
}
