// Carries out a request on the vehicle. Nothing here waits.
import ./corners { kg }
import ./protocol { Request }
import ./vehicle { Vehicle }

// Returns the reply.
pub fn run(edit vehicle: Vehicle, request: Request) -> Text {
  match request {
    :books(bay, weight) => vehicle.load_books(bay, weight)
    :weights => {}
  }

  "OK load={vehicle.books.corner_weights().map(weight => "{weight / kg}").join(",")}"
}
