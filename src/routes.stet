// The server's routes.
import server/backend
import server/http
import ./account
import ./account_mail
import ./corrections
import ./dates
import ./desk
import ./forecast
import ./people
import ./pieces
import ./pins
import ./reset
import ./review
import ./search
import ./state { database }
import ./time_zone
import ./writing

pub fn config() -> http.Config {
  http.Config {
    logged_params: ["id"],  // A piece's or a person's id is no secret.
  }
}

pub fn add(edit router: backend.Router) {
  account.add_routes(edit router)
  corrections.add_routes(edit router)
  dates.add_routes(edit router)
  desk.add_routes(edit router)
  forecast.add_routes(edit router)
  people.add_routes(edit router)
  pieces.add_routes(edit router)
  pins.add_routes(edit router)
  reset.add_routes(edit router)
  review.add_routes(edit router)
  search.add_routes(edit router)
  time_zone.add_routes(edit router)
  writing.add_routes(edit router)
  backend.add_sign_out(edit router, database)
  router.background(() => account_mail.send_links(database))
}

// Says who sent each request.
pub fn identify(request: backend.Credentials) -> backend.Identity {
  backend.identify(request, database.members())
}
