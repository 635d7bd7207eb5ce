// The figures that are worked out from a station's days. Anyone may read them.
import server/http
import ./reports/days
import ./reports/exceedance
import ./reports/low_flows
import ./reports/peaks
import ./reports/seasons

pub fn add_routes(edit router: http.Router<Text>) {
  // A report on a few million heights takes longer than a request is usually allowed.
  router.with(http.Options { slow: :cut }, group => {
    days.add_route(edit group)
    low_flows.add_route(edit group)
    seasons.add_route(edit group)
    peaks.add_route(edit group)
    exceedance.add_route(edit group)
  })
}
