// The limits that routes of several kinds share.
import server/http
import server/owned

// A list's `?after=` and `?limit=`. This is the most that a page has, and the default.
pub type Paging = owned.Wanted<1000>

// A request that loads a whole plan, at its largest, needs more than the usual limits.
pub const whole_plan = http.Options { max_body: 262_144, cpu: 5s }
