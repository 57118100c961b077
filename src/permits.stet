// The permits that the office has issued, and the requests that are waiting for dates.
import ./calendar { Day }
import ./town { Town }

// A street that's closed from the first day to the last, including both.
pub data Closure { street: Size, first: Day, last: Day } where first <= last

pub data Permit { id: Text, closure: Closure }

pub type Days = Int where it >= 1

// All of the job's days have to fall from `earliest` to `latest`, including both.
pub data Request { id: Text, street: Size, days: Days, earliest: Day, latest: Day }

// All that the office knows. The requests are in application order.
pub data Docket {
  town: Town,
  weekly_detour_limit: u64,
  issued: List<Permit>,
  requests: List<Request>,
}
