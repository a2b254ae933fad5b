// How fast one address may ask for windows, so that it can't take them all at once.
import server/rate

pub type WindowsPerHour = Int where 1 <= it <= 1_000_000
pub data Quota { source: u64, windows_per_hour: WindowsPerHour }

// A rate has no refunds, and a request isn't known to count until its search is over. So its share
// is set aside until then, or many requests at once could all get in.
shared port SetAside = Shares { count, add }
type Shares { by_source: Map<u64, Int> = Map() }

default SetAside = Shares {}

fn Shares.count(self, source: u64) -> Int { @by_source.get(source) else 0 }

fn Shares.add(edit self, source: u64, change: Int) {
  @by_source[source] = @count(source) + change
  if @count(source) == 0 { @by_source.swap_remove(source) }
}

// One window's share of a quota. It's spent when it's dropped, unless it's given back.
pub unique type Share { quota: Quota } cleanup spend(quota)

// Returns none if the address has no windows left.
pub fn Quota.take_share(self) -> Share? {
  if rate.remaining(@pace(), "{@source}").n <= SetAside.count(@source) { return none }
  SetAside.add(@source, 1)
  Share { quota: self }
}

pub fn Share.give_back(take self) {
  SetAside.add(@quota.source, -1)
  @cancel_cleanup()
}

fn spend(quota: Quota) {
  SetAside.add(quota.source, -1)
  _ = rate.spend(quota.pace(), "{quota.source}", 1)  // There's room, since it was set aside.
}

fn Quota.pace(self) -> rate.Rate { rate.Rate { name: "windows", n: @windows_per_hour, per: 1h } }
