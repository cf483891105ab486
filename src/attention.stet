// When each member last said `seen`, on any of their devices. A child has one pace however many
// devices they use, so their connections share this. It needn't be saved, since a restart ends
// every connection, and a new one has no timer until it says `seen`.
import ./terms { Name }

pub shared port Attention = LastSeen { record, last_seen_at }

pub type LastSeen { times: Map<Name, MonotonicTime> = Map() }

pub fn LastSeen.new() -> LastSeen { LastSeen {} }

pub fn LastSeen.record(edit self, member: Name, now: MonotonicTime) { @times[member] = now }

pub fn LastSeen.last_seen_at(self, member: Name) -> MonotonicTime? { @times.get(member) }
