// A simulated network that delays, loses and duplicates messages, with timers on the same clock.
import random { Rng }

pub type Percent = F64 where 0.0 <= it <= 100.0, "has to be a percentage, from 0 to 100"

// A run that stalls only ends when the clock passes its time limit. So everything has to take some
// time, and the limit can't be the longest Duration, at which the clock stops.
pub type Wait = Duration
  where 0 < it.micros() < 1 << 60, "has to be longer than zero, and not too long"

pub data Conditions { loss: Percent, duplication: Percent, min_delay: Wait, max_delay: Wait }
  where min_delay <= max_delay

pub data Traffic { sent: Int = 0, lost: Int = 0, duplicated: Int = 0 }

// Events that are due together happen in the order that they were scheduled.
type Scheduled<T> { due: Duration, order: Int, event: T }

fn is_earlier<T>(a: Scheduled<T>, b: Scheduled<T>) -> Bool { (a.due, a.order) < (b.due, b.order) }

pub type Network<T> {
  pub readonly conditions: Conditions,
  rng: Rng,
  pending: Heap<Scheduled<T>>,
  scheduled_count: Int = 0,
  pub readonly now: Duration = 0s,
  pub readonly traffic: Traffic = Traffic {},

  // Each message that has taken its chance of being lost, whether or not it was.
  pub readonly sent: ProofOnly<List<T>> = proof_only([]),
}
  claim @traffic.sent == @sent.size

pub fn Network.new<T>(conditions: Conditions, take rng: Rng) -> Network<T> {
  Network { conditions, rng, pending: Heap() }
}

// Unlike a message, this happens exactly once, and on time.
pub fn Network.schedule(edit self, wait: Duration, take event: T) { @enqueue(wait, event) }

fn Network.enqueue(edit self, wait: Duration, take event: T) {
  @scheduled_count += 1
  @pending.push(Scheduled { due: @now + wait, order: @scheduled_count, event }, is_earlier)
}

// The message arrives never, once or twice. Each copy has its own delay.
pub fn Network.send<T: Copy>(edit self, take message: T) {
  claim identical(@sent, old @sent + [old message])

  @sent = proof_only(@sent + [message])
  @traffic.sent += 1
  if @happens(@conditions.loss) {
    @traffic.lost += 1
    return
  }

  @enqueue(@pick_delay(), message)
  if @happens(@conditions.duplication) {
    @traffic.duplicated += 1
    @enqueue(@pick_delay(), message)
  }
}

// Moves the clock on to the next event, and returns it, unless it's due after the deadline.
pub fn Network.next_event(edit self, deadline: Duration) -> T? {
  if (try @pending.peek()).due > deadline { return none }
  next = try @pending.pop(is_earlier)
  @now = next.due
  next.event
}

fn Network.happens(edit self, chance: Percent) -> Bool { @rng.chance(chance / 100.0) }

fn Network.pick_delay(edit self) -> Duration {
  @rng.between(@conditions.min_delay.micros(), @conditions.max_delay.micros()) * 1us
}
