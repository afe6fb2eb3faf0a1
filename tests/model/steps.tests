// The steps that a test can take. Stet generates values of these types, so their ranges decide what
// a generated test reaches.

import pidns { Options }

// Small limits make namespaces fill up, and their numbers start over.
pub const small_limit = 24

pub type SmallLimit = Int where 1 <= it <= small_limit

// With so few numbers, the highest of these is never reached.
pub type Depth = Int where 0 <= it <= small_limit

// The numbers that may be in use, and one on each side.
pub type NearbyPid = Int where 0 <= it <= small_limit + 1

// Any code or limit that simulated code could pass. Most of the ranges end at a power of two.
pub type DrawnInt = small(SmallInt) | near_power(Exponent, Nudge) | exactly(Int)
pub type SmallInt = Int where 0 <= it <= small_limit
pub type Exponent = Int where 0 <= it <= 62
pub type Nudge = Int where -2 <= it <= 1

pub fn DrawnInt.value(self) -> Int {
  match self {
    :small(number) => number
    :exactly(number) => number
    :near_power(exponent, nudge) => (1 << exponent) + nudge
  }
}

// A name of any size around the limit, whose characters may take more than a byte.
pub data DrawnName { narrow: u8, wide: u8 = 0 }

pub fn DrawnName.text(self) -> Text { "x".repeat(@narrow) + "é".repeat(@wide) }

// An option that's none is left as it is by default.
pub data DrawnOptions {
  max_pid: DrawnInt? = none,
  name: DrawnName? = none,
  offset_seconds: i16 = 0,
  max_mail: DrawnInt? = none,
  max_incoming: DrawnInt? = none,
}

pub fn DrawnOptions.options(self) -> Options {
  var options = Options {
    host_name: @name.map(name => name.text()),
    clock_offset: Int(@offset_seconds) * 1s,
  }

  if @max_pid is some(limit) { options.max_pid = limit.value() }
  if @max_mail is some(limit) { options.max_mail = limit.value() }
  if @max_incoming is some(limit) { options.max_incoming = limit.value() }
  options
}

pub type Action =
  | spawn
  | spawn_namespace(DrawnOptions)
  | enter(NearbyPid)
  | exit(DrawnInt)
  | kill(NearbyPid)
  | rename(DrawnName)
  | set_time(i16)
  | send(NearbyPid, Int)
  // The address is that of any message that any task has received, counting back from the newest.
  | reply(u8, Int)
  | receive
  | supervise
  | wait

// Picks the task that acts, counting back from the newest so that namespaces nest deeply.
pub type Actor = running(u8) | running_or_ended(u8)

pub data Step { actor: Actor, action: Action }
