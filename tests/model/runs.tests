// Long runs of steps that are drawn from a seed. The lists that Stet generates are short, and soon
// end the root, while these keep it going.

import random
import ./pair { Pair, mail_burst }
import ./steps { Action, Actor, Depth, DrawnInt, DrawnName, DrawnOptions, Step, small_limit }

// Its turns are counted from 1.
pub data Run { seed: Int, rng: random.Rng, pair: Pair, turn: Int = 0 }

// Makes a run for each seed from 0, and calls take_turn for each of its turns. The runs use the
// max_depths in rotation.
pub fn for_each_turn<E>(
  seeds: Int,
  turns: Int,
  max_depths: [Depth],
  take_turn: fn(edit Run) fails E,
) fails E {
  for seed in 0..seeds {
    max_depth = max_depths[seed % max_depths.size]
    var run = Run { seed, rng: random.new(seed), pair: Pair.new(small_limit, max_depth) }
    for turn in 1..=turns {
      run.turn = turn
      take_turn(edit run)
    }
  }
}

// Most steps name a process that the task can see, since a step that's refused tests little.
pub fn Run.draw_step(edit self) -> Step {
  back = u8(@rng.below(if @rng.below(2) == 0 { 2 } else { 256 }))
  actor: Actor = if @rng.below(20) == 0 { :running_or_ended(back) } else { :running(back) }
  index = @pair.index_of(actor)
  process = @pair.plain.processes[index]
  if not process.inbox.is_empty() and @rng.below(3) == 0 { return Step { actor, action: :receive } }

  visible = @pair.plain.members(index) catch _ { [] }
  pid = if @rng.below(8) != 0 and @rng.choice(visible) is some(seen) {
    seen
  } else {
    @rng.below(small_limit + 2)
  }

  action: Action = match @rng.below(24) {
    0..=3 => :spawn
    4..=6 => :spawn_namespace(@draw_options())
    7..=9 => :enter(pid)
    10 => :rename(@draw_name())
    11 => :set_time(i16(@rng.below(2000) - 1000))
    12..=17 => :send(pid, @rng.below(1000))
    18..=19 => :reply(@draw_address(index), @rng.below(1000))
    20 => :kill(pid)
    21..=23 if index != 0 => :exit(:small(0))
    else => :receive
  }

  Step { actor, action }
}

// The admin and the teams take most of these steps, so that tasks often write to one namespace and
// then enter another. A reply is to any address that the task has, however old.
pub fn Run.draw_visiting_step(edit self) -> Step {
  running = @pair.plain.running()
  actor = Actor.running(u8(running.size - 1 - @rng.below(1 + @rng.below(running.size))))
  index = @pair.index_of(actor)
  visible = @pair.plain.members(index) catch _ { panic("it's running") }
  pid = @rng.choice(visible) else panic("it sees itself")
  own = List.filled_by(min(@pair.addresses.size, 256), back => back).filter(back => {
    @pair.plain.addresses[@pair.addresses.size - 1 - back].receiver == index
  })

  action: Action = match @rng.below(24) {
    0..=1 => :spawn
    2..=3 => :spawn_namespace(@draw_options())
    4..=5 => :enter(pid)
    6 => :kill(pid)
    7..=12 => :send(pid, @rng.below(1000))
    13..=17 if @rng.choice(own) is some(back) => :reply(u8(back), @rng.below(1000))
    else => :receive
  }

  Step { actor, action }
}

// Waits are rare, so that reports pile up, fill namespaces and are handed over.
pub fn Run.draw_supervised_step(edit self) -> Step {
  var step = @draw_step()
  if step.action is :send(_, _) | :reply(_, _) {
    step.action = match @rng.below(8) {
      0..=3 => :supervise
      4..=5 => :wait
      else => :spawn
    }
  }

  step
}

// Has a running task write to itself, which only max_mail can stop.
pub fn Run.draw_send_to_self(edit self) -> Step {
  actor = Actor.running(u8(@rng.below(256)))
  index = @pair.index_of(actor)
  pid = @pair.plain.pid_of(index, index) else panic("it's running")
  Step { actor, action: :send(pid, 0) }
}

pub fn Run.draw_mail_limit(edit self) -> DrawnInt { :small(@rng.below(mail_burst)) }

// Half of the time it's the task's own latest address. Otherwise it's likely to be another task's.
fn Run.draw_address(edit self, task: Int) -> u8 {
  if @rng.below(2) == 0
      and @pair.plain.addresses.find_last_where(address => address.receiver == task) is some(own)
      and u8.of(@pair.addresses.size - 1 - own) is some(back) {
    return back
  }

  u8(@rng.below(256))
}

fn Run.draw_options(edit self) -> DrawnOptions {
  DrawnOptions {
    max_pid: :small(if @rng.below(2) == 0 { small_limit } else { 1 + @rng.below(8) }),
    name: if @rng.below(2) == 0 { @draw_name() } else { none },
    offset_seconds: i16(@rng.below(2000) - 1000),
  }
}

fn Run.draw_name(edit self) -> DrawnName { DrawnName { narrow: u8(@rng.below(256)) } }
