// Arithmetic on clocks that's exact or refused. A Moment's own operators clamp at the ends of its
// range, which would make a translated time a different instant.

// Half of a Moment's range, about 9,000 years. The machine's time gets one half and a namespace's
// offset the other, so that every namespace's clock can always be read.
const max_micros = 1 << 58

// A time on the root namespace's clock.
pub type MachineTime = Moment where -max_micros <= it.micros() <= max_micros

// How far a namespace's clock is ahead of the root's.
pub type Offset = Duration where -max_micros <= it.micros() <= max_micros

// Returns the offset of a namespace whose clock is this far ahead of the enclosing one's.
pub fn nested_offset(outer: Offset, ahead: Duration) -> Offset? {
  spec exact = outer.micros() + ahead.micros()

  claim if result is some(offset) { offset.micros() == exact } else { exact.abs() > max_micros }

  Offset.of(try Duration.checked_from_micros(outer.micros() + ahead.micros()))
}

pub fn reading(time: MachineTime, offset: Offset) -> Moment {
  claim result.micros() == time.micros() + offset.micros()

  time + offset
}

// Returns what one clock shows when another shows this time, or none if no Moment is that far out.
pub fn translate(time: Moment, from: Offset, to: Offset) -> Moment? {
  spec exact = time.micros() - from.micros() + to.micros()

  claim if result is some(shown) { shown.micros() == exact } else { exact.abs() > 1 << 59 }

  Moment.checked_from_micros(time.micros() - from.micros() + to.micros())
}
