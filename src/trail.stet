// Where the point has been lately.
import ./margin { Position }

const length = 10m
const interval = 1s

pub data Mark { time: Moment, position: Position }

// The oldest mark comes first.
pub type Trail { pub readonly marks: List<Mark> = [] }

pub fn Trail.new() -> Trail { Trail {} }

// `position` is none while the readings don't give one, which leaves a gap.
pub fn Trail.record(edit self, now: Moment, position: Position?) {
  @marks.retain(mark => 0s <= now - mark.time <= length)
  if @marks.last() is some(last) and now - last.time < interval { return }
  if position is some(known) { @marks.push(Mark { time: now, position: known }) }
}

pub fn Trail.positions(self) -> List<Position> { @marks.map(mark => mark.position) }
