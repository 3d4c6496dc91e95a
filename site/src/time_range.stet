// A meeting's time, which a line never breaks in the middle of.
import ../../src/zones { WallSpan }
import ./wording { day_text, range_text }

pub view TimeRange(span: WallSpan) { <time>{range_text(span)}</time> }

pub view DayAndRange(span: WallSpan) {
  <span>"{day_text(span.start.date)}, " <TimeRange span={span}/></span>
}
