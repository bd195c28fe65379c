// Chooses the cycles to draw at this zoom, and puts each in a lane below those that it interrupts.
import ./explorer { Explorer }
import ./rainflow { Cycle }
import ./window { Window }

// `position` is the cycle's place in the list.
pub data Bar { position: Size, lane: Size }

// `hidden` counts the cycles that have a peak or a valley in the window, but no bar.
pub data Layout { bars: List<Bar>, hidden: Size }

data Candidate { position: Size, cycle: Cycle }

// A cycle stands out once it lasts for this fraction of the window, or some 2 of 80 columns.
const visible_fraction = 32

// Returns how long a cycle has to last to be drawn.
pub fn shortest_drawn(window: Window) -> Int { window.width / visible_fraction }

pub fn lay_out(app: Explorer, lane_count: Size) -> Layout {
  first = app.record.sample_from(app.window.start())
  past = app.record.times.partition_point(time => time <= app.window.end())
  shortest = shortest_drawn(app.window)
  var candidates = List<Candidate>(), in_view = 0
  for batch in app.survey.batches {
    if batch.is_outside(first, past) { continue }

    // Most batches are all in view and all too brief to draw, so they only need counting.
    if batch.is_inside(first, past)
        and app.record.time_between(batch.first, batch.last) < shortest {
      in_view += batch.positions.size
      continue
    }

    for position in batch.positions {
      cycle = app.survey.listed[position].cycle
      if first <= cycle.start < past or first <= cycle.end < past {
        in_view += 1
        if app.record.time_between(cycle.start, cycle.last()) >= shortest {
          candidates.push(Candidate { position, cycle })
        }
      }
    }
  }

  candidates.sort_by(candidate => candidate.cycle.start)
  make_room_for(app.selected, edit candidates, lane_count)
  bars = nest(candidates).filter(bar => bar.lane < lane_count)
  Layout { hidden: in_view - bars.size, bars }
}

// Drops the outermost cycles around the selected one, if they'd push it below the last lane.
fn make_room_for(selected: Size, edit candidates: List<Candidate>, lane_count: Size) {
  inner = candidates.first_where(candidate => candidate.position == selected)?.cycle else return
  around = candidates.filter(candidate => candidate.cycle.encloses(inner))
  if around.size < lane_count { return }
  last_dropped = around[around.size - lane_count].cycle.start
  candidates.retain(other => other.cycle.start > last_dropped or not other.cycle.encloses(inner))
}

// The candidates have to be in order of their starts.
fn nest(candidates: [Candidate]) -> List<Bar> {
  var around = List<Cycle>(), bars = List<Bar>()
  for candidate in candidates {
    while around.last() is some(outer) and not outer.encloses(candidate.cycle) { _ = around.pop() }
    bars.push(Bar { position: candidate.position, lane: around.size })
    around.push(candidate.cycle)
  }

  bars
}
