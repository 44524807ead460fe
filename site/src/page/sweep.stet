// A button that sweeps the planner's work away, and what its Undo does to the plan as it then is.
import ./draft { Draft, Part }

// Start over sweeps the whole plan. Clear and Line avenues only sweep the meeting points.
pub type Extent = whole_plan | meeting_points

pub data Sweep { extent: Extent, before: Draft, after: Draft }

pub fn Sweep.undone(self, now: Draft) -> Draft {
  match @extent {
    :whole_plan => @before
    :meeting_points => Draft { ..now, points: @before.points }
  }
}

// Whether Undo would change a part of the plan that the planner has changed since the sweep.
pub fn Sweep.would_discard(self, now: Draft) -> Bool {
  // If nothing counts as discarded, no point or closure that was added since the sweep is lost.
  claim result
    or every point in now.points { @after.points.has(point) or @undone(now).points.has(point) }
  claim result
    or every street in now.closed { @after.closed.has(street) or @undone(now).closed.has(street) }

  // Nothing is discarded if nothing was changed, or if Undo would change nothing.
  claim if now.is_same_as(@after) or now.is_same_as(@undone(now)) { not result }

  // Where the plan would go back to just what the sweep left, any change at all is discarded.
  claim if @undone(now).is_same_as(@after) { result == not now.is_same_as(@after) }

  undone = @undone(now)
  Part.all.any(part => now.differs_in(part, @after) and now.differs_in(part, undone))
}
