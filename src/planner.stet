// The state of the survey's screen. It's never given the game to edit, so planning can't change it.
import ./grid { Spot }
import ./survey { Survey }
import ./vents { closes_only }

// It has its own notice, which says why a move was refused, and goes when the plan changes.
pub data Planner { survey: Survey, notice: Text = "" }

pub fn Planner.drill(edit self, edit cursor: Spot) {
  cursor = @survey.drill(cursor) catch refusal {
    @notice = refusal.message
    return
  }

  @notice.clear()
}

pub fn Planner.plug(edit self, cursor: Spot) {
  // A plug on a vent that's shown closes that vent and no other, unless it's the last one now.
  spec was = (old @survey).planned()
  claim every vent in (old @survey).shown().chimney.vents.open {
    if vent.mouth == cursor and was.chimney.vents.open.size > 1 and not was.is_over() {
      closes_only(vent.id, was.chimney.vents.open, @survey.planned().chimney.vents.open)
    }
  }

  @survey.plug(cursor) catch refusal {
    @notice = refusal.message
    return
  }

  @notice.clear()
}

pub fn Planner.take_back(edit self) {
  if @survey.moves() > 0 { @notice.clear() }
  @survey.take_back()
}
