// The rules for retakes, worked out slowly from a run's events alone.
import ./protocol { Event }
import ./setup { Setup }

// A frame that's due, with the planned frame that it's a picture of. Those are round 0.
pub data Exposure { frame: Int, original: Int, round: Int, is_complete: Bool? = none }

pub data RetakeModel { setup: Setup, exposures: List<Exposure>, rounds: Int = 0, retaken: Int = 0 }

pub fn RetakeModel.new(setup: Setup) -> RetakeModel {
  exposures = List.filled_by(setup.frames, frame => Exposure { frame, original: frame, round: 0 })
  RetakeModel { setup, exposures }
}

pub fn RetakeModel.check_event(edit self, event: Event) {
  match event {
    :picture_stored(_, picture) => {
      expect @exposures[picture.frame].is_complete is none
      @exposures[picture.frame].is_complete = not picture.tiles.has(:missing)
      if @is_all_stored() and @rounds < @setup.retakes { @add_round() }
    }
    :retake_requested(frames) => expect @exposures.chunks_by(each => each.round).any(round => {
      round[0].round > 0
        and frames.count() == round.size
        and round.all(each => frames.has(each.original))
    })
    :retaken(retake) => {
      expect @exposures[@setup.frames + @retaken]
        == Exposure { frame: retake.frame, original: retake.original, round: retake.round }
      @retaken += 1

      // Whatever the rounds are, no exposure is needless.
      earlier = @exposures[..retake.frame].filter(each => each.original == retake.original)
      expect earlier.all(each => each.is_complete == false)
    }
    else => {}
  }
}

fn RetakeModel.add_round(edit self) {
  @rounds += 1
  for original in @lacking() {
    @exposures.push(Exposure { frame: @exposures.size, original, round: @rounds })
  }
}

pub fn RetakeModel.is_all_stored(self) -> Bool {
  @exposures.all(each => each.is_complete is not none)
}

// Those that have been exposed.
pub fn RetakeModel.retakes(self) -> [Exposure] {
  @exposures[@setup.frames..@setup.frames + @retaken]
}

pub fn RetakeModel.lacking(self) -> List<Int> {
  pictured = Set.of(@exposures.filter(each => each.is_complete == true).map(each => each.original))
  List.filled_by(@setup.frames, frame => frame).filter(frame => not pictured.has(frame))
}

// Every exposure is stored, and every planned frame has a complete picture or all its retakes.
pub fn RetakeModel.is_finished(self) -> Bool {
  @is_all_stored()
    and @lacking().all(frame => @retakes().count(each => each.original == frame) == @setup.retakes)
}
