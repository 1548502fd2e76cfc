// What to tell the person who's holding the robot.

import ./fit { Side }

pub type Guidance =
  | turn_to(Side)
  | hold_still(Side)
  | straighten
  | poor_fit
  | in_run
  | done
  | using_saved

pub Guidance is Shown {
  fn text(self) -> Text {
    match self {
      :turn_to(side) => "Set the robot {side.description}."
      :hold_still(side) => "Measuring it {side.description}. Don't touch it."
      :straighten => "It leans too far. Set it flat on a side."
      :poor_fit => "The six sides don't agree. Do them again, or replace the sensor."
      :in_run => "Calibration is paused until the run ends."
      :done => "Calibrated."
      :using_saved => "Using the saved calibration."
    }
  }
}
