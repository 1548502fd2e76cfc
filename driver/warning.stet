// Why the heading can't be trusted.

// All but `not_answering` and `doubted_bias` last until the heading is set again.
pub type Warning = never_set | no_bias | gap | clipped | tipped | not_answering | doubted_bias

pub Warning is Shown {
  fn text(self) -> Text {
    match self {
      :never_set => "The heading was never set."
      :no_bias =>
        "The heading was set with no bias measured. Keep the robot still, and set it again."
      :gap => "There was a gap in the samples. Set the heading again."
      :clipped => "The robot turned so fast that a sample was clipped. Set the heading again."
      :tipped => "The robot tipped past 80°. Level it, and set the heading again."
      :not_answering => "The sensor is not answering, so the angles may be out of date."
      :doubted_bias =>
        "The heading has a doubted bias, so it may drift. Keep the robot still, outside a run."
    }
  }
}
