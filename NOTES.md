# Notes

## Open questions
- **Does "between runs" mean between a robot's matches, or between starts of its program?** Both are served. The program marks each run, the calibration only changes outside one, and it can be saved for the next start.
- **Whose clock are timestamps on?** The robot's, and not the chip's, whose oscillator may be 3% off. That would be 11° in every full turn.

## Rules that must always hold
1. Samples taken during detected movement never enter the calibration.
2. A fit with a missing side is refused, and that side is named.
3. Timestamps always increase.
4. An overflow, or any other loss, is reported as a gap, and no sample is invented or repeated.
5. The read loop never allocates, and nothing that arrives on the bus can crash it.
6. The calibration doesn't change during a run.
