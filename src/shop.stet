// The shop's machine and tools.
import ./units { Angle, Length }

// `angle` is the sharpest bend that the tool can make.
pub data Punch { name: Text, angle: Angle, radius: Length }

// `opening` is the width of the V, and `height` is that of its shoulders above the table.
pub data Die { name: Text, angle: Angle, opening: Length, height: Length }
