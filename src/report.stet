// The wording and layout of what the console prints. Each text ends with a newline.
import unicode
import ./shop { Shop, Travel }
import ./units { as_typed }

pub fn tools(shop: Shop) -> Text {
  var punches: List<List<Text>> = [["punch", "angle", "radius (mm)"]]
  for punch in shop.punches {
    punches.push([punch.name, as_typed(punch.angle), as_typed(punch.radius)])
  }

  var dies: List<List<Text>> = [["die", "angle", "opening (mm)", "height (mm)"]]
  for die in shop.dies {
    dies.push([die.name, as_typed(die.angle), as_typed(die.opening), as_typed(die.height)])
  }

  [
    unicode.format_table(punches, [:left, :right, :right]),
    unicode.format_table(dies, [:left, :right, :right, :right]),
    "The gauge travels {travel(shop.gauge.x)} in X, and {travel(shop.gauge.r)} in R.\n",
  ].join("\n")
}

fn travel(axis: Travel) -> Text {
  "{units.micrometres(axis.low)} to {units.micrometres(axis.high)} µm"
}
