import ../drawing/atlas { center_of, outline_of }
import ../rules/features { Feature, Region }

// Shades the regions that are among the features.
pub view RangeMap(features: [Feature]) {
  range = Region.all.filter(region => features.has(:region(region)))

  <svg
    class="map"
    viewBox="0 0 400 320"
    role="img"
    aria-label="Range: {range.map(region => Text(region.label)).join(", ")}"
  >
    for region in Region.all { <path class="shallows" d={outline_of(region)}/> }
    for region in Region.all {
      <path class="land" class.inhabited={range.has(region)} d={outline_of(region)}/>
    }
    for region in Region.all {
      center = center_of(region)
      (first, second) = region.label.cut(' ')
      <text class.inhabited={range.has(region)} y={center.y - 2.0}>
        <tspan x={center.x}>"{first} "</tspan>
        <tspan x={center.x} dy="1.1em">{second else ""}</tspan>
      </text>
    }
  </svg>
}
