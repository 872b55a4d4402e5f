// A large beetle, with notes that point to its traits.
import ../drawing/anatomy { landmark }
import ../drawing/paths { Point, line }
import ../rules/features { Facet, Feature, features_of }
import ../rules/traits { Traits }
import ./beetle { Body, describe }

table note_level(facet: Facet) -> F64 {
  :head or :antennae  => -84.0
  :color or :markings => -6.0
  else                => 128.0
}

pub view Portrait(traits: Traits, noted: [Facet]) {
  <svg class="portrait" viewBox="-165 -116 330 254" role="img" aria-label={describe(traits)}>
    <Body traits={traits}/>
    for feature in features_of(traits) if noted.has(feature.facet()) key feature.slug() {
      target = landmark(traits, feature.facet()) else continue
      <Callout feature={feature} target={target}/>
    }
  </svg>
}

view Callout(feature: Feature, target: Point) {
  side = if target.x < 0.0 { -1.0 } else { 1.0 }
  edge = Point(163.0 * side, note_level(feature.facet()))

  <g class="callout" text-anchor={if side < 0.0 { "start" } else { "end" }}>
    <path d={line([edge, edge.plus(-80.0 * side, 0.0), target])}/>
    <circle cx={target.x} cy={target.y} r="2"/>
    <text class="facet" x={edge.x} y={edge.y - 20.0}>{feature.facet().label}</text>
    <text class="state" x={edge.x} y={edge.y - 5.0}>{feature.label()}</text>
  </g>
}
