import ../drawing/anatomy { build_of }
import ../rules/features { features_of }
import ../rules/traits { Length, Shape, Traits }

// Every beetle on the page refers to these, so they're drawn once.
pub view BeetleDefinitions() {
  <svg class="definitions" aria-hidden="true">
    <radialGradient id="sheen" cx="0.35" cy="0.28" r="0.8">
      <stop offset="0" stop-color="white" stop-opacity="0.5"/>
      <stop offset="0.35" stop-color="white" stop-opacity="0.04"/>
      <stop offset="0.55" stop-color="black" stop-opacity="0.04"/>
      <stop offset="1" stop-color="black" stop-opacity="0.5"/>
    </radialGradient>
    for shape in Shape.all {
      <clipPath id="wing-{shape.name}"><path d={build_of(shape).wing_case()}/></clipPath>
    }
  </svg>
}

table wing_clip(shape: Shape) -> Literal {
  :round   => "url(#wing-round)"
  :oval    => "url(#wing-oval)"
  :stout   => "url(#wing-stout)"
  :pear    => "url(#wing-pear)"
  :slender => "url(#wing-slender)"
}

table scale_of(length: Length) -> F64 {
  :small  => 0.72
  :medium => 0.86
  :large  => 1.0
}

pub fn describe(traits: Traits) -> Text {
  features_of(traits).map(feature => "{feature.facet().label}: {feature.label()}").join(". ")
}

pub view Beetle(traits: Traits) {
  <svg class="thumbnail" viewBox="-100 -105 200 225" aria-hidden="true">
    <g transform="scale({scale_of(traits.length)})"><Body traits={traits}/></g>
  </svg>
}

pub view Body(traits: Traits) {
  <g class="beetle shell-{traits.color.name}">
    <g><Half traits={traits}/></g>
    <g transform="scale(-1 1)"><Half traits={traits}/></g>
  </g>
}

view Half(traits: Traits) {
  build = build_of(traits.shape)

  <path class="limb thighs" d={build.thighs()}/>
  <path class="limb shins" d={build.shins()}/>
  <path class="limb" d={build.feet()}/>
  <path class="limb antenna" d={build.antenna(traits.antennae)}/>
  if traits.antennae == :club { <path class="dark-part" d={build.club()}/> }
  <path class="chitin" d={build.skull()}/>
  <path class="dark-part" d={build.eye()}/>
  if build.weapon(traits.head) is some(weapon) { <path class="chitin weapon" d={weapon}/> }
  <path class="carapace" d={build.wing_case()}/>
  if build.markings(traits.markings) is some(markings) {
    <path class="markings" d={markings} clip-path={wing_clip(traits.shape)}/>
  }
  <path class="grooves" d={build.grooves()}/>
  <path class="sheen" fill="url(#sheen)" d={build.wing_case()}/>
  <path class="carapace" d={build.thorax_plate()}/>
  <path class="sheen" fill="url(#sheen)" d={build.thorax_plate()}/>
}
