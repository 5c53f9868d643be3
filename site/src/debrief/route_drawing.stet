// The tester's route, to go over the drawing of the form.
import ../rules/exercise { Step }
import ../rules/parts { Part }
import ./layout { area_of }
import ./route { Travel }

pub view RouteLegs(steps: [Step]) {
  <marker
    id="arrowhead"
    viewBox="0 0 10 10"
    refX="14"
    refY="5"
    markerWidth="10"
    markerHeight="10"
    markerUnits="userSpaceOnUse"
    orient="auto"
  >
    <path class="arrowhead" d="M 0 0 L 10 5 L 0 10 Z"/>
  </marker>
  <g class="legs">
    for leg, times in route.legs(steps) {
      <path
        class="leg {leg.travel.name}"
        d={leg.path()}
        stroke-width={1 + min(times, 4)}
        marker-end="url(#arrowhead)"
      />
    }
  </g>
}

pub view RouteStops(steps: [Step]) {
  for part in Part.all.filter(part => steps.any(step => step.part == part)) {
    (x, y) = route.stop_at(part)
    <circle class="stop" cx={x} cy={y} r="4.5"/>
  }
  if steps.last() is some(step) {
    area = area_of(step.part)
    <rect
      id="cursor"
      class="cursor"
      x={area.x - 6}
      y={area.y - 4}
      width={area.width + 12}
      height={area.height + 8}
      rx="8"
    />
  }
}

pub view Legend() {
  <ul aria-label="Key to the route">
    for travel in Travel.all {
      <li>
        <svg width="28" height="8" aria-hidden="true">
          <path class="leg {travel.name}" d="M 2 4 H 26" stroke-width="3"/>
        </svg>
        {travel.label}
      </li>
    }
  </ul>
}
