// A small picture of a closed carton. All are drawn to one scale, unless one is too large for that.
import ../rules/geometry { Dimensions }

// How many millimeters the picture spans.
const usual_span = 900

pub view CartonGlyph(size: Dimensions) {
  (length, width, height) = (size.length, size.width, size.height)
  across = (length + width) * 87 / 100
  tall = height + (length + width) / 2
  span = max(usual_span, max(across, tall))

  // The top's corner that's nearest the reader is at the origin, and each face is a skewed square.
  (left, top) = (-length * 87 / 100, -(length + width) / 2)

  <svg
    class="glyph"
    viewBox="{left - (span - across) / 2} {top - (span - tall) / 2} {span} {span}"
    aria-hidden="true"
  >
    <rect class="near" width={length} height={height} transform="matrix(-.87 -.5 0 1 0 0)"/>
    <rect class="side" width={width} height={height} transform="matrix(.87 -.5 0 1 0 0)"/>
    <g transform="matrix(-.87 -.5 .87 -.5 0 0)">
      <rect class="lid" width={length} height={width}/>
      <rect class="tape" y={width * 2 / 5} width={length} height={width / 5}/>
    </g>
  </svg>
}
