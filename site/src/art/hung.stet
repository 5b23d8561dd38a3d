// One side of an opened towel, pegged on a line.
import ../rules/lay { Side }
import ../rules/record { Record }
import ./linen { Sheet, unit }

// If there's a `spotlight`, the other tickets' stains fade.
pub view Hung(record: Record, side: Side, spotlight: Size? = none) {
  live towel = if side == :front { record.towel } else { record.towel.turned_over() }
  live area = @towel.lay.bounds()
  live width = @area.width() * unit
  live height = @area.height() * unit
  live creases = record.column_creases
      .map(x => "M{(if side == :front { x } else { -x }) * unit} 0v{@height}")
      .join("")
    + record.row_creases.map(y => "M{@area.left * unit} {y * unit}h{@width}").join("")

  <svg
    class="hung side-{side.name}"
    viewBox="{@area.left * unit - 10} -40 {@width + 20} {@height + 50}"
    role="img"
    aria-label="The {side.name} of the towel"
  >
    <Sheet towel={@towel} area={@area} spotlight={spotlight}/>
    <path class="crease-shade" d={@creases}/>
    <path class="crease" d={@creases}/>
    for x in [@area.left * unit + 36, @area.right * unit - 36] {
      <g class="peg" transform="translate({x} 0)">
        <rect x="-8" y="-38" width="16" height="62" rx="4"/>
        <path d="M0 -38v26M-8 -6h16M-8 -2h16"/>
      </g>
    }
  </svg>
}
