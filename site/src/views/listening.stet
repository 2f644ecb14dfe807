// What's drawn over the chart: the water that each receiver hears, and the fish's thread.
import ../drawing/glow { glow_path }
import ../drawing/outline { line_through }
import ../fish
import ../losses
import ../point { middle_of }
import ../rules/conditions { Range }
import ../rules/gate { Listener }
import ../rules/grid { columns, rows, square_meters }

pub view Glows() {
  <svg viewBox="0 0 {columns} {rows}" aria-hidden="true">
    for listener in fish.shown_gate.listeners key listener.mooring.receiver {
      <Glow listener={listener} range={fish.shown_gate.range()}/>
    }
  </svg>
}

view Glow(listener: Listener, range: Range) {
  live receiver = listener.mooring.receiver
  live middle = middle_of(listener.mooring.square)
  live radius = F64(range) / F64(square_meters)

  <g id="glow-{@receiver}">
    <radialGradient
      id="fade-{@receiver}"
      gradientUnits="userSpaceOnUse"
      cx={@middle.x}
      cy={@middle.y}
      r={@radius}
    >
      <stop offset="0" stop-opacity="0.7"/>
      <stop offset="0.45" stop-opacity="0.32"/>
      <stop offset="1" stop-opacity="0.17"/>
    </radialGradient>
    <circle class="paper-circle" cx={@middle.x} cy={@middle.y} r={@radius}/>
    if losses.lost != @receiver {
      <path class="glow" d={glow_path(listener, range)} fill="url(#fade-{@receiver})"/>
    }
  </g>
}

pub view Thread() {
  live path = fish.escape.map(points => line_through(points))

  if @path is some(path) {
    <svg viewBox="0 0 {columns} {rows}" aria-hidden="true">
      <path class="halo" d={path}/>
      <path class="thread" d={path}/>
      <path class="spark" key={path} d={path}/>
    </svg>
  }
}
