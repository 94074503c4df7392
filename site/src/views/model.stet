// The packed carton in three dimensions, to turn and to unpack layer by layer. It's built of CSS
// planes, so that the browser works out what hides what. Lengths go to model.css in millimeters.
import icons { Icon }
import ../rules/geometry { Dimensions }
import ./guide { Layer, Piece }
import ./tags { hue_of }
import ./wording

const degrees_per_pixel = 0.5
const tilt_per_press = 30.0

// A layer's pieces begin to drop one after another, over this many milliseconds.
const drop_time = 300

pub view Model(room: Dimensions, layers: List<Layer>) {
  var turn = -28.0
  var tilt = 56.0
  var is_dragging = false
  var last_layer: Int? = none
  live shown = min(@last_layer else layers.size, layers.size)

  task show_whole_packing {
    restart on layers

    @last_layer = none
  }

  fn drag(dx: F64, dy: F64) {
    if not @is_dragging { return }
    @turn -= dx * degrees_per_pixel
    tilt_by(-dy * degrees_per_pixel)
  }

  fn tilt_by(degrees: F64) { @tilt = (@tilt + degrees).clamp(0.0, 85.0) }

  <div
    class="stage"
    class.dragging={@is_dragging}
    role="img"
    aria-label="The packed carton"
    on.pointerdown={@is_dragging = event.button == 0}
    on.pointermove={drag(event.dx, event.dy)}
    on.pointerup={@is_dragging = false}
    on.pointercancel={@is_dragging = false}
  >
    <span class="hint" aria-hidden="true">"Drag to turn"</span>
    <OpenCarton
      room={room}
      layers={layers[..@shown]}
      drops_in_turn={@last_layer is none}
      style.--turn="{@turn}deg"
      style.--tilt="{@tilt}deg"
    />
  </div>
  <div class="controls">
    <button class="icon ghost" aria-label="Turn left" on.click={@turn += 90.0}>
      <Icon name={icons.rotate_cw}/>
    </button>
    <button class="icon ghost" aria-label="Turn right" on.click={@turn -= 90.0}>
      <Icon name={icons.rotate_ccw}/>
    </button>
    <button
      class="icon ghost"
      aria-label="Look more from above"
      on.click={tilt_by(-tilt_per_press)}
    >
      <Icon name={icons.chevron_up}/>
    </button>
    <button
      class="icon ghost"
      aria-label="Look more from the side"
      on.click={tilt_by(tilt_per_press)}
    >
      <Icon name={icons.chevron_down}/>
    </button>
    <input
      type="range"
      aria-label="Layers shown"
      min="0"
      max={layers.size}
      value={@shown}
      on.input={@last_layer = value}
    />
    <span class="shown">"{@shown} of {layers.size.with_noun("layer", "layers")}"</span>
  </div>
}

// With `drops_in_turn`, each of the first few layers waits for the one below it to land.
view OpenCarton(room: Dimensions, layers: [Layer], drops_in_turn: Bool, ...div) {
  diagonal = F64([room.length, room.width, room.height].sum(side => side * side)).sqrt()

  <div
    class="carton"
    style.--span={diagonal}
    style.--length={room.length}
    style.--width={room.width}
    style.--height={room.height}
    ...
  >
    for quarter in 0..4 {
      <div class="side wall quarter-{quarter}"></div>
      <div class="side cutaway quarter-{quarter}"></div>
    }
    for number, layer in layers key number {
      start = if drops_in_turn { min(number, 3) * drop_time } else { 0 }
      for position, piece in layer.pieces {
        <Solid piece={piece} delay={start + position * drop_time / layer.pieces.size}/>
      }
    }
  </div>
}

view Solid(piece: Piece, delay: Int) {
  block = piece.block
  letter = wording.letter(piece.line)

  <div
    class="solid"
    class.fragile={piece.item.is_fragile}
    style.--hue={hue_of(piece.line)}
    style.--x={block.x}
    style.--y={block.y}
    style.--z={block.z}
    style.--length={block.size.length}
    style.--width={block.size.width}
    style.--height={block.size.height}
    style.--delay="{delay}ms"
  >
    <div class="face lid">
      {letter}
      if piece.item.is_fragile { <Icon name={icons.wine}/> }
    </div>
    for quarter in 0..4 {
      <div class="face side quarter-{quarter}">
        {letter}
        if piece.item.is_upright { <Icon name={icons.arrow_up_from_line}/> }
      </div>
    }
  </div>
}
