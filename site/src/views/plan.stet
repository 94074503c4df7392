// One layer of a packing, seen from above. The drawing's units are millimeters.
import icons { Icon }
import ../rules/geometry { Block, Dimensions }
import ./guide { Layer, Piece }
import ./tags { hue_of }
import ./wording

pub view Plan(room: Dimensions, layers: [Layer], number: Size, has_labels: Bool = true) {
  rim = max(room.length, room.width) / 50 + 1

  <svg
    class="plan"
    viewBox="{-rim} {-rim} {room.length + 2 * rim} {room.width + 2 * rim}"
    role="img"
    aria-label="Layer {number + 1} from above"
  >
    <rect
      class="walls"
      x={-rim}
      y={-rim}
      width={room.length + 2 * rim}
      height={room.width + 2 * rim}
      rx={rim}
    />
    <rect class="floor" width={room.length} height={room.width}/>
    for piece in layers[..number].flat_map(layer => layer.pieces) {
      <Footprint class="earlier" piece={piece}/>
    }
    for piece in layers[number].pieces { <Footprint class="piece" piece={piece}/> }
    for piece in layers[number].pieces {
      if piece.padding > 0 { <Band piece={piece}/> }
    }
    for piece in layers[number].pieces {
      if has_labels { <Label piece={piece} largest={rim * 4}/> }
    }
  </svg>
}

view Footprint(piece: Piece, ...rect) {
  block = piece.block
  <rect
    x={block.x}
    y={block.y}
    width={block.size.length}
    height={block.size.width}
    style.--hue={hue_of(piece.line)}
    ...
  >
    <title>{piece.item.name}</title>
  </rect>
}

// It's a ring that can be seen through, since it may cross a piece that's higher or lower.
view Band(piece: Piece) {
  <path class="band" d="{outline(piece.block, piece.padding)} {outline(piece.block, 0)}"/>
}

fn outline(block: Block, margin: Int) -> Text {
  (left, back) = (block.x - margin, block.y - margin)
  "M {left} {back} H {block.right() + margin} V {block.front() + margin} H {left} Z"
}

// The piece's letter, with a glass beside it if it's fragile and there's room.
view Label(piece: Piece, largest: Int) {
  size = piece.block.size
  letter = wording.letter(piece.line)
  height = min(F64(largest), min(F64(size.length) / F64(letter.size), F64(size.width)) * 0.85)
  has_glass = piece.item.is_fragile and F64(size.length) > height * F64(letter.size + 1)
  x = F64(piece.block.x) + F64(size.length) / 2.0 - if has_glass { height * 0.45 } else { 0.0 }
  y = F64(piece.block.y) + F64(size.width) / 2.0

  <text x={x} y={y} font-size={height}>{letter}</text>
  if has_glass {
    <svg
      x={x + height * 0.4 * F64(letter.size)}
      y={y - height / 2.0}
      width={height}
      height={height}
      viewBox="0 0 24 24"
    >
      <Icon name={icons.wine} width="24" height="24"/>
    </svg>
  }
}
