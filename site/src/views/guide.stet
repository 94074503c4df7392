// A packing as a packer reads it: layers of lettered pieces, and a line of instructions for each.
import ../rules/geometry { Block }
import ../rules/item { Item }
import ../rules/layers { layers_of }
import ../rules/order { Order }
import ../rules/packing { Packing }
import ../rules/padding { Padding, margin_of }
import ./units
import ./wording

// `line` is the position of the item's line in the order, which gives it its letter and color.
pub data Piece { key index: Int, line: Size, item: Item, block: Block, padding: Padding }

// Pieces that would get the same words are counted together.
pub data Instruction { line: Size, item: Item, how: Text, padding: Padding, count: Int }

pub data Layer { pieces: List<Piece>, instructions: List<Instruction> }

pub fn guide_to(packing: Packing, order: Order) -> List<Layer> {
  // The layers are the packing's own, so each item is one piece.
  spec indexes_by_layer = layers_of(packing.blocks)
  claim result.size == indexes_by_layer.size
  claim every number, layer in result {
    layer.pieces.map(piece => piece.index) == indexes_by_layer[number]
  }

  // A piece is at its item's place, and is lettered for its item's line of the order.
  claim every layer in result {
    every piece in layer.pieces {
      0 <= piece.index < packing.items.size
        and piece.item == packing.items[piece.index]
        and piece.block == packing.blocks[piece.index]
        and piece.line < order.lines.size
        and order.lines[piece.line].item.name == piece.item.name
    }
  }

  // Each fragile piece has the packing's padding, and no other has any.
  claim every layer in result {
    every piece in layer.pieces {
      piece.padding == if piece.item.is_fragile { packing.padding } else { 0 }
    }
  }

  pieces = List.filled_by(packing.items.size, index => {
    item = packing.items[index]
    line = order.position_of(item.name) else panic("the packing is of another order")
    Piece {
      index,
      line,
      item,
      block: packing.blocks[index],
      padding: margin_of(item, packing.padding),
    }
  })

  layers_of(packing.blocks).map(indexes => {
    layer = indexes.map(index => pieces[index])
    Layer { pieces: layer, instructions: instructions_for(layer, pieces) }
  })
}

pub data Pick { key line: Size, item: Item, count: Int }

// How many of each line's items are in the packing.
pub fn pick_list(packing: Packing, order: Order) -> List<Pick> {
  claim every pick in result {
    pick.line < order.lines.size
      and pick.item == order.lines[pick.line].item
      and pick.count == packing.items.count(each => each == pick.item)
      and pick.count > 0
  }

  claim every position, line in order.lines {
    result.count(pick => pick.line == position) == if packing.items.has(line.item) { 1 } else { 0 }
  }

  var picks = List<Pick>()
  for position, line in order.lines {
    count = packing.items.count(each => each == line.item)
    if count > 0 { picks.push(Pick { line: position, item: line.item, count }) }
  }

  picks
}

fn instructions_for(layer: [Piece], all: [Piece]) -> List<Instruction> {
  var instructions = List<Instruction>()
  for piece in layer {
    how = pose_of(piece) + support_of(piece, all)
    if instructions.find_where(other => other.line == piece.line and other.how == how) is some(at) {
      instructions[at].count += 1
    } else {
      instructions.push(Instruction {
        line: piece.line,
        item: piece.item,
        how,
        padding: piece.padding,
        count: 1,
      })
    }
  }

  instructions
}

fn pose_of(piece: Piece) -> Text {
  if piece.item.stands_as(piece.block.size) { return "Right way up" }
  "Tipped to {units.length(piece.block.size.height)} high"
}

fn support_of(piece: Piece, all: [Piece]) -> Text {
  if piece.block.z == 0 { return "" }
  var letters = List<Text>()
  for line in lines_under(piece, all) { letters.push(wording.letter(line)) }
  ", on " + letters.join(" + ")
}

fn lines_under(piece: Piece, all: [Piece]) -> Set<Size> {
  claim every line: Size {
    result.has(line) == any other in all {
      other.line == line and piece.block.contact_area(other.block) > 0
    }
  }

  Set.of(all.filter(other => piece.block.rests_on(other.block)).map(other => other.line))
}
