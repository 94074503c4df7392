// Splits a packing into layers that a packer can put in one after another. Items of different
// heights rarely make level stories, so a layer is whatever has nothing left to go under it.
import ./geometry { Block }
import ./packing { Packing }

// Each layer is a list of indexes into `blocks`, and the bottom one comes first.
pub fn layers_of(blocks: [Block]) -> List<List<Int>> {
  // Every item is in exactly one layer.
  claim every layer in result {
    every i in layer { 0 <= i < blocks.size }
  }

  claim every i in 0..blocks.size { result.sum(layer => layer.count(j => j == i)) == 1 }

  // No item is over another of its own layer or a later one. So nothing is hidden in a layer's
  // picture, and nothing has to be slid under what's already in.
  claim every later in 0..result.size {
    every earlier in 0..=later { is_clear_of(blocks, result[earlier], result[later]) }
  }

  // No layer is empty, and the first has all that's over nothing else.
  claim every layer in result { not layer.is_empty() }
  claim every i, block in blocks { result[0].has(i) == is_over_nothing(block, blocks) }

  claim terminates

  var layers = List<List<Int>>()
  var waiting = List.filled_by(blocks.size, i => i)
  while not waiting.is_empty() {
    invariant every layer in layers {
      every i in layer { 0 <= i < blocks.size }
    }

    invariant every i in 0..blocks.size {
      layers.sum(layer => layer.count(j => j == i)) + waiting.count(j => j == i) == 1
    }

    invariant every layer in layers { is_clear_of(blocks, layer, waiting) }
    invariant every i, block in blocks {
      if layers.is_empty() {
        waiting.has(i)
      } else {
        layers[0].has(i) == is_over_nothing(block, blocks)
      }
    }

    decreases waiting.size

    // The lowest item that's left never has to wait.
    proof one_is_lowest(blocks, waiting)
    layers.push(waiting.filter(i => not has_to_wait(blocks, i, waiting)))
    waiting = waiting.filter(i => has_to_wait(blocks, i, waiting))
  }

  layers
}

fn has_to_wait(blocks: [Block], i: Int, waiting: [Int]) -> Bool {
  waiting.any(j => blocks[i].z > blocks[j].z and blocks[i].crosses(blocks[j]))
}

// Whether nothing in `first` is over anything in `second`.
spec fn is_clear_of(blocks: [Block], first: [Int], second: [Int]) -> Bool {
  every i in first {
    every j in second {
      blocks[i].z <= blocks[j].z or not blocks[i].crosses(blocks[j])
    }
  }
}

spec fn is_over_nothing(block: Block, blocks: [Block]) -> Bool {
  every other in blocks { block.z <= other.z or not block.crosses(other) }
}

proof fn one_is_lowest(blocks: [Block], waiting: [Int]) {
  require waiting.size > 0 and (every i in waiting { 0 <= i < blocks.size })
  claim any i in waiting {
    every j in waiting { blocks[i].z <= blocks[j].z }
  }

  if waiting.size > 1 { one_is_lowest(blocks, waiting[1..]) }
}

// The page says that the first layer goes on the floor, and that the others go on top.
pub proof fn first_layer_is_the_floor(packing: Packing, i: Int) {
  require 0 <= i < packing.blocks.size
  claim layers_of(packing.blocks)[0].has(i) == (packing.blocks[i].z == 0)
}
