import random

test "blocks that grow and are duplicated agree with plain maps" (seed: u64) {
  var rng = random.new(seed), pool = EdgePool.new()
  var blocks: List<Block> = [Block.empty()], models: List<Map<WordId, Edge>> = [Map()]
  for step in 0..400 {
    at = rng.below(blocks.size)
    edge = Edge { word: u32(rng.below(100)), start: u32(step), target: 7 }
    if rng.below(60) == 0 {
      blocks.push(pool.duplicate(blocks[at]))
      models.push(models[at])
    } else if rng.below(60) == 0 {
      blocks.push(Block.empty())
      models.push(Map())
    } else if not models[at].has(edge.word) {
      blocks[at] = pool.add(blocks[at], edge)
      models[at][edge.word] = edge
    }
  }

  for at, block in blocks {
    for word in 0..100 {
      expect pool.find(block, u32(word)).map(slot => pool.edge(slot)) == models[at].get(u32(word))
    }

    var listed = List<Edge>()
    pool.for_each(block, edge => listed.push(edge))
    expect listed.sorted_by(edge => edge.start) == models[at].values()
  }
}

test "a block that was outgrown is used again" {
  var pool = EdgePool.new(), block = Block.empty()
  for word in 0..3 {
    block = pool.add(block, Edge { word: u32(word), start: 0, target: 0 })
  }

  size = pool.slots.size
  _ = pool.add(Block.empty(), Edge { word: 9, start: 0, target: 0 })
  expect pool.slots.size == size
}
