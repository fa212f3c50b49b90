// The simulated disk: a fixed number of equal blocks, and which of them are in use.

pub type Block = Size
pub type BlockSize = Int where 1 <= it <= 1 << 24
pub type BlockCount = Int where 0 <= it <= 1 << 32

// A block gets its memory when it's first used, so a large volume that's nearly empty is cheap.
// `is_used` has an item for each block that has memory, and `spare` lists the ones that came back.
pub type Pool {
  pub readonly block_size: BlockSize,
  pub readonly capacity: BlockCount,
  bytes: List<u8> = [],
  is_used: List<Bool> = [],
  spare: List<Block> = [],
}

pub fn Pool.new(capacity: BlockCount, block_size: BlockSize) -> Pool {
  Pool { block_size, capacity }
}

pub fn Pool.is_in_use(self, block: Block) -> Bool { block < @is_used.size and @is_used[block] }

pub fn Pool.free_blocks(self) -> Int { @capacity - @is_used.size + @spare.size }

// Hands out a free block. It still holds whatever its last owner wrote.
pub fn Pool.allocate(edit self) -> Block {
  require @free_blocks() > 0

  if @spare.pop() is some(block) {
    @is_used[block] = true
    return block
  }

  @bytes.grow_by(@block_size, 0)
  @is_used.push(true)
  @is_used.size - 1
}

pub fn Pool.release(edit self, block: Block) {
  require @is_in_use(block)

  @is_used[block] = false
  @spare.push(block)
}

// Returns `count` bytes of a block, starting at `at`.
pub fn Pool.load(self, block: Block, at: Int, count: Int) -> [u8] {
  start = @address(block, at, count)
  @bytes[start..start + count]
}

pub fn Pool.store(edit self, block: Block, at: Int, bytes: [u8]) {
  require bytes.size <= @block_size - at

  start = @address(block, at, bytes.size)
  @bytes[start..start + bytes.size].copy_from(bytes)
}

pub fn Pool.zero(edit self, block: Block, at: Int, count: Int) {
  start = @address(block, at, count)
  @bytes[start..start + count].fill(0)
}

// Copies part of one block to the same place in another.
pub fn Pool.copy_part(edit self, source: Block, target: Block, at: Int, count: Int) {
  @bytes.copy_items(@address(source, at, count), @address(target, at, count), count)
}

// Every access comes through here, so none can reach a free block or run on into the next one.
fn Pool.address(self, block: Block, at: Int, count: Int) -> Int {
  require @is_in_use(block), at >= 0, 0 <= count <= @block_size - at

  block * @block_size + at
}
