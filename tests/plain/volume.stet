// The package as it was before it was tuned: a pool of numbered blocks, and a tree that's changed
// in place. It's only here for same_as_plain.tests, so change it only when a rule changes.

part vintages

import txfs { Difference, Entry, Kind, Vintage }
import ../../core/failures { Conflict, Error, RunEnded }
import ./pool { BlockCount, BlockSize, Pool }
import ./tree { Id, Node, Tree, root }
import ./view { View, kind_of }

pub type Volume { tree: Tree, views: Map<Run, View> = Map(), runs_begun: Int = 0 }

pub type Run { number: Int }

pub fn Volume.new(blocks: BlockCount, block_size: BlockSize = 4096) -> Volume {
  Volume { tree: Tree.new(Pool.new(blocks, block_size)) }
}

pub fn Volume.version(self) -> Int { @tree.version }

pub fn Volume.open_runs(self) -> Size { @views.size }

pub fn Volume.free_blocks(self) -> Int { @tree.pool.free_blocks() }

pub fn Volume.shadow_blocks(self, run: Run) -> Int fails RunEnded {
  (@views.get(run) else fail RunEnded {}).shadow_blocks()
}

pub fn Volume.begin(edit self) -> Run { @begin_on(@tree.version) }

fn Volume.begin_on(edit self, version: Int) -> Run {
  @runs_begun += 1
  run = Run { number: @runs_begun }
  @views[run] = View.open(edit @tree, version)
  run
}

pub fn Volume.commit(edit self, run: Run) -> Int fails Conflict | RunEnded {
  ended = @views.swap_remove(run) else fail RunEnded {}
  ended.commit(edit @tree)
}

pub fn Volume.abandon(edit self, run: Run) {
  ended = @views.swap_remove(run) else return
  ended.abandon(edit @tree)
}

pub fn Volume.kind(edit self, run: Run, path: Str) -> Kind? fails Error | RunEnded {
  view_of(edit @views, run).kind(@tree, path)
}

pub fn Volume.list(edit self, run: Run, path: Str) -> List<Entry> fails Error | RunEnded {
  view_of(edit @views, run).list(@tree, path)
}

pub fn Volume.make_folder(edit self, run: Run, path: Str) fails Error | RunEnded {
  view_of(edit @views, run).make_folder(edit @tree, path)
}

pub fn Volume.remove(edit self, run: Run, path: Str) fails Error | RunEnded {
  view_of(edit @views, run).remove(edit @tree, path)
}

pub fn Volume.rename(edit self, run: Run, old_path: Str, new_path: Str) fails Error | RunEnded {
  view_of(edit @views, run).rename(edit @tree, old_path, new_path)
}

pub fn Volume.size(edit self, run: Run, path: Str) -> Size fails Error | RunEnded {
  view_of(edit @views, run).size(@tree, path)
}

pub fn Volume.read_file(edit self, run: Run, path: Str) -> List<u8> fails Error | RunEnded {
  @read_at(run, path, 0, Size.largest())
}

pub fn Volume.read_at(edit self, run: Run, path: Str, offset: Size, count: Size) -> List<u8>
    fails Error | RunEnded {
  view_of(edit @views, run).read_at(@tree, path, offset, count)
}

pub fn Volume.read_into(edit self, run: Run, path: Str, offset: Size, edit buffer: [u8]) -> Size
    fails Error | RunEnded {
  view_of(edit @views, run).read_into(@tree, path, offset, edit buffer)
}

pub fn Volume.write_file(edit self, run: Run, path: Str, bytes: [u8]) fails Error | RunEnded {
  view_of(edit @views, run).write_file(edit @tree, path, bytes)
}

pub fn Volume.write_at(edit self, run: Run, path: Str, offset: Size, bytes: [u8])
    fails Error | RunEnded {
  view_of(edit @views, run).write_at(edit @tree, path, offset, bytes)
}

pub fn Volume.append(edit self, run: Run, path: Str, bytes: [u8]) fails Error | RunEnded {
  @write_at(run, path, @size(run, path), bytes)
}

pub fn Volume.resize(edit self, run: Run, path: Str, size: Size) fails Error | RunEnded {
  view_of(edit @views, run).resize(edit @tree, path, size)
}

fn view_of(edit views: Map<Run, View>, run: Run) -> edit View fails RunEnded {
  views.get(run) else fail RunEnded {}
}
