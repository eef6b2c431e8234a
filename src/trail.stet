// The way from the top of a tree to the folder that's being visited. A tree can be too deep to open
// each folder by its whole path, which gets slow, or to keep every level open. So this keeps a few
// open, which are further apart the higher they are, and opens the others from the nearest above.
import io

type Level { name: Text, folder: io.Folder? = none }

// The folder at depth 1, which is directly in the top, is the first of the levels.
pub type Trail { top: read io.Folder, levels: List<Level> = [] }

pub fn Trail.new(top: io.Folder) -> Trail { Trail { top } }

// Goes back up to `depth`, and then down into a folder there.
pub fn Trail.turn(edit self, depth: Size, name: Str) {
  require depth <= @levels.size

  @levels.truncate(depth)
  @levels.push(Level { name })
}

pub fn Trail.depth(self) -> Size { @levels.size }
pub fn Trail.path(self) -> Text { @levels.map(level => level.name[..]).join("/") }

// Opens the folder at the end of the trail, for `folder` to return.
pub fn Trail.open(edit self) {
  last_open = @levels.find_last_where(level => level.folder is not none) else -1
  for at in last_open + 1..@levels.size {
    @levels[at].folder = @folder_at(at).subfolder(@levels[at].name)

    // Of the depths that have the same lowest bit, only the greatest stays open.
    depth = at + 1
    replaced = at - 2 * (depth & -depth)
    if replaced >= 0 { @levels[replaced].folder = none }
  }
}

pub fn Trail.folder(self) -> read io.Folder { @folder_at(@levels.size) }

fn Trail.folder_at(self, depth: Int) -> read io.Folder {
  if depth == 0 { return @top }
  @levels[depth - 1].folder else panic("the deepest folder that's been opened is still open")
}
