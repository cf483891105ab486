// Tells a failing disk from a damaged row, by reading the store's files as plain bytes.
import io

const chunk_size = 64 << 10

pub port TableFiles {
  read_through() within forever -> readable | failing
}

pub data DataFolder { path: Path }

pub DataFolder is TableFiles {
  fn read_through(self) -> TableFiles.read_through {
    @read_each_table() catch e {
      Log.line("can't check for damage: {e}")
      return :failing
    }

    :readable
  }
}

fn DataFolder.read_each_table(self) {
  folder = io.Folder.open_to_read("{@path}/store")
  var chunk = List.filled(chunk_size, u8(0))
  for name in folder.list_names().filter(it => it.ends_with(".table")) {
    // The store may just have merged it into another.
    file = folder.open(name) catch io.Error { reason: :missing, .. } { continue }
    for at in 0..file.size() by chunk_size { _ = file.read_at(at, edit chunk) }
  }
}
