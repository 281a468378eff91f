// Where a scene is read from.
import io

pub type Source =
  | named(Path)
  | redirected(io.File)  // Standard input may be a file too, as in `carry - < FILE`.
  | stream

// With no path, it's standard input.
pub fn Source.open(path: Path?) -> Source {
  if path is some(name) { return :named(name) }
  file = io.open_stdin() else return :stream
  :redirected(file)
}

pub fn Source.read(self) -> List<u8> {
  match self {
    :named(path) => io.reader(path).read_all()
    :redirected(file) => file.read_all()
    :stream => io.read_stdin()
  }
}

// There's no telling where a stream comes from.
pub fn Source.is_same_file(self, other: Path) -> Bool {
  match self {
    :named(path) => io.is_same_file(path, other)
    :redirected(file) => io.stat(other) is some(stat) and stat.is_same_file(file.stat())
    :stream => false
  }
}
