// Reads the files that the command is given, and says why one can't be used.
import io

// A refusal, for `main` to print.
pub data BadInput { lines: List<Text> }

pub fn BadInput.new(take message: Text) -> BadInput { BadInput { lines: [message] } }

pub fn load<T: Owned, E: Shown>(path: Path, parse: fn(Str) -> T fails E) -> T {
  load_as("{path}", path, parse)
}

// Reads a file, and puts `name` on any failure to read or parse it.
pub fn load_as<T: Owned, E: Shown>(name: Str, path: Path, parse: fn(Str) -> T fails E) -> T {
  text = io.read_text(path) catch e { fail BadInput(io.Error { ..e, path: name }.unquoted()) }
  parse(text) catch e { fail BadInput("{name}: {e}") }
}
