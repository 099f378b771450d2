// Walks the folder of past puzzles, and follows its links.
import crossword { Run }
import io
import ./input { BadInput, load_as }

pub data PastFolder {
  runs: List<Run> = [],
  // The first file that has each way of writing a paper's name.
  file_by_paper_name: Map<Text, Text> = Map(),
}

// Reads every file in the folder and in those below it, apart from hidden ones.
pub fn PastFolder.load(past: Path) -> PastFolder {
  var found = PastFolder {}
  found.add_folder(past, past)
  found
}

fn PastFolder.add_folder(edit self, folder: Path, past: Path) {
  listing = io.list(folder) catch e { fail BadInput("{e.unquoted()}") }
  for item in listing {
    if item.name.starts_with(".") { continue }
    path: Path = "{folder}/{item.name}"
    match item.stat.kind {
      // allow(may-not-terminate): a link isn't listed as a folder, so this only goes down the tree.
      :folder => @add_folder(path, past)
      :link => @add_puzzle("{path}", linked_file(path, past))
      else => @add_puzzle("{path}", path)
    }
  }
}

// A linked puzzle goes by the link's name.
fn PastFolder.add_puzzle(edit self, name: Str, file: Path) {
  runs = load_as(name, file, text => crossword.parse_past_puzzle(text))
  for run in runs {
    _ = @file_by_paper_name.get_or_insert_by(run.paper_name, () => copy name)
  }

  @runs.append(runs)
}

// Returns the file in `past` that a link ends at, however it gets there. The link is only followed
// to learn that. The result is confined to `past`, so changing a link meanwhile can't lead it out.
fn linked_file(link: Path, past: Path) -> Path {
  {
    end = io.real_path(link.any_links())
    top = io.real_path(past)
    if end == top { fail bad_link(link, "leads to a folder") }
    below = end.strip_prefix("{top.trim_suffix("/")}/")
      else fail bad_link(link, "leads outside the past folder")
    file = past.inside(below) else panic("a real path has only plain names")
    if io.stat(file)?.kind == :folder { fail bad_link(link, "leads to a folder") }
    file
  } catch io.Error(e) {
    // A loop of links is `invalid`.
    if e.reason is :missing | :not_folder | :invalid { fail bad_link(link, "leads nowhere") }
    fail bad_link(link, "can't be followed: {e.reason}")
  }
}

fn bad_link(link: Path, why: Str) -> BadInput { BadInput("{link}: this link {why}") }
