// Saves the journal and the matches, and sees that they replace no other file.
import cli
import io
import ./close { Close }
import ./journal
import ./trail

pub type Kind = journal | matches
pub data Output { kind: Kind, file: cli.File }

// All the files that the command line names. The outputs are checked and saved in their order.
pub data NamedFiles { inputs: List<cli.File>, outputs: List<Output> }

pub data Refusal { message: Text }

// A ledger that's read twice would double its balances, and an output mustn't replace an input.
pub fn NamedFiles.refuse_repeats(self) {
  var seen = Set<(Int, Int)>()
  for file in @inputs + @outputs.map(output => output.file) {
    stat = io.stat(file.path()) else continue
    if not seen.add((stat.device, stat.inode)) {
      fail Refusal { message: "{file.text()} is given twice" }
    }
  }
}

// Every output is checked before any is saved, so a file that's in the way stops them all.
pub fn NamedFiles.save_outputs(self, close: Close) {
  for Output { kind, file } in @outputs { refuse_to_replace(file, kind.option(), kind.heading()) }
  for Output { kind, file } in @outputs {
    // The journal may have the same name, but a new file can't be compared until it exists.
    if kind == :matches { @refuse_repeats() }
    io.save(file.path(), kind.csv_text(close))
  }
}

table Kind.option(self) -> Str {
  :journal => "--journal"
  :matches => "--matches"
}

fn Kind.heading(self) -> [Text] {
  match self {
    :journal => journal.heading
    :matches => trail.heading
  }
}

fn Kind.csv_text(self, close: Close) -> Text {
  match self {
    :journal => journal.csv_text(close.group, close.drafts)
    :matches => trail.csv_text(close)
  }
}

// These are added to, and never replaced, even if the shell has sent them to a file.
const standard_streams: List<Text> = ["/dev/stdout", "/dev/stderr", "/dev/fd/1", "/dev/fd/2"]

// If an output's name is left out, the next argument is taken for it, and that may be a ledger.
fn refuse_to_replace(file: cli.File, option: Str, heading: [Text]) {
  stat = io.stat(file.path()) else return
  if stat.kind != :file or stat.size == 0 or standard_streams.has(file.text()) { return }
  header = heading.join(",")
  var reader = io.reader(file.path())
  longest = "\u{feff}{header}\r\n".size
  first_line = reader.read_line(longest) catch io.Error { reason: :too_large, .. } { none }
  if first_line != some(header.into_bytes()) {
    fail Refusal {
      message: "{file.text()} isn't a file that {option} saved, so it won't be replaced",
    }
  }
}
