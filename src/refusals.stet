// Why a file can't be used, and the line that says so.
import cli
import io
import system
import ./sheet { Flaw }

pub type Refusal = unreadable(io.Error) | flawed(file_name: Text, Flaw)

// Returns the contents of a file that an option names.
pub fn read_or_refuse(file: cli.File) -> List<u8> {
  io.read(file.path()) catch e { fail Refusal.unreadable(e) }
}

pub Refusal is Shown {
  fn text(self) -> LogLine {
    // A problem may quote a cell, so all of its control characters are escaped. `unquoted_line`
    // does that for all but the tab, which a flawed file's own name keeps.
    system.unquoted_line(match self {
      :unreadable(error) => error.unquoted()
      :flawed(file_name, flaw) => {
        place = if flaw.line is some(line) { "{file_name}:{line}" } else { file_name }
        "{place}: {flaw.problem.replace("\t", `\x09`)}"
      }
    })
  }
}
