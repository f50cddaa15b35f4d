// Reads edits from a text that has one on each line, written as on the command line.
import cli
import shlex
import ./edits
import ./grammar { Edit }
import ./project { Refusal }
import ./session { Session }

pub data Request { line: Int, change: Edit }

pub type Problem = unreadable(line: Int, why: Text) | refused(line: Int, why: Refusal)

pub fn Problem.message(self) -> Text {
  match self {
    :unreadable(line, why) => "line {line}: {why}"
    :refused(line, why) => "line {line}: {why.message()}"
  }
}

// Skips blank lines, and those that start with #.
pub fn parse(input: [u8]) -> List<Request> {
  // What's left of a line can be another edit, as a price of 12 is of 1249.00.
  if not input.is_empty() and input.last() != '\n' {
    last_line = input.count(byte => byte == '\n') + 1
    fail Problem.unreadable(last_line, "it may be cut off, since no line break ends it")
  }

  var requests = List<Request>(), line = 0
  for raw in input.split('\n') {
    line += 1
    text = raw.trim().utf8() else fail Problem.unreadable(line, "it isn't UTF-8")
    if text.is_empty() or text.starts_with("#") { continue }

    words = shlex.split(text) else fail Problem.unreadable(line, "a quote isn't closed")
    change = cli.parse<Edit>("batch", words.map(word => word[..])) catch e {
      fail Problem.unreadable(line, "{e}")
    }

    requests.push(Request { line, change })
  }

  requests
}

// Returns a line for each edit.
pub fn apply(edit session: Session, requests: [Request]) -> Text {
  var output = ""
  for request in requests {
    done = edits.apply(edit session, request.change) catch Refusal(why) {
      fail Problem.refused(request.line, why)
    }

    output.add("{done}\n")
  }

  output
}
