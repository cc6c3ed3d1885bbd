import cli
import io
import system
import ./play { Play }
import ./reports

// Follows a play's stage directions, to find who is on stage and which roles can be doubled.
type Command =
  | cast(script: cli.FileOrDash, Cast)  // share out the roles, and list the tightest changes
  | check(script: cli.FileOrDash)  // report speakers who never entered, and unclear directions
  | lines(script: cli.FileOrDash)  // show who is present at every spoken line
  | roles(script: cli.FileOrDash)  // list each role's appearances, and the words between them
  | pairs(script: cli.FileOrDash, Pairs)  // list the pairs of roles that can be doubled

// About two minutes of speech.
const default_gap = 300

data Cast {
  gap: Size = default_gap,  // spoken words that an actor needs between two roles
  changes: Size = 10,       // how many costume changes to list
}

data Pairs {
  gap: Size = default_gap,  // spoken words that an actor needs between two roles
  all: Bool,                // also list the pairs that can't be doubled
}

Command is cli.Cli
Cast is cli.Cli { gap as "--gap WORDS" }
Pairs is cli.Cli { gap as "--gap WORDS" }

type Unreadable { message: Text }

fn read_play(file: cli.FileOrDash) -> Play {
  bytes = io.reader_or_stdin(file.path()).read_all() catch e { fail Unreadable { message: "{e}" } }
  text = bytes.utf8() else fail Unreadable { message: "the script isn't UTF-8 text" }
  parsed = Play(text) catch e { fail Unreadable { message: "line {e.line}: {e.reason}" } }
  if parsed.roles.is_empty() {
    fail Unreadable {
      message: "found no roles: expected labels like ANN: or directions like [Enter ANN]",
    }
  }

  parsed
}

data Output { text: Text, exit_code: u8 = 0 }

fn run(command: Command) -> Output {
  match command {
    :cast(file, options) => Output {
      text: reports.cast(read_play(file), options.gap, options.changes),
    }
    :check(file) => {
      doubts = reports.doubts(read_play(file))
      Output { text: reports.check(doubts), exit_code: if doubts.is_empty() { 0 } else { 1 } }
    }
    :lines(file) => Output { text: reports.lines(read_play(file)) }
    :roles(file) => Output { text: reports.appearances(read_play(file)) }
    :pairs(file, options) => Output {
      text: reports.pairs(read_play(file), options.gap, options.all),
    }
  }
}

fn main() -> u8 {
  command = cli.read<Command>("doubling") catch e { return cli.report(e) }
  output = run(command) catch e {
    return io.report(2, "doubling: {system.unquoted_line(e.message)}")
  }

  io.with_stdout(add => add(output.text)) catch e {
    return io.report(3, "doubling: the output is incomplete: {e}")
  }

  output.exit_code
}
