import cli
import io
import system
import ./company_file
import ./conditions { Member }
import ./play { Play }
import ./reports

// Follows a play's stage directions, to find who is on stage and which roles can be doubled.
type Command =
  | cast(script: cli.FileOrDash, Cast)  // share out the roles, and list the tightest changes
  | check(script: cli.FileOrDash)  // report speakers who never entered, and unclear directions
  | lines(script: cli.FileOrDash)  // show who is present at every spoken line
  | roles(script: cli.FileOrDash)  // list each role's appearances, and the words between them
  | pairs(script: cli.FileOrDash, Pairs)  // list the pairs of roles that can be doubled

// About two minutes of speech.
const default_gap = 300

data Cast {
  gap: Size = default_gap,  // spoken words that an actor needs between two roles
  changes: Size = 10,       // how many costume changes to list
  company: cli.File?,       // the real actors, one on each line, with their conditions
  cut: List<Text>,          // roles to leave out, lines and all, separated by commas
}

data Pairs {
  gap: Size = default_gap,  // spoken words that an actor needs between two roles
  all: Bool,                // also list the pairs that can't be doubled
}

Command is cli.Cli

Cast is cli.Cli {
  gap as "--gap WORDS", company as "--company FILE", cut as "--cut ROLES"
}

Pairs is cli.Cli { gap as "--gap WORDS" }

type Unreadable { message: Text }

fn read_play(file: cli.FileOrDash) -> Play {
  bytes = io.reader_or_stdin(file.path()).read_all() catch e { fail Unreadable { message: "{e}" } }
  text = bytes.utf8() else fail Unreadable { message: "the script isn't UTF-8 text" }
  parsed = Play(text) catch e { fail Unreadable { message: "line {e.line}: {e.reason}" } }
  if parsed.roles.is_empty() {
    fail Unreadable {
      message: "found no roles: expected labels like ANN: or directions like [Enter ANN]",
    }
  }

  parsed
}

fn bad_company(line: Size, reason: Str) -> Unreadable {
  Unreadable { message: "the company file, line {line}: {reason}" }
}

fn read_company(file: cli.File, parsed: Play) -> List<Member> {
  bytes = io.read(file.path()) catch e { fail Unreadable { message: "{e}" } }
  text = bytes.utf8() else fail Unreadable { message: "the company file isn't UTF-8 text" }
  members = company_file.read(text, parsed.names) catch e { fail bad_company(e.line, e.reason) }
  if members.is_empty() {
    fail Unreadable { message: "the company file has no actors" }
  }

  members
}

// `lists` has each use of --cut.
fn apply_cut(take whole: Play, lists: [Text]) -> Play {
  if lists.is_empty() { return whole }
  cut = whole.names.roles_listed(lists.join(",")) catch e {
    fail Unreadable { message: "--cut: {e.reason}" }
  }

  if cut.size == whole.roles.size { fail Unreadable { message: "--cut leaves no roles" } }
  whole.without(cut)
}

data Output { text: Text, exit_code: u8 = 0 }

fn run_cast(parsed: Play, options: Cast) -> Output {
  file = options.company
    else return Output { text: reports.cast(parsed, options.gap, options.changes) }
  members = read_company(file, parsed)
  report = reports.cast_company(parsed, members, options.gap, options.changes) catch e {
    fail bad_company(members[e.member].line, reports.contradiction(parsed, members, e))
  }

  Output { text: report.text, exit_code: if report.new_actors == 0 { 0 } else { 1 } }
}

fn run(command: Command) -> Output {
  match command {
    :cast(file, options) => run_cast(apply_cut(read_play(file), options.cut), options)
    :check(file) => {
      doubts = reports.doubts(read_play(file))
      Output { text: reports.check(doubts), exit_code: if doubts.is_empty() { 0 } else { 1 } }
    }
    :lines(file) => Output { text: reports.lines(read_play(file)) }
    :roles(file) => Output { text: reports.appearances(read_play(file)) }
    :pairs(file, options) => Output {
      text: reports.pairs(read_play(file), options.gap, options.all),
    }
  }
}

fn main() -> u8 {
  command = cli.read<Command>("doubling") catch e { return cli.report(e) }
  output = run(command) catch e {
    return io.report(2, "doubling: {system.unquoted_line(e.message)}")
  }

  io.with_stdout(add => add(output.text)) catch e {
    return io.report(3, "doubling: the output is incomplete: {e}")
  }

  output.exit_code
}
