// The command line. This is the only module that reads files or prints.
import cli
import io
import system
import ./audit { Audit }
import ./audit_report
import ./comparison { Source }
import ./display
import ./explain
import ./history
import ./invent { Count, World }
import ./line_format { BadLine }
import ./matcher { Matcher }
import ./notices { Notice }
import ./older { Fault, OlderMatcher }
import ./site_log
import ./tally { Tally }
import ./timeline { Step }

// Compares an older saved-search matcher with its indexed replacement.
data Homes { command: Command }

type Command =
  | trial(TrialOptions, Invention, CompareOptions)  // compare the matchers on invented histories
  | compare(file: cli.FileOrDash, CompareOptions)  // compare the matchers on a history
  | invent(Invention)  // print an invented history
  | notices(file: cli.FileOrDash, NoticesOptions)  // print who hears about each change in a history
  | audit(history: cli.FileOrDash, log: cli.FileOrDash, AuditOptions)  // check what the site sent

data TrialOptions {
  histories: Count = 100,  // how many histories to invent, each with the next seed
}

data CompareOptions {
  fault: Fault?,    // plant a mistake in the older matcher
  show: Size = 10,  // how many differences to explain
}

type EventCount = Int where 1 <= it <= 1 << 56  // This is a Size, but not 0.

data Invention {
  seed: Int = 1,             // the same seed gives the same history
  events: EventCount = 300,  // how many events a history has
  people: Count = 12,        // how many people are looking for a home
  areas: Count = 3,          // how many areas there are
}

data NoticesOptions {
  older: Bool,  // use the older matcher
}

data AuditOptions {
  show: Size = 3,   // how many findings of each cause to show
  from: Count = 1,  // audit only the events from this line of the history on
}

Homes is cli.Cli { command as "COMMAND" }
TrialOptions is cli.Cli
CompareOptions is cli.Cli { fault as "--fault" }
Invention is cli.Cli
NoticesOptions is cli.Cli
AuditOptions is cli.Cli

const exit_different: u8 = 1
const exit_trouble: u8 = 2

type NoEvents {}
type TwoDashes {}
type NothingToAudit { from: Count }

type Steps = List<Step> where it.size > 0

fn read_history(file: cli.FileOrDash) -> Steps {
  bytes = io.reader_or_stdin(file.path()).read_all()
  Steps.of(timeline.resolve(history.parse(bytes))) else fail NoEvents {}
}

// Returns the history, and the notices that were logged at each of its events.
fn read_history_and_log(
  history_file: cli.FileOrDash,
  log_file: cli.FileOrDash,
) -> (Steps, List<List<Notice>>) {
  if history_file.path() is none and log_file.path() is none { fail TwoDashes {} }
  steps = read_history(history_file)
  log = site_log.parse(io.reader_or_stdin(log_file.path()).read_all(), steps)
  (steps, log)
}

// A history can hold anything, and most lines quote from one.
fn print(line: Str) { Console.print(display.safe(line)) }

fn Invention.lines(self) -> List<history.Line> {
  invent.history(@seed, World { events: @events, people: @people, areas: @areas })
}

fn Invention.command(self) -> Text {
  "homes invent --seed {@seed} --events {@events} --people {@people} --areas {@areas}"
}

fn print_history(invention: Invention) -> u8 {
  for line in invention.lines() { print(line.event.line()) }
  0
}

fn print_notices(step: Step, take sent: List<Notice>) {
  sent.sort_by(notice => notice.person[..])
  for notice in sent { print("line {step.line.number}: {notice.summary()}") }
}

fn list_notices(steps: [Step], options: NoticesOptions) -> u8 {
  // The matchers agree, so no test of the output could tell that the wrong one was asked.
  claim OlderMatcher.apply.calls.size == if options.older { steps.size } else { 0 }
  claim Matcher.apply.calls.size == if options.older { 0 } else { steps.size }

  if options.older {
    var older = OlderMatcher.start(none)
    for step in steps { print_notices(step, older.apply(step.line.event)) }
  } else {
    var indexed = Matcher.new()
    for step in steps { print_notices(step, indexed.apply(step.action)) }
  }

  0
}

fn print_lines(text: Str) {
  for line in text.lines() { print(line) }
}

// A blank line follows each one.
fn print_paragraphs(paragraphs: [Text]) {
  for paragraph in paragraphs {
    print_lines(paragraph)
    print("")
  }
}

// True if no comparison so far has found a missing or an extra notice.
spec fn all_agree() -> Bool {
  every comparison.run returned outcomes { comparison.difference_count(outcomes) == 0 }
}

fn compare(take steps: Steps, options: CompareOptions) -> u8 {
  claim comparison.run.calls.size == 1
  claim before comparison.run(given, fault) { given == old steps and fault == options.fault }
  claim Tally.add.calls.size == 1
  claim before Tally.add(_, counted) { last comparison.run returned counted }
  claim result == if all_agree() { 0 } else { 1 }

  outcomes = comparison.run(steps, options.fault)
  paragraphs = explain.paragraphs(outcomes, options.show)
  print_paragraphs(paragraphs)

  var tally = Tally.new()
  tally.add(outcomes)
  conclude(tally, :older, shown: paragraphs.size, found: tally.differences())
}

fn trial(histories: Count, first: Invention, options: CompareOptions) -> u8 {
  claim comparison.run.calls.size == histories
  claim before comparison.run(_, fault) { fault == options.fault }
  claim Tally.add.calls.size == histories
  claim before Tally.add(_, counted) { last comparison.run returned counted }
  claim result == if all_agree() { 0 } else { 1 }

  var tally = Tally.new(), shown: Size = 0
  for index in 0..histories {
    // A difference in an earlier history still counts at the end.
    invariant (tally.differences() == 0) == all_agree()

    invention = Invention { ..first, seed: first.seed +% index }  // Any 64 bits are a seed.
    steps: Steps = timeline.resolve(invention.lines()) catch e {
      panic("an invented history is possible, but line {e.number} wasn't")
    }

    outcomes = comparison.run(steps, options.fault)
    paragraphs = explain.paragraphs(outcomes, options.show - shown)
    if not paragraphs.is_empty() { print_lines("From `{invention.command()}`:\n\n") }
    print_paragraphs(paragraphs)
    shown += paragraphs.size
    tally.add(outcomes)
  }

  conclude(tally, :older, shown, found: tally.differences())
}

// Returns the position of the first event that's on line `from` or after it.
fn first_audited(steps: [Step], from: Count) -> Size {
  steps.find_where(step => step.line.number >= from) else fail NothingToAudit { from }
}

// True if no audit so far has had a finding.
spec fn log_agrees() -> Bool {
  every audit.run returned audited { audited.findings.is_empty() }
}

fn audit_log(history_file: cli.FileOrDash, log_file: cli.FileOrDash, options: AuditOptions) -> u8 {
  claim OlderMatcher.start never called and OlderMatcher.apply never called
  claim audit.run.calls.size == if succeeds { 1 } else { 0 }
  claim Tally.add.calls.size == audit.run.calls.size
  claim before Tally.add(_, counted) {
    any audit.run returned audited {
      audited.start <= audited.outcomes.size and counted == audited.outcomes[audited.start..]
    }
  }

  claim if succeeds {
    result == if log_agrees() { 0 } else { 1 }
  }

  (steps, log) = read_history_and_log(history_file, log_file)
  start = first_audited(steps, options.from)
  audited = audit.run(steps, log, start)
  shown = print_findings(audited, options.show)

  var tally = Tally.new()
  tally.add(audited.outcomes[start..])
  conclude(tally, :log, shown, found: audited.findings.size)
}

// Prints the first `limit` findings of each cause, and the table of causes. Returns how many
// findings were shown.
fn print_findings(audited: Audit, limit: Size) -> Size {
  if audited.findings.is_empty() { return 0 }
  shown = audit_report.earliest(audited.findings, limit)
  print_paragraphs(audit_report.paragraphs(shown, audited))
  print_paragraphs([audit_report.causes(audited.findings)])
  shown.size
}

// Ends either report with its totals, and returns the exit code. `shown` and `found` count a
// comparison's differences, or an audit's findings.
fn conclude(tally: Tally, source: Source, shown: Size, found: Int) -> u8 {
  proved require tally.events > 0
  claim result == if found == 0 { 0 } else { 1 }

  print_lines(tally.summary(source))
  if shown < found {
    match source {
      :older => print("Explained {shown} of them. For more, raise --show.")
      :log => print("For more findings, raise --show.")
    }
  }

  if found == 0 { return 0 }

  // The runtime only reports lost output if the exit code is 0.
  if Stdout.flush() is :failed(_) { Log.line("homes: couldn't write the whole report") }

  exit_different
}

fn run(command: Command) -> u8 {
  claim if fails { comparison.run never called }
  claim if succeeds and command is :notices(_, _) { list_notices called }
  claim before list_notices(_, given) { command is :notices(_, options) and given == options }
  claim if succeeds and command is :trial(_, _, _) | :compare(_, _) { comparison.run called }
  claim if succeeds and comparison.run called {
    result == if all_agree() { 0 } else { 1 }
  }

  claim if fails { audit.run never called }
  claim if succeeds and command is :audit(_, _, _) { audit.run called }
  claim if succeeds and audit.run called {
    result == if log_agrees() { 0 } else { 1 }
  }

  match command {
    :trial(size, invention, options) => trial(size.histories, invention, options)
    :compare(file, options) => compare(read_history(file), options)
    :invent(invention) => print_history(invention)
    :notices(file, options) => list_notices(read_history(file), options)
    :audit(history_file, log_file, options) => audit_log(history_file, log_file, options)
  }
}

fn main() -> u8 {
  // The exit code never hides a difference, and never makes one up.
  claim if comparison.run called {
    result == if all_agree() { 0 } else { 1 }
  }

  claim if audit.run called {
    result == if log_agrees() { 0 } else { 1 }
  }

  homes = cli.read<Homes>("homes") catch e { return cli.report(e) }
  run(homes.command) catch e {
    message = match e {
      BadLine(bad) => "{bad.file.label} {bad.number}: {bad.problem}"
      TwoDashes(_) => "the history and the log can't both be standard input"
      NothingToAudit(nothing) =>
        "--from: the history has no event on line {nothing.from} or after it"
      NoEvents(_) => "the history has no events"
      io.Error(error) => "{error}"
    }

    io.report(exit_trouble, "homes: {system.unquoted_line(message)}")
  }
}
