// micclash check PLAN [--without NAME]...
// micclash compare PLAN...
// micclash retune PLAN [--save FILE]
import cli
import io
import printf
import system
import ./comparison { Comparison }
import ./plan { Mic, Plan }
import ./plan_edit
import ./plan_file
import ./report
import ./retuning { Retuning }
import ./search
import ./verdict { Verdict }

// Checks wireless microphone plans for interference from pairs and triples of transmitters.
type Command =
  | check(plan: cli.File, CheckOptions)    // list a plan's clashes, and the best removal
  | compare(plans: Plans)                  // show which plans the old check wrongly called clean
  | retune(plan: cli.File, RetuneOptions)  // move microphones out of their clashes

type Plans = List<cli.File> where it.size > 0

data CheckOptions {
  without: List<Text>,  // check as if this microphone had been removed
}

data RetuneOptions {
  save: cli.File?,  // write the new plan to this file, which mustn't exist yet
}

Command is cli.Cli
CheckOptions is cli.Cli { without as "--without NAME" }
RetuneOptions is cli.Cli { save as "--save FILE" }

const exit_clean: u8 = 0
const exit_clashes: u8 = 1
const exit_bad_input: u8 = 2
const exit_lost_output: u8 = 101
const exit_closed_pipe: u8 = 141

data BadInput { message: Text }

fn BadInput.report(self) -> u8 {
  io.report(exit_bad_input, "micclash: {system.unquoted_line(@message)}")
}

fn name_of(file: cli.File) -> Text { printf.replace_control_chars(file.text()) }

fn read_plan(file: cli.File) -> Plan { parse_plan(file, read_text(file)) }

fn read_text(file: cli.File) -> Text {
  io.read_text(file.path()) catch e { fail BadInput { message: "{e.unquoted()}" } }
}

fn parse_plan(file: cli.File, text: Str) -> Plan {
  plan_file.parse(text) catch e {
    line = if e.line_number is some(number) { ":{number}" } else { "" }
    fail BadInput { message: "{name_of(file)}{line}: {e.problem.message()}" }
  }
}

spec fn leaves_out(plan: Plan, saved: Plan, names: [Text]) -> Bool {
  identical(plan.rules, saved.rules) and every mic: Mic {
    plan.mics.has(mic) == (saved.mics.has(mic) and not names.has(mic.name))
  }
}

fn check(file: cli.File, options: CheckOptions) -> u8 {
  // The exit code is the verdict on what was read, less the microphones that were left out.
  claim if succeeds {
    any read_plan(_) returned read {
      any Verdict.of(checked) returned found {
        leaves_out(checked, read, options.without)
          and result == if found.is_clean() { 0 } else { 1 }
      }
    }
  }

  saved = read_plan(file)
  var plan = saved
  for index, name in options.without {
    invariant leaves_out(plan, saved, options.without[..index])

    if not saved.mics.any(mic => mic.name == name) {
      fail BadInput { message: "{name_of(file)}: there's no microphone named {name}" }
    }

    plan = plan.without(name)
  }

  print_report(plan)
}

// Returns the exit code.
fn print_report(plan: Plan) -> u8 {
  claim any Verdict.of(checked) returned found {
    identical(checked, plan) and result == if found.is_clean() { 0 } else { 1 }
  }

  for victim in plan.mics {
    for clash in search.clashes_on(plan, victim) {
      Console.print(report.clash_line(clash, plan.rules.clearances))
    }
  }

  verdict = Verdict.of(plan)
  for line in report.summary(plan, verdict) { Console.print(line) }
  if verdict.is_clean() { exit_clean } else { exit_clashes }
}

spec fn is_retuned(plan: Plan) -> Bool {
  last Retuning.of returned retuning and identical(plan, retuning.plan)
}

fn retune(file: cli.File, options: RetuneOptions) -> u8 {
  claim if fails { Console.print never called }
  claim if options.save is none { save_plan never called }
  claim never uses files except [files.read, save_plan]

  // What's saved and what's reported are one plan, which is the retuning of what was read.
  claim before Retuning.of(start) { last parse_plan returned read and identical(start, read) }
  claim before save_plan(_, _, plan) { is_retuned(plan) }
  claim before print_report(plan) { is_retuned(plan) }
  claim if succeeds { last print_report returned code and result == code }

  text = read_text(file)
  retuning = Retuning.of(parse_plan(file, text))
  if options.save is some(new_file) {
    save_plan(new_file, plan_edit.with_moves(text, retuning.moves), retuning.plan)
  }

  for line in report.retuning_lines(retuning) { Console.print(line) }
  print_report(retuning.plan)
}

// Editing the text is only tested, so the result is read back before it's saved.
fn save_plan(file: cli.File, text: Str, plan: Plan) {
  claim before io.save_new(_, saved, _) {
    saved == text.bytes
      and last plan_file.parse(parsed) returned read
      and parsed == text
      and read == plan
  }

  read_back = plan_file.parse(text) catch _ { panic("the new plan can't be read back") }
  if read_back != plan { panic("the new plan reads back as another") }
  save_or_leave_nothing(file.path(), text) catch e { fail BadInput { message: "{e.unquoted()}" } }
}

fn save_or_leave_nothing(path: Path, text: Str) {
  was_free = not io.exists(path)
  io.save_new(path, text) catch e {
    // Its last sync can fail after the file has been made. The first failure is the one to report.
    if was_free and e.reason != :exists {
      {
        if io.read_text(path) == text { io.remove(path) }
      } catch _ {}
    }

    fail e
  }
}

spec fn was_wrongly_clean(name: Text) -> Bool {
  any report.comparison_lines(reported, _, comparison) returned _ {
    reported == name and comparison.outcome == :wrongly_clean
  }
}

// A plan that can't be read is reported, and the rest are still compared.
fn compare(files: [cli.File]) -> u8 {
  // It only exits with 0 if every plan was read and compared, and none has a clash.
  claim if succeeds { (result == 2) == (read_plan failed _) }
  claim if succeeds and result != 2 {
    Comparison.of.calls.size == files.size
      and result
        == if every Comparison.of(_) returned each { each.verdict.is_clean() } { 0 } else { 1 }
  }

  // Each file is read in turn, and what's reported under its name is the comparison of its plan.
  claim before read_plan(file) { identical(file, files[read_plan.calls.size]) }
  claim if succeeds {
    read_plan.calls.size == files.size
      and report.comparison_lines.calls.size == Comparison.of.calls.size
  }

  claim before report.comparison_lines(name, shown, reported) {
    last read_plan(file) returned read
      and last Comparison.of(compared) returned found
      and name == name_of(file)
      and identical((shown, compared, reported), (read, read, found))
  }

  // The last line lists just the plans that were reported as wrongly called clean.
  claim before report.comparison_summary(listed, _, _) {
    every name: Text { listed.has(name) == was_wrongly_clean(name) }
  }

  var wrongly_clean = List<Text>(), unread = 0, has_clashes = false
  for index, file in files {
    invariant unread >= 0 and (unread > 0) == (read_plan failed _)
    invariant Comparison.of.calls.size + unread == index
    invariant read_plan.calls.size == index
    invariant has_clashes != every Comparison.of(_) returned each { each.verdict.is_clean() }

    plan = read_plan(file) catch e {
      _ = e.report()
      unread += 1
      continue
    }

    comparison = Comparison.of(plan)
    for line in report.comparison_lines(name_of(file), plan, comparison) { Console.print(line) }
    if comparison.outcome == :wrongly_clean { wrongly_clean.push(name_of(file)) }
    if not comparison.verdict.is_clean() { has_clashes = true }
  }

  Console.print(report.comparison_summary(wrongly_clean, files.size - unread, unread))
  if unread > 0 { exit_bad_input } else if has_clashes { exit_clashes } else { exit_clean }
}

fn run() -> u8 {
  command = cli.read<Command>("micclash") catch e { return cli.report(e) }
  match command {
    :check(file, options) => check(file, options) catch e { e.report() }
    :compare(files) => compare(files)
    :retune(file, options) => retune(file, options) catch e { e.report() }
  }
}

fn main() -> u8 {
  // Any code but 101, or 141 for a closed pipe, means that all that was printed has been written.
  claim after Console.print(_) returned _ { Stdout.flush called }
  claim if result != 101 and result != 141 { last Stdout.flush returned :done }
  claim (result == 141) == (Stdout.flush returned :failed(:closed))

  // If it has, the code is the command's own.
  claim not (Stdout.flush returned :done) or (last run returned code and result == code)

  code = run()

  // This also fails if any earlier output was lost.
  match Stdout.flush() {
    :done => code
    :failed(:closed) => exit_closed_pipe
    :failed(_) => io.report(exit_lost_output, "The program couldn't write its standard output.")
  }
}
