// The command line. It exits with 1 if the work couldn't be done, and with 2 for a mistake in the
// arguments or the configuration.
import cli
import error
import io
import printf
import system
import ./answers
import ./audit
import ./baseline { Baseline, Scan }
import ./catalog { Request }
import ./config { Measure }
import ./config_file { ConfigFile }
import ./disk
import ./explain
import ./keeping
import ./output
import ./packing
import ./plan
import ./report
import ./supports
import ./survey { Gallery, Survey }

// Removes or links redundant icons, without changing what any listed lookup shows.
data Options {
  config: cli.File?,  // the configuration, if it isn't iconslim.json in the icon folder
  command: Command,
}

type Command =
  | plan(icons: cli.File, Subject)  // preview the changes and the savings
  | apply(icons: cli.File)          // make those changes
  // explain the fate of files, named as in light/16/pen.png
  | why(icons: cli.File, files: Files, Subject)
  | pack(icons: cli.File, out: cli.File)  // write a slimmed copy with no links to a new folder
  | lookup(icons: cli.File, name: Text, Wanted)  // show the files that one lookup tries

fn Options.named_config(self) -> Path? { @config?.path() }

fn Command.icons(self) -> Path {
  match self {
    :plan(icons, _) | :apply(icons) | :why(icons, _, _) | :pack(icons, _) | :lookup(icons, _, _) =>
      icons.path()
  }
}

type Files = List<Text> where it.size > 0

data Subject {
  pack: Bool,  // describe a pack, and not apply's changes
}

data Wanted {
  theme: Text,
  size: Measure,
  scale: Measure = 1,
  without: List<Text>,  // an optional theme that isn't installed
}

Options is cli.Cli { config as "--config FILE", command as "COMMAND" }
Subject is cli.Cli
Wanted is cli.Cli { without as "--without THEME" }

// Nothing is written except by `disk.apply` and `output`, which only take what passed the audit.
claim never uses files except [
  files.read,
  disk.apply,
  output.create,
  output.fill,
  io.Folder.open_to_edit,
  io.Folder.lock,
]

// Everything is printed by a call that fails if its output is lost. `cli.read` is told not to
// print.
claim never uses Stdout except [io.with_stdout, io.write_stdout, cli.read]

// What it's given are the changes of a plan that was made for this baseline, and has been
// previewed.
claim before disk.apply(_, baseline, approved, found_supports) {
  any disk.read_survey(_, surveyed_from) returned (surveyed, _) {
    identical(surveyed_from, baseline) and any plan.make(planned_for) returned made {
      identical(planned_for, surveyed)
        and approved.changes == made.changes(surveyed)
        and found_supports == supports.find(surveyed, made)
        and any report.preview(_, previewed, _) returned lines {
          previewed == made and print_or_fail(lines) returned _
        }
    }
  }
}

// A pack is written as it was approved, and that's the pack that's reported.
claim before output.fill(_, _, baseline, approved, _) {
  any audit.approve_pack(original, whole, left_out) returned audited {
    identical(audited, approved)
      and identical(original, baseline.scan.tree)
      and any packing.make(planned_for) returned made {
        identical(planned_for, whole.survey)
          and left_out == made.left_out
          and report.of_pack(pack: made) returned _
      }
  }
}

// Git would take anything of this name for the pack's repository, or for the way to one.
claim before output.fill(_, _, _, approved, _) {
  every path, _ in approved.sources { path != ".git" and not path.ends_with("/.git") }
}

data BadArgument { message: Text }

fn preview(options: Options, folder: io.Folder) {
  claim before print_or_quit(_) { audit.approve returned _ }

  (survey, _) = disk.read_survey(folder, Baseline.read(folder, options.named_config()))
  plan = plan.make(survey)
  _ = audit.approve(survey, plan.changes(survey))
  lost = disk.find_losses(folder, survey, plan)
  print_or_quit(report.preview(survey, plan, lost) + report.totals(survey, plan, is_done: false))
}

fn preview_pack(options: Options, folder: io.Folder) {
  claim before print_or_quit(_) { audit.approve_pack returned _ }

  baseline = Baseline.read(folder, options.named_config())
  (whole, _) = disk.read_flat(folder, baseline)
  disk.check_readable(folder, baseline.scan, whole)
  pack = packing.make(whole.survey)
  _ = audit.approve_pack(baseline.scan.tree, whole, pack.left_out)
  print_or_quit(report.of_pack(whole.survey, pack, is_done: false))
}

fn apply(options: Options, folder: io.Folder) {
  claim if succeeds {
    after disk.apply(_, _, _, _) returned _ { audit.compare returned _ }
  }

  baseline = Baseline.read(folder, options.named_config())
  (before, gallery) = disk.read_survey(folder, baseline)
  plan = plan.make(before)
  approved = audit.approve(before, plan.changes(before))
  print_or_fail(report.preview(before, plan, disk.find_losses(folder, before, plan)))
  disk.apply(folder, baseline, approved, supports.find(before, plan))
  confirm(folder, baseline, before, gallery) catch e {
    Log.line("iconslim: the changes were made, but they couldn't be confirmed")
    fail e
  }

  print_or_quit(report.totals(before, plan, is_done: true))
}

// Reads the changed folder, and compares its answers with those before. This catches a disk that
// doesn't behave as the rehearsal did, or an edit made meanwhile.
fn confirm(folder: io.Folder, baseline: Baseline, before: Survey, take gallery: Gallery) {
  after = Scan.read(folder).tree
  audit.compare(before, after, disk.read_pictures(folder, before.config, after, gallery))
  baseline.config_file.check_unchanged(folder)
}

fn write_pack(options: Options, folder: io.Folder, out: Path) {
  claim before print_or_fail(_) { output.create returned _ }

  var lines = List<Text>()
  output.create(out, options.command.icons(), writer => {
    // Unlike `Baseline.read`, this reports a folder that can't be listed before a bad
    // configuration.
    scan = Scan.read(folder)
    baseline = Baseline { scan, config_file: ConfigFile.read(folder, options.named_config()) }
    (whole, gallery) = disk.read_flat(folder, baseline)
    pack = packing.make(whole.survey)
    approved = audit.approve_pack(baseline.scan.tree, whole, pack.left_out)
    lines = report.of_pack(whole.survey, pack, is_done: true)
    output.fill(edit writer, folder, baseline, approved, gallery)
  })

  print_or_fail(lines)
}

fn say_why(options: Options, folder: io.Folder, files: [Text]) {
  (survey, _) = disk.read_survey(folder, Baseline.read(folder, options.named_config()))
  plan = plan.make(survey)
  print_or_quit(files.flat_map(path => explain.file(survey, plan, path)))
}

fn say_why_in_pack(options: Options, folder: io.Folder, files: [Text]) {
  (whole, _) = disk.read_flat(folder, Baseline.read(folder, options.named_config()))
  pack = packing.make(whole.survey)
  print_or_quit(files.flat_map(path => explain.file_in_pack(whole.survey, pack, path)))
}

fn look_up(options: Options, folder: io.Folder, name: Str, wanted: Wanted) {
  config = ConfigFile.read(folder, options.named_config()).config
  if not config.themes.has(wanted.theme) {
    fail BadArgument { message: "there's no theme {wanted.theme}" }
  }

  for theme in wanted.without {
    if not config.is_optional(theme) {
      fail BadArgument { message: "--without needs a theme that's optional, not {theme}" }
    }
  }

  request = Request {
    theme: wanted.theme,
    size: wanted.size,
    scale: wanted.scale,
    missing: wanted.without,
  }

  print_or_quit(report.lookup(catalog.build(config, Scan.read(folder).tree, [name], [request])))
}

fn run(options: Options) {
  claim if options.command is not :apply(_) { disk.apply never called }
  claim if options.command is not :pack(_, _) {
    output.create never called and output.fill never called
  }

  // `apply` has the folder to itself, and the other commands share it.
  (icons, is_apply) = (options.command.icons(), options.command is :apply(_))
  folder = if is_apply { io.Folder.open_to_edit(icons) } else { io.Folder.open_to_read(icons) }
  _lock = folder.lock(shared: not is_apply)
  match options.command {
    :plan(_, subject) if subject.pack => preview_pack(options, folder)
    :plan(_, _) => preview(options, folder)
    :apply(_) => apply(options, folder)
    :why(_, files, subject) if subject.pack => say_why_in_pack(options, folder, files)
    :why(_, files, _) => say_why(options, folder, files)
    :pack(_, out) => write_pack(options, folder, out.path()) catch output.Misplaced(why) {
      fail BadArgument { message: "{out.text()} {why.description}" }
    }
    :lookup(_, name, wanted) => look_up(options, folder, name, wanted)
  }
}

// If the reader has closed the pipe, as `head` does, this ends the program quietly.
fn print_or_quit(lines: [Text]) {
  io.with_stdout(add => for line in lines { add(printable(line)) })
}

// This treats a closed pipe as a failure, for output that mustn't go unseen without a word.
fn print_or_fail(lines: [Text]) {
  claim if succeeds { io.write_stdout returned _ }

  io.write_stdout(lines.map(printable).join(""))
}

// File names come from contributors, so they're kept from controlling the terminal.
fn printable(line: Str) -> Text { "{printf.replace_control_chars(line)}\n" }

fn complain(exit_code: u8, messages: [Text]) -> u8 {
  for message in messages { Log.line("iconslim: {system.unquoted_line(message)}") }
  exit_code
}

pub fn main() -> u8 {
  options = cli.read<Options>("iconslim", prints_help: false) catch e {
    if e.reason is not :help { return complain(2, ["{e} (see --help)"]) }
    print_or_quit(e.help.map(line => "{line}")) catch cause { return complain(1, ["{cause}"]) }
    return 0
  }

  run(options) catch e {
    return match e {
      BadArgument(bad) => complain(2, [bad.message])
      explain.NoSuchFile(missing) => complain(2, ["the icon folder has no file {missing.path}"])
      config.Invalid(invalid) => complain(2, ["in the configuration, {invalid.message}"])
      keeping.Unmatched(unmatched) => complain(
        2,
        unmatched.patterns.map(
          pattern => "in the configuration, the pattern \"{pattern}\" keeps no file"
        ),
      )
      catalog.Unusable(unusable) => complain(1, unusable.problems)
      answers.ChangedAnswer(changed) =>
        complain(1, ["the check failed: {explain.describe(changed.lookup)} gives another picture"])
      disk.Stopped(stopped) => complain(1, [
        "{stopped.cause}",
        "stopped after {stopped.done.with_noun("change")}, with no lookup harmed. Run apply again to finish",
      ])
      io.Error(cause) => complain(1, ["{cause}"])
      error.Error(cause) => complain(1, [cause.operator_message()])
    }
  }

  0
}
