// The command line. Only this module reads or writes anything.
import cli
import io
import system
import ./compress
import ./exporting
import ./format
import ./helpers
import ./importing { Counts, Imported }
import ./instructions
import ./marking { Packed }
import ./paper
import ./pattern { Direction, Pattern }
import ./plan { Plan }
import ./samples
import ./snapping
import ./warnings { Warning }

// Stores origami crease patterns as the folds that make them.
data Options { command: Command }

type Command =
  // compress a pattern, which has lines like M 0 0 1/2 1
  | pack(pattern: cli.FileOrDash, PackOptions)
  | unpack(file: cli.FileOrDash)  // print a packed file's creases
  // print a packed file as folding instructions
  | steps(file: cli.FileOrDash, StepsOptions)
  // print a .cp drawing as a pattern
  | import(file: cli.FileOrDash, ImportOptions)
  | export(file: cli.FileOrDash)  // print a packed file as a .cp drawing
  // print a generated pattern: miura, waterbomb or tangle
  | sample(design: samples.Design, SampleOptions)

data PackOptions {
  out: cli.File,               // where to save the packed file
  helpers: helpers.Depth = 2,  // the most helper folds to try for one line, from 0 to 2
}

data StepsOptions {
  only: Direction?,  // print just the steps for the creases of this direction
}

data ImportOptions {
  // how far a coordinate may move, as a part of the paper's side
  tolerance: snapping.Tolerance = snapping.default_tolerance,
  keep_pieces: Bool,  // join nothing, and keep repeats
}

data SampleOptions {
  size: samples.Scale = 16,  // how many cells to a side. A tangle has this many folds, squared
  seed: Int = 1,             // which tangle to make
}

Options is cli.Cli { command as "COMMAND" }
PackOptions is cli.Cli { out as "-o --out FILE" }
StepsOptions is cli.Cli { only as "--only" }
ImportOptions is cli.Cli
SampleOptions is cli.Cli

// An input that isn't a pattern, a drawing or a packed file.
data Refused { message: Text }

// Why `pack` won't write to its output.
type BadOutput = is_the_pattern | not_packed(name: Text)

fn BadOutput.message(self) -> LogLine {
  match self {
    :is_the_pattern => "the output is the pattern, and isn't a packed file"
    :not_packed(name) =>
      "{system.unquoted_line(name)}: the output isn't a packed file, so it wasn't replaced"
  }
}

// Whichever command writes a file, it has to meet `save`'s rules.
claim never uses files except [files.read, save]

fn read(input: cli.FileOrDash) -> List<u8> { io.reader_or_stdin(input.path()).read_all() }

fn read_plan(input: cli.FileOrDash) -> Plan {
  format.decode(read(input)) catch format.Damage(damage) {
    fail Refused { message: "{input.text()}: {damage.message}" }
  }
}

fn read_pattern(input: cli.FileOrDash) -> Pattern {
  claim if succeeds { result.creases.size > 0 }

  bytes = read(input)
  text = bytes.utf8() else fail Refused { message: "{input.text()}: a pattern has to be text" }
  creases = pattern.parse(text) catch bad { fail refusal_at(input, bad) }
  if creases.creases.is_empty() {
    fail Refused { message: "{input.text()}: the pattern has no creases" }
  }

  creases
}

fn refusal_at(input: cli.FileOrDash, bad: pattern.BadLine) -> Refused {
  Refused { message: "{input.text()}:{bad.number}: {bad.message}" }
}

fn print(text: Str) { io.with_stdout(add => add(text)) }

fn pack(input: cli.FileOrDash, options: PackOptions) {
  creases = read_pattern(input)
  refuse_to_write_to_pattern(input, options.out.path())
  packed = compress.pack(creases, options.helpers)
  save(packed.file, options.out.path())
  io.print_error(summary(creases, packed))
}

// `save` would refuse a pattern's own file too, though only after the search, and in vaguer words.
// But it writes to any pipe or device, so only this stops one that's also named as the pattern.
fn refuse_to_write_to_pattern(input: cli.FileOrDash, out: Path) {
  if input.path() is some(path) and io.is_same_file(path, out) { fail BadOutput.is_the_pattern }
}

fn save(file: [u8], out: Path) {
  // An empty pattern is never saved.
  proved require compress.unpack(file) returns saved and saved.creases.size > 0

  // A file is only written over if it was seen to be empty, or to begin as a packed file does.
  claim before io.save_or_print(target, _) {
    target == out and any io.stat(path) returned found {
      path == out
        and if found is some(stat) and stat.kind == :file and stat.size > 0 {
          every contents: List<u8> {
            if io.holds(out.display(), contents) { contents.starts_with("CF1") }
          }
        }
    }
  }

  claim never uses files except [files.read, io.save_or_print]
  claim io.save_or_print.calls.size <= 1

  if not is_safe_to_write(out) { fail BadOutput.not_packed(out.display()) }
  io.save_or_print(out, add => add(file))
}

// A device or a pipe isn't read, since that could wait or use up what's in it.
fn is_safe_to_write(path: Path) -> Bool {
  stat = io.stat(path) else return true
  stat.kind != :file
    or stat.size == 0
    or (io.open(path).read_exact(0, format.magic.size) is some(start)
      and start == format.magic.bytes)
}

fn summary(creases: Pattern, packed: Packed) -> Text {
  plan = packed.plan
  folds = plan.sheet.steps.count(step => step is :fold(_))
  var helper_count = 0
  for line in 0..plan.sheet.lines.size { helper_count += Int(plan.is_helper(line)) }
  outright = creases.creases.size - plan.marks.size
  size = "{creases.creases.size.with_noun("crease")} in {packed.file.size} bytes"
  "{size}: {folds.with_noun("fold")} ({helper_count.with_noun("helper")}), {outright} stored outright"
}

fn import_drawing(input: cli.FileOrDash, options: ImportOptions) {
  bytes = read(input)
  text = bytes.utf8() else fail Refused { message: "{input.text()}: a drawing has to be text" }
  imported = importing.run(text, options.tolerance, options.keep_pieces) catch e {
    fail match e {
      pattern.BadLine(bad) => refusal_at(input, bad)
      paper.NotSquare(reason) => Refused {
        message: "{input.text()}: the paper isn't square: {reason.message}",
      }
    }
  }

  print(imported.pattern.text())
  io.print_error(import_summary(imported))
  for warning in imported.warnings { warn(input, warning) }
}

fn import_summary(imported: Imported) -> Text {
  Counts { pieces, guides, specks } = imported.counts
  creases = imported.pattern.creases.size.with_noun("crease")
  left_out = "{guides.with_noun("guide")} and {specks.with_noun("speck")}"
  "{creases} from {pieces.with_noun("piece")}, leaving out {left_out}"
}

fn warn(input: cli.FileOrDash, warning: Warning) {
  at_line = if warning.line is some(line) { ":{line}" } else { "" }
  Log.line("creases: {system.unquoted_line("{input.text()}{at_line}: warning: {warning.message}")}")
}

fn run(command: Command) {
  match command {
    :pack(input, options) => pack(input, options)
    :unpack(input) => print(read_plan(input).pattern().text())
    :steps(input, options) => print(instructions.text(read_plan(input), options.only))
    :import(input, options) => import_drawing(input, options)
    :export(input) => print(exporting.text(read_plan(input).pattern()))
    :sample(design, options) => print(samples.generate(design, options.size, options.seed).text())
  }
}

fn main() -> u8 {
  options = cli.read<Options>("creases") catch e { return cli.report(e) }
  run(options.command) catch e {
    return match e {
      Refused(refused) => io.report(1, "creases: {system.unquoted_line(refused.message)}")
      BadOutput(output) => io.report(2, "creases: {output.message()}")
      io.Error(error) => io.report(2, "creases: {error}")
    }
  }

  0
}
