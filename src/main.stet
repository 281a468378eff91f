import cli
import io
import system
import ./film { Film }
import ./refusal { Refusal }
import ./roster
import ./scene { Mistake, Scene }
import ./script
import ./source { Source }
import ./svg
import ./ticks { Tick, Time, in_seconds }

// Animates cutouts who board, carry, hand over and drop things, and writes the scene as SVG.
data Options {
  scene: cli.FileOrDash,  // the scene file, or - for standard input
  out: cli.File?,         // save to this file instead of printing
  at: Time?,              // draw a still picture of this moment
  who: Bool,              // list who is carrying what, instead of drawing
} where not who or at is none, "--who can't be used with --at"

Options is cli.Cli {
  scene as "SCENE", out as "-o --out FILE", at as "--at SECONDS"
}

// A file is only written once it has been searched for a cutout line, and none was found.
claim before io.save_or_print(out, _) {
  if out is some(to) { last has_cutout_line(to) returned false }
}

claim never uses files except [files.read, io.save_or_print]

type WouldOverwriteScene {}
type AfterTheEnd { end: Tick }

fn render(scene: Scene, options: Options) -> Text {
  if options.who { return roster.list_changes(scene) }
  time = options.at else return svg.draw(scene, Film.of_scene(scene))
  still = Film.of_moment(scene, time.units) else fail AfterTheEnd { end: scene.end() }
  svg.draw(scene, still)
}

// Only a regular file is read, since reading a pipe or a terminal would wait.
fn has_cutout_line(path: Path) -> Bool {
  if io.stat(path)?.kind != :file { return false }
  var found = false
  io.open(path).each_line(line => { found = found or script.starts_cutout(line) })
  found
}

// `--out` never replaces the file that's being read, or any other that has a cutout line.
fn run(options: Options) {
  out = options.out?.path()
  source = Source.open(options.scene.path())
  if out is some(to) and source.is_same_file(to) { fail WouldOverwriteScene {} }

  output = render(script.parse(source.read().utf8_lossy()), options)

  // This comes last, since the file may be written by the same pipeline that sends the scene.
  if out is some(to) and has_cutout_line(to) { fail WouldOverwriteScene {} }
  io.save_or_print(out, add => add(output))
}

fn report_line(line: Int, message: Str) -> u8 {
  io.report(1, "carry: line {line}: {system.unquoted_line(message)}")
}

fn main() -> u8 {
  options = cli.read<Options>("carry") catch e { return cli.report(e) }
  run(options) catch e {
    return match e {
      Mistake(mistake) => report_line(mistake.line, mistake.message)
      Refusal(refusal) => report_line(refusal.cue.line, refusal.message())
      WouldOverwriteScene(_) => io.report(2, "carry: --out would overwrite the scene")
      AfterTheEnd(late) => io.report(2, "carry: the scene is over at {in_seconds(late.end)} s")
      io.Error(reason) => io.report(2, "carry: {reason}")
    }
  }

  0
}
