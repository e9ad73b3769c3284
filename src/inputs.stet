// Works out from the command line which logs to read, and in what formats.
import cli
import io
import system
import ./plan { LogFormat, unnamed_format }

// With no path, it's standard input.
pub data Input { format: Size, path: Path? }

// A LOG argument, and each way to read it as NAME=FILE, with the shortest name first. Only the
// query file can say which is meant.
pub type Argument { text: Text, whole: Path?, splits: List<Split> }

// `path` is none if there's no file after the name.
data Split { name: Text, is_dash: Bool, path: Path? }

// This has to be called inside `settings.load`, which lets the program read each FILE. The limits'
// `args` covers only whole arguments.
pub fn Argument.new(log: cli.FileOrDash) -> Argument {
  text = log.text()
  var splits = List<Split>()
  for at, byte in text.bytes {
    if byte != '=' { continue }
    file = text[at + 1..]
    splits.push(Split { name: text[..at], is_dash: file == "-", path: Path.read(file) })
  }

  Argument { text, whole: log.path(), splits }
}

fn Argument.input(self, formats: [LogFormat]) -> Input {
  for split in @splits {
    format = formats.find_where(each => each.name == split.name) else continue
    if split.is_dash { return Input { format, path: none } }
    path = split.path else fail cli.invalid("evq", "a format's name needs a file after its =")
    return Input { format, path }
  }

  Input { format: unnamed_format, path: @whole }
}

pub fn resolve(arguments: [Argument], formats: [LogFormat]) -> List<Input> {
  if arguments.is_empty() { return [Input { format: unnamed_format, path: none }] }

  inputs = arguments.map(argument => argument.input(formats))
  if inputs.count(input => input.path is none) > 1 {
    fail cli.invalid("evq", "standard input can only be read once")
  }

  // Each line of a pipe would reach only one of its readers.
  var pipes = Map<PipeId, Text>()
  for at, input in inputs {
    pipe = input.pipe() else continue
    if pipes.get(pipe) is some(earlier) {
      both = system.unquoted_line("{earlier} and {arguments[at].text}")
      fail cli.invalid("evq", "{both} are the same pipe, which can only be read once")
    }

    pipes[pipe] = arguments[at].text
  }

  inputs
}

data PipeId { device: Int, inode: Int }

// Returns none if it isn't a pipe. It isn't opened, since that would wake a named pipe's writer.
fn Input.pipe(self) -> PipeId? {
  // If it can't be looked up, opening it will say why.
  stat = try (io.stat(@path else "/dev/stdin") catch _ { none })
  if stat.kind is :pipe { PipeId { device: stat.device, inode: stat.inode } } else { none }
}
