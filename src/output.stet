// Standard output and standard error. A print is buffered and can't fail, so only a flush tells
// whether the output is getting through.
import io
import printf

// It's `closed` if the reader has gone away, as after `| head`.
pub type Lost = closed | unwritten

// Waits for a slow reader, and fails if anything that's been printed was lost, now or earlier.
pub fn flush() {
  match Stdout.flush() {
    :done => {}
    :failed(:closed) => fail Lost.closed
    :failed(_) => fail Lost.unwritten
  }
}

pub fn warn(message: Str) {
  io.print_error("evq: {printf.replace_control_chars(message)}")
}
