// Where the track goes. A file is replaced only once the track is whole, and anything else gets the
// bytes as they're mixed.
import io

pub type Output = standard | device(Path) | stream(io.File) | file(Path)

// No name or `stat` tells a link to a redirected stream from a link to a file, so this tries to
// open it as a stream. That waits for a named pipe's reader, and changes nothing.
pub fn open(out: Path?) -> Output {
  path = out else return :standard
  if is_device_name(path) { return :device(path) }
  match Disk.open(:path(path), :to_stream, :default) {
    :ok(handle) => :stream(io.File.of(handle, path.display()))
    :failed(:invalid | :missing) => :file(path)
    :failed(reason) => fail io.error(path, reason)
  }
}

// Such as /dev/null, /dev/stdout or /dev/fd/3, for which `io.save_or_print` replaces no file.
fn is_device_name(path: Path) -> Bool {
  text = path.display()
  below = text.strip_prefix("/dev/") else return false
  below.split('/').filter(name => not name.is_empty()) is [_] | ["fd", _]
}

expect is_device_name("/dev/fd/3") and not is_device_name("/dev/shm/take.wav")

pub fn Output.write<E>(self, fill: fn(fn([u8]) fails io.Error) fails E | io.Error) {
  match self {
    // This isn't buffered, because a buffered write to a stalled reader couldn't be interrupted.
    :standard => fill(bytes => io.write_stdout(bytes))
    :device(path) => io.save_or_print(path, fill)
    :stream(stream) => fill(bytes => stream.add(bytes))
    :file(path) => io.save_with(path, fill)
  }
}
