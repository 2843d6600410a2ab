// Where the track goes. A file is replaced only once the track is whole, and a stream gets the
// bytes as they're mixed.
import file_changes { PendingFile, SaveOptions }
import file_details
import io
import system
import ./conductor { Outcome }

pub type Output = file(FilePaths) | stream(Stream)

// `resolved` is where the `typed` path led when the output was opened.
pub data FilePaths { typed: Path, resolved: Path }

// Anything that's written in order and never replaced, including a device.
pub type Stream =
  | standard         // -o -
  | named(Path)      // One for which `is_stream_name` holds.
  | opened(io.File)  // A named pipe, or a link to a stream.

pub data TrackKept { mute: Text }

// No name or `stat` tells a link to a redirected stream from a link to a file, so this tries to
// open it as a stream. That waits for a named pipe's reader, and changes nothing.
pub fn open(out: Path?) -> Output {
  path = out else return :stream(:standard)
  if is_stream_name(path) { return :stream(:named(path)) }
  match Disk.open(:path(path), :to_stream, :default) {
    :ok(handle) => :stream(:opened(io.File.of(handle, path.display())))
    :failed(:invalid | :missing) => :file(FilePaths { typed: path, resolved: follow_links(path) })
    :failed(reason) => fail io.error(path, reason)
  }
}

// Such as /dev/null, /dev/stdout or /dev/fd/3, for which `io.save_or_print` replaces no file.
pub fn is_stream_name(path: Path) -> Bool {
  text = path.display()
  below = text.strip_prefix("/dev/") else return false
  below.split('/').filter(name => not name.is_empty()) is [_] | ["fd", _]
}

expect is_stream_name("/dev/fd/3") and not is_stream_name("/dev/shm/take.wav")

// A link is denied if a save wouldn't follow it, as when it's another user's in /tmp. Without the
// note, "access is denied" would send the composer to check the file's permissions.
fn follow_links(path: Path) -> Path {
  file_details.resolve_link(path) catch io.Error { reason: :denied, .. } {
    fail io.Error { path: "{path} (it's a link that this program can't follow)", reason: :denied }
  }
}

// Passes on the bytes that `perform` writes, and returns its outcome. Fails with `TrackKept` if an
// instrument was mute, and a saved track is in the way.
pub fn Output.write<E>(
  self,
  perform: fn(fn([u8]) fails io.Error) -> Outcome fails E | io.Error,
) -> Outcome {
  match self {
    :file(paths) => save(paths, perform)
    :stream(stream) => stream.write(perform)
  }
}

fn Stream.write<E>(
  self,
  perform: fn(fn([u8]) fails io.Error) -> Outcome fails E | io.Error,
) -> Outcome {
  match self {
    // This isn't buffered, because a buffered write to a stalled reader couldn't be interrupted.
    :standard => perform(bytes => io.write_stdout(bytes))
    :named(path) => {
      var outcome = Outcome.complete
      io.save_or_print(path, add => { outcome = perform(add) })
      outcome
    }
    :opened(file) => perform(bytes => file.add(bytes))
  }
}

// A track on its way to `name` in `folder`. Until then, it's in a hidden file there. The folder is
// held open, so every step is about the same place, whatever is moved meanwhile.
type Draft { hidden: read PendingFile, folder: read io.Folder, name: Str, size: Size = 0 }

fn save<E>(
  paths: FilePaths,
  perform: fn(fn([u8]) fails io.Error) -> Outcome fails E | io.Error,
) -> Outcome {
  file_details.with_parent(paths.resolved, (folder, name) => {
    if name.is_empty() { fail io.error(paths.typed, :invalid) }  // It's a folder, such as takes/.
    file_changes.with_uncommitted_file_in(folder, name, SaveOptions { mode: 0o666 }, hidden => {
      var draft = Draft { hidden, folder, name }
      outcome = perform(bytes => draft.add(bytes))
      draft.finish(outcome, paths.typed)
      outcome
    })
  })
}

fn Draft.add(edit self, bytes: [u8]) {
  @hidden.file.write_at(@size, bytes) catch reason { fail @error(reason) }
  @size += bytes.size
}

// A mute render may only take a name that's free. Any other replaces what's there. `main.render`
// has the claim that a mute one never commits.
fn Draft.finish(self, outcome: Outcome, typed: Path) {
  :notes_lost(some(mute)) = outcome else return @hidden.commit()
  if @is_name_taken(typed) or not @rename_if_free() { fail TrackKept { mute } }
}

// The first look avoids syncing a track for nothing. The second is for a link or a folder that has
// changed, so that the typed path now leads to another track.
fn Draft.is_name_taken(self, typed: Path) -> Bool {
  @folder.exists(@name) or io.stat(typed)?.kind == :file
}

// Only the rename itself can tell that the name is still free. What `commit` may replace is fixed
// before the track is played, so this renames the hidden file instead.
fn Draft.rename_if_free(self) -> Bool {
  hidden_name = match FileInfo.real_path_of(@hidden.file) {
    :ok(path) => path.cut_last('/').1 else panic("a real path is absolute")
    :failed(reason) => fail @error(reason)
  }

  @folder.rename_new(hidden_name, @name) catch e {
    if e.reason is :exists { return false }
    fail @error(e.reason)
  }

  true
}

fn Draft.error(self, reason: system.FsError) -> io.Error { @folder.error(@name, reason) }
