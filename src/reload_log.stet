// What the log says about reloads.
part of reloading

// A file that has been changing for this long is logged.
const restless_time = 4s

fn log_refusal(reason: LogLine) {
  Log.line("reload: failed, so the last good value is kept: {reason}")
}

// Whether the file has been changing with no version that's fit to read.
type Unrest = calm | since(MonotonicTime) | logged

type Warnings { unrest: Unrest = :calm, size_in_use: Int }

fn Warnings.note_unrest(edit self, now: MonotonicTime) {
  if @unrest is :calm { @unrest = :since(now) }
  if @unrest is :since(began) and now - began >= restless_time {
    log_refusal(
      "a file keeps changing, so it won't be read until it stays the same between two checks, or a SIGHUP arrives"
    )
    @unrest = :logged
  }
}

fn Warnings.note_calm(edit self) { @unrest = :calm }

fn Warnings.note_in_use(edit self, path: Path, size: Int) {
  if size * 2 < @size_in_use {
    sizes: LogLine = "had {@size_in_use} bytes and now has {size}"
    Log.line("reload: WARNING: {path.display()} {sizes}. Was it truncated?")
  }

  @size_in_use = size
}
