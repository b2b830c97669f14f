// Messages for standard error. `Log.line` stops every task while standard error is full, so a
// stalled reader would hold up the deadlines. These wait in a backlog, for a task of their own.
import exec { Exec }
import net { Net }
import system
import tasks

// Beyond this many, notes are only counted, so that a stalled reader can't use up the memory.
const max_backlog = 10_000

// How long the last messages may wait for their reader, once the work is done.
const time_to_drain = 5s

pub type Backlog { lines: List<Text> = [], left_out: Int = 0, is_closed: Bool = false }

pub fn Backlog.new() -> Backlog { Backlog {} }

fn Backlog.add(edit self, line: Str) { @lines.push(line) }

fn Backlog.add_if_room(edit self, line: Str) {
  if @lines.size < max_backlog { @add(line) } else { @left_out += 1 }
}

fn Backlog.close(edit self) { @is_closed = true }

// Returns the lines that are waiting to be written, or none if there will be no more.
fn Backlog.take_lines(edit self) -> List<Text>? {
  if @left_out > 0 {
    @add("gather: left out {@left_out.with_noun("message", "messages")}")
    @left_out = 0
  }

  if @is_closed and @lines.is_empty() { none } else { replace(edit @lines, []) }
}

pub shared port Messages = Backlog { add, add_if_room, close, take_lines }

const changed = tasks.Notify.new()

pub fn say(line: LogLine) {
  Messages.add(line.unquoted())
  changed.wake_all()
}

// For a message that can come any number of times. It's left out if the reader is far behind.
pub fn note(line: LogLine) {
  Messages.add_if_room(line.unquoted())
  changed.wake_all()
}

// Runs `work`, and writes out its messages. Returns its exit code.
pub fn deliver_during(work: fn() -> u8) -> u8 {
  :ok(stream) = Exec.standard_stream(:error) else return deliver_after(work)
  tasks.cancel_when(
    () => {
      exit_code = work()
      Messages.close()
      changed.wake_all()
      _ = tasks.sleep(time_to_drain)
      exit_code
    },
    () => write_backlog(stream),
  )
}

fn write_backlog(stream: net.ConnId) {
  while not tasks.is_canceled() and Messages.take_lines() is some(lines) {
    if lines.is_empty() { _ = changed.wait() }

    // A pipe takes a short write whole, so a report that shares it can't land inside a line. If the
    // reader has gone, the messages are lost and the work goes on.
    for line in lines { _ = Net.write(stream, line + "\n") }
  }
}

// Where standard error can only be written by blocking, that waits until no deadline is at stake.
fn deliver_after(work: fn() -> u8) -> u8 {
  exit_code = work()
  for line in Messages.take_lines() else [] { Log.line(system.unquoted_line(line)) }
  exit_code
}
