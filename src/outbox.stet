// The lines that one caller has yet to be sent, in order.
import shared_state { Queue, Visitor }

// What has been taken out can't be dropped any more, so it's taken a little at a time.
pub const batch_size = 8 << 10

pub type Kind = notice | speech

data Entry { line: Text, kind: Kind }

pub type Outbox { entries: Queue<Entry> = Queue(), pub readonly size: Size = 0 }  // in bytes

pub fn Outbox.new() -> Outbox { Outbox {} }

pub fn Outbox.visit_tables(edit self, edit visitor: Visitor) { @entries.visit(edit visitor) }

pub fn Outbox.is_empty(self) -> Bool { @entries.is_empty() }

pub fn Outbox.push(edit self, text: Str, kind: Kind) {
  @entries.push_back(Entry { line: "{text}\n", kind })
  @size += text.size + 1
}

pub fn Outbox.take_batch(edit self) -> Text {
  var batch = ""
  while batch.size < batch_size and @entries.pop_front() is some(entry) { batch.add(entry.line) }
  @size -= batch.size
  batch
}

pub fn Outbox.drop_speech(edit self) {
  for _ in 0..@entries.size() {
    entry = @entries.pop_front() else panic("the queue's size was just read")
    if entry.kind is :speech { @size -= entry.line.size } else { @entries.push_back(entry) }
  }
}
