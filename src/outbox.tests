type Step = push(Kind, length: Length) | take_batch | drop_speech
type Length = Int where 0 <= it <= 9_000

test "lines come out whole and in order, and only speech is ever dropped" (steps: List<Step>) {
  var outbox = Outbox(), model = List<(Text, Kind)>()
  for at, step in steps {
    match step {
      :push(kind, length) => {
        text = "{at} {"x".repeat(length)}"
        outbox.push(text, kind)
        model.push((text, kind))
      }
      :take_batch => {
        lines = outbox.take_batch().lines().map(line => Text(line))
        expect lines.is_empty() == model.is_empty()
        for line in lines { expect line == model.remove(0).0 }
      }
      :drop_speech => {
        outbox.drop_speech()
        model.retain(((_, kind)) => kind is :notice)
      }
    }

    expect outbox.size == model.sum(((text, _)) => text.size + 1)
    expect outbox.is_empty() == model.is_empty()
  }
}
