// What the writer gives after any calls at all, in any order.

part of proved

pub type Call =
  | put(Tag, List<u8>)
  | open_group(Tag)
  | open_leaf(Tag)
  | append(List<u8>)
  | close
  | add_saved(List<u8>)

// If `finish` gives bytes, then every item that was opened has been closed, and `validate` accepts
// the bytes.
pub fn no_calls_give_bad_bytes(calls: [Call], limit: Length) -> Bool {
  claim result

  var writer = Writer(limit), unclosed = 0
  for call in calls {
    invariant if writer.is_sound() { writer.is_intact_so_far() and writer.depth() == unclosed }

    make_call(edit writer, call)
    unclosed += depth_change(call)
  }

  bytes = writer.finish() catch _ { return true }
  _ = knitpack.validate(bytes) catch _ { return false }
  unclosed == 0
}

fn make_call(edit writer: Writer, call: Call) {
  spec before = old writer

  claim if writer.is_sound() {
    before.is_sound() and writer.depth() == before.depth() + depth_change(call)
  }

  claim if writer.is_sound() and before.is_intact_so_far() { writer.is_intact_so_far() }

  match call {
    :put(tag, value) => writer.put(tag, value)
    :open_group(tag) => writer.open_group(tag)
    :open_leaf(tag) => writer.open_leaf(tag)
    :append(more) => writer.append(more)
    :close => {
      writer.close()
      proof closing_keeps_intact(before, writer)
    }
    :add_saved(saved) => {
      writer.add_saved(saved)

      // What it accepts is whole items, so their parent still holds only whole items.
      proof adding_keeps_intact(before, writer, saved)
    }
  }
}

fn depth_change(call: Call) -> Int {
  match call {
    :open_group(_) | :open_leaf(_) => 1
    :put(_, _) | :append(_) | :add_saved(_) => 0
    :close => -1
  }
}
