// The to-do file, which has the latest warning of each fault that isn't yet repaired.
import io
import ./checker { Notice }

// A notice, and its words.
pub data Message { notice: read Notice, text: Text }

// By the faults' numbers.
type Warnings = Map<Int, Text>

pub type Todo { path: Path, printed: Warnings = Map() }

// Makes or empties the file.
pub fn Todo.start(path: Path) -> Todo {
  todo = Todo { path }
  todo.save(todo.printed)
  todo
}

// The file is updated first, and just once, since one check may give thousands of warnings.
pub fn Todo.print(edit self, messages: [Message]) {
  warnings = updated(@printed, messages)
  if messages.any(message => message.notice is not :regrouped(_)) { @save_or_report(warnings) }
  for message in messages { io.write_stdout(message.text) }
  @printed = warnings
}

fn updated(take warnings: Warnings, messages: [Message]) -> Warnings {
  for message in messages {
    match message.notice {
      :warning(id, _) => warnings[id] = message.text
      :repaired(id, _) => _ = warnings.swap_remove(id)
      :regrouped(_) => {}
    }
  }

  warnings
}

fn Todo.save_or_report(self, warnings: Warnings) {
  @save(warnings) catch e { Log.line("borders: the to-do file is out of date: {e}") }
}

// The file is replaced whole, so nobody can read part of an update.
fn Todo.save(self, warnings: Warnings) {
  io.save(@path, warnings.keys().sorted().map(id => warnings[id][..]).join(""))
}
