// The to-do file, which has the latest warning of each fault that isn't yet repaired.
import file_details
import io
import tasks
import ./checker { Notice }

// A notice, and its words.
pub data Message { notice: read Notice, text: Text }

// By the faults' numbers.
type Warnings = Map<Int, Text>

pub type Todo { path: Path, printed: Warnings = Map() }

type IsArea { path: Path }

IsArea is Shown {
  fn text(self) -> LogLine { "{@path} is an area's file, and can't be the to-do file" }
}

// Makes or empties the file.
pub fn Todo.start(path: Path) -> Todo {
  todo = Todo { path }
  todo.save(todo.printed)
  todo
}

// The file is updated first, and just once, since one check may give thousands of warnings. A
// signal doesn't come between that and the printing, unless nobody reads what's printed.
pub fn Todo.print(edit self, messages: [Message]) {
  // No warning or repair is printed until a save has been tried, of the list that has them all.
  claim before io.write_stdout(_) {
    messages.all(message => message.notice is :regrouped(_))
      or any Todo.save(_, saved) returned _ { is_up_to_date(saved, old @printed, messages) }
      or any Todo.save(_, tried) failed { is_up_to_date(tried, old @printed, messages) }
  }

  claim if succeeds { is_up_to_date(@printed, old @printed, messages) }

  warnings = updated(@printed, messages)
  is_news = messages.any(message => message.notice is not :regrouped(_))
  as_cleanup(() => {
    if is_news { @save_or_report(warnings) }
    for at, message in messages {
      io.write_stdout(message.text) catch e {
        if is_news { @fall_back_to(messages[..at]) }
        fail e
      }
    }
  })

  @printed = warnings
}

// For when the output is lost, and only these messages were printed.
fn Todo.fall_back_to(self, messages: [Message]) {
  tasks.uncanceled(forever, () => @save_or_report(updated(@printed, messages)))
}

fn updated(take warnings: Warnings, messages: [Message]) -> Warnings {
  claim is_up_to_date(result, old warnings, messages)

  for message in messages {
    match message.notice {
      :warning(id, _) => warnings[id] = message.text
      :repaired(id, _) => _ = warnings.swap_remove(id)
      :regrouped(_) => {}
    }
  }

  warnings
}

// A fault is listed just if the last that's said of it is a warning, and then in those words.
spec fn is_up_to_date(warnings: Warnings, earlier: Warnings, messages: [Message]) -> Bool {
  every id: Int { warnings.get(id) == last_word(id, earlier.get(id), messages) }
}

spec fn last_word(id: Int, earlier: Text?, messages: [Message]) -> Text? {
  last = messages.last() else return earlier
  if last.notice is :warning(about, _) and about == id { return last.text }
  if last.notice is :repaired(about, _) and about == id { return none }
  last_word(id, earlier, messages[..messages.size - 1])
}

fn Todo.save_or_report(self, warnings: Warnings) {
  @save(warnings) catch e { Log.line("borders: the to-do file is out of date: {e}") }
}

// The file is replaced whole, so nobody can read part of an update. `io.save` wouldn't refuse a
// device, such as standard output.
fn Todo.save(self, warnings: Warnings) {
  claim before io.save_with(_, _, _) { last Todo.is_area(_) returned false }

  if @is_area() { fail IsArea { path: @path } }
  io.save_with(@path, add => for id in warnings.keys().sorted() { add(warnings[id]) })
}

// A save follows links, which may have been made since the start. The program may read only the
// first of those, so of any others it knows just where they end.
fn Todo.is_area(self) -> Bool {
  [@path, file_details.resolve_link(@path)].any(path => path.display().ends_with(".area"))
    or (file_details.metadata(@path, follow: false)?.kind is some(:link)
      and file_details.link_target(@path).ends_with(".area"))
}
