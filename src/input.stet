// Reads the workload from the named file or from standard input, as it arrives.
part of main

// Passes on the input's lines as soon as they have arrived whole, so that it's never all in memory.
fn read_in_parts<E>(file: cli.FileOrDash?, add: fn([u8]) fails E) {
  var reader = io.reader_or_stdin(file?.path()), waiting = 0
  while reader.fill(waiting + 1) > waiting {
    size = endings.whole_lines_size(reader.buffered(), waiting)
    if size > 0 {
      add(reader.buffered()[..size])
      reader.skip(size)
    }

    waiting = reader.buffered().size
  }

  add(reader.buffered())
}

fn read_workload(file: cli.FileOrDash?) -> workload.Workload {
  var draft = workload.Draft.new()
  {
    read_in_parts(file, lines => draft.add(lines))
    draft.finish()
  } catch e {
    message: Text = match e {
      io.Error(unread) => "{unread}"
      workload.ParseError(bad) => if bad.line_number is some(number) {
        "line {number}: {bad.message}"
      } else {
        bad.message
      }
    }

    fail Failure { exit: :bad_input, message }
  }
}
