// Prints long text a part at a time, while other threads make the parts that follow.
import cores
import io

pub fn print(text: [u8]) { io.with_stdout(add => add(text)) }

// `render` returns a part's text, and anything else that the caller needs from it.
pub fn print_parts<T: Any, R: Copy + Owned>(
  parts: [T],
  render: concurrent fn(T) -> (List<u8>, R),
) -> List<R> {
  if parts is [only] {
    (text, extra) = render(only)
    print(text)
    return [extra]
  }

  cores.fold(
    parts,
    :in_order,
    List<R>(),
    part => render(part),
    (edit extras, take rendered) => {
      print(rendered.0)
      extras.push(take rendered.1)
    },
  )
}
