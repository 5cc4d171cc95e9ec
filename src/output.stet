// Prints long text a part at a time, while other threads make the parts that follow.
import cores
import io

pub fn print(text: [u8]) { io.with_stdout(add => add(text)) }

pub fn print_parts<T: Any>(parts: [T], render: concurrent fn(T) -> List<u8>) {
  if parts is [only] { return print(render(only)) }
  _ = cores.fold(parts, :in_order, 0, part => render(part), (edit _count, take text) => print(text))
}
