// Prints the benchmarks' tables.

pub fn print_row(title: Str, cells: [Text]) {
  Console.print(title.pad_end(28) + cells.map(cell => cell.pad_start(13)).join(""))
}
