// Reads back what the command has printed.
import ./problem { Problem }

// Whether the output has this line, with any amount of space between its words.
pub fn has_line(output: Str, words: Str) -> Bool {
  output.lines().any(line => line.words().list().join(" ") == words)
}

// The numbers at the end of the report's row with this name. Money is in cents.
pub fn numbers_in_row(output: Str, name: Str) -> List<Int> {
  row = output.lines().first_where(line => line.starts_with("{name}  ")) else panic("no {name}")
  row[name.size..].replace(",", "").replace(".", "").words().filter_map(word => word.to_int())
}

// By supply, and then by depot.
pub fn stock_shown(output: Str, problem: Problem) -> List<List<Int>> {
  List.filled_by(problem.supplies.size, supply => {
    problem.depots.map(depot => numbers_in_row(output, depot.name)[supply])
  })
}

// The stock after the warehouse has done what a page says, and what it has paid for purchases and
// for moves. A sample's names end with their positions.
pub fn carry_out(page: Str, problem: Problem) -> (List<List<Int>>, Int, Int) {
  var own = problem.supplies.map(supply => supply.on_hand.map(count => Int(count)))
  var stock = copy own, purchases = 0, moves = 0
  for line in page.lines()[3..] {
    if line == "" or line == "Nothing." { break }
    [count, supply, depot, ..] = line.words().filter_map(word => word.to_int()) else panic("{line}")
    expect count > 0
    if line.starts_with("Buy") {
      stock[supply][depot] += count
      purchases += count * problem.supplies[supply].cost
      continue
    }

    expect count <= own[supply][depot]
    own[supply][depot] -= count
    stock[supply][depot] -= count
    if line.starts_with("Move") {
      receiver = line.words().last()?.to_int() else panic("{line}")
      stock[supply][receiver] += count
      moves += count * (problem.move_cost else panic("nothing can be moved"))
    }
  }

  (stock, purchases, moves)
}
