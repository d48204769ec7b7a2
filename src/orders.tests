import ./intake { Intake }
import ./model
import ./samples

const food = Supply { name: "food", cost: 50, shortage_cost: 900, on_hand: [0, 2, 0, 4, 1] }

fn move(giver: Size, receiver: Size, pallets: Int) -> Move { Move { giver, receiver, pallets } }

test "depots give and receive in the file's order, and the last givers release" {
  expect Orders(food, each(0, 50), [3, 0, 1, 1, 1]) == Orders {
    released: [0, 0, 0, 1, 0],
    moves: [move(1, 0, 2), move(3, 0, 1), move(3, 2, 1)],
    bought: [0, 0, 0, 0, 0],
  }
}

test "the last receivers buy what's still lacking" {
  expect Orders(food, 10, [2, 2, 2, 1, 5]) == Orders {
    released: [0, 0, 0, 0, 0],
    moves: [move(3, 0, 2), move(3, 2, 1)],
    bought: [0, 0, 1, 0, 4],
  }
}

test "nothing is moved if buying is cheaper, or if a move has no cost given" {
  move_cost: Price? = each(51, none)
  expect Orders(food, move_cost, [3, 0, 1, 1, 1])
    == Orders { released: [0, 2, 0, 3, 0], moves: [], bought: [3, 0, 1, 0, 0] }
}

test "the orders move and buy what the intake counts, and cost what the model says" (
  seed: Int,
  counts: [u8; 3],
) {
  problem = samples.stocked(samples.roomy(seed), seed)
  supply = problem.supplies[0]
  held = List.filled_by(problem.depots.size, depot => Int(counts[depot] % 8))
  orders = Orders(supply, problem.move_cost, held)
  intake = Intake(supply, problem.move_cost, held)
  expect intake
    == Intake { moved: orders.moves.sum(each => each.pallets), bought: orders.bought.sum() }
  expect intake.cost(supply, problem.move_cost) == model.price(problem, supply, held)
}
