// Games for the scripts to start from, written as the first release with cuts saved them.
const columns = { pip: 2, spike: 5, dot: 8, vera: 11, bea: 14, lurch: 17 }

function piece(part, [fromColumn, fromRow], [column, row]) {
  return { part, build: "sturdy", from: { column: fromColumn, row: fromRow }, at: { column, row } }
}

export function seedling(pot, sugar = 0) {
  const column = columns[pot]
  const pieces = [
    piece("stalk", [column, -1], [column, 0]),
    piece("stalk", [column, 0], [column, 1]),
    piece("leaf", [column, 0], [column - 1, 1]),
    piece("leaf", [column, 0], [column + 1, 1]),
  ]

  return { pot, pieces, sugar }
}

// It's your turn, the fourth of the round, and you hold tiles for Dot.
export function position(plants, { sun = "noon", round = 2, stem = "knee" } = {}) {
  const game = {
    sill: { plants, sun },
    round,
    turns_taken: 3,
    is_harvested: false,
    your_hand: [{ pot: "dot", stem, leaf: "pair" }],
    computer_hand: [],
  }

  return { game, level: "hasty" }
}
