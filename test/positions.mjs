// Games for the scripts to start from, written as the first release with cuts saved them.
const columns = { pip: 2, spike: 5, dot: 8, vera: 11, bea: 14, lurch: 17 }

function piece(part, [fromColumn, fromRow], [column, row], build = "sturdy") {
  return { part, build, from: { column: fromColumn, row: fromRow }, at: { column, row } }
}

export function seedling(pot, sugar = 0) {
  const column = columns[pot]
  const pieces = [
    piece("stalk", [column, -1], [column, 0]),
    piece("stalk", [column, 0], [column, 1]),
    piece("leaf", [column, 0], [column - 1, 1]),
    piece("leaf", [column, 0], [column + 1, 1]),
  ]

  return { pot, pieces, sugar }
}

export const post = { build: "sturdy", path: [[0, 1]], leaf: [1, 2] }
export const swoon = { build: "spindly", path: [[0, 1], [1, 2], [2, 3]], leaf: [3, 3] }

// The plant with each of these tiles added at its tip, facing right.
export function grown(plant, tiles) {
  const pieces = [...plant.pieces]
  for (const { build, path, leaf } of tiles) {
    const { column, row } = pieces.findLast(({ part }) => part === "stalk").at
    const cells = [[0, 0], ...path, leaf].map(([across, up]) => [column + across, row + up])
    for (let i = 1; i < cells.length; i++) {
      pieces.push(piece(i <= path.length ? "stalk" : "leaf", cells[i - 1], cells[i], build))
    }
  }

  return { ...plant, pieces }
}

// It's too tall for a crane, and a pair finds a leaf in its way at every joint.
export function dotWithNoRoom() {
  const dot = grown(seedling("dot"), Array(8).fill(post))
  return { ...dot, pieces: [...dot.pieces, piece("leaf", [8, 1], [7, 2])] }
}

// It's your turn, by default the fourth of the round, and you hold tiles for all of your plants.
export function position(plants, { sun = "noon", round = 2, turn = 4, stem = "knee" } = {}) {
  const yours = plants.filter(({ pot }) => ["pip", "dot", "bea"].includes(pot))
  const game = {
    sill: { plants, sun },
    round,
    turns_taken: turn - 1,
    is_harvested: false,
    your_hand: yours.map(({ pot }) => ({ pot, stem, leaf: "pair" })),
    computer_hand: [],
  }

  return { game, level: "hasty" }
}
