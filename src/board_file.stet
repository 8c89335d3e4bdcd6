// Reads and writes the board as JSON.
import json { Json }
import ./board { Board, Peg, Wire }

// What a file says, before its wires have been measured.
data BoardFile { pegs: Map<Text, Peg>, wires: Map<Text, Wire> }

BoardFile is Json { is_saved = true }

// An unknown field is refused, since `encode` would drop it.
pub fn decode(source: [u8]) -> Board {
  claim if succeeds {
    json.decode_strict<BoardFile>(source) returns file
      and identical(result.pegs, file.pegs)
      and identical(result.wires, file.wires)
  }

  BoardFile { pegs, wires } = take json.decode_strict<BoardFile>(source)
  Board(pegs, wires)
}

pub fn encode(board: Board) -> Text {
  claim json.try_decode<BoardFile>(result) == BoardFile { pegs: board.pegs, wires: board.wires }

  json.pretty(json.encode(BoardFile { pegs: board.pegs, wires: board.wires })) + "\n"
}
