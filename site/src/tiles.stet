// A prototype has the same letter and color wherever it's shown.
import ../../share/square
import ../../share/square { Index, Side }

pub view Tile(prototype: Index, is_large: Bool = false) {
  <span class="tile tile-{prototype}" class.large={is_large}>{square.letter(prototype)}</span>
}

pub view TileRow(prototypes: [Index], is_large: Bool = false) {
  <span class="tiles">
    for prototype in prototypes { <Tile prototype={prototype} is_large={is_large}/> }
  </span>
}

// The whole square, with an order on each line.
pub view Square(side: Side, is_large: Bool = false) {
  <ol class="square" aria-label="Orders">
    for order in 0..side {
      <li><TileRow prototypes={square.sequence(side, order)} is_large={is_large}/></li>
    }
  </ol>
}
