// The whale's body, which is a mosaic of triangles and semicircles. It's about 500 units long, and
// its belly rests on y = 160.
import ./scatter { piece_left, spread }

const silhouette = "M0 92A92 92 0 0 1 92 0H190C285 0 320 84 392 84A44 44 0 0 0 436 40H468"
  + "A120 120 0 0 1 348 160H68A68 68 0 0 1 0 92Z"

// Each square of the mosaic has two letters, which are the colors of its two triangles.
const mosaic: List<Text> = [
  "ib bi ib bi ib bi ib bi .. .. .. ..",
  "bb bb bb sb bi sb bs ib bi ib bi ib",
  "bb bb bb bs sb ps sb bs sp bs sb bs",
  "cc cp pc cp pc cp pc cp pc cp ps ..",
]

const square = 40

table paint(letter: u8) -> Literal {
  'i'  => "var(--indigo)"
  'b'  => "var(--blue)"
  's'  => "var(--sky)"
  'p'  => "var(--pink)"
  else => "var(--cream)"
}

type Tile { x: Int, y: Int, angle: Int, letter: u8, has_spot: Bool }

// Where the tail joins the trunk.
const tail_root = 8 * square

// The tiles that last longest come first.
const tiles = lay_tiles()
const trunk_tiles = tiles.filter(tile => tile.x < tail_root)
const tail_tiles = tiles.filter(tile => tile.x > tail_root)

fn lay_tiles() -> List<Tile> {
  var laid = List<Tile>()
  for row, line in mosaic {
    for column, pair in line.words().list() {
      if pair == ".." { continue }
      (x, y) = (column * square + square / 2, row * square + square / 2)
      slant = (row + column) % 2
      has_spot = slant == 0 and column > 2 and row < 3
      for half in 0..2 {
        laid.push(Tile { x, y, angle: slant * 90 + half * 180, letter: pair[half], has_spot })
      }
    }
  }

  // The trunk goes raggedly from its back and its rear, so that little is left floating.
  laid.sorted_by(tile => tile.x / 4 - tile.y + (tile.x * 7 + tile.y * 13 + tile.angle) % 53)
}

// `share` is how much of the flesh is left. The oilier the whale, the more of its spots are gold.
pub view Flesh(share: F64, oiliness: F64) {
  <clipPath id="silhouette"><path d={silhouette}/></clipPath>
  <Tail share={share} oiliness={oiliness}/>

  // The back fin's root is the tip of the sixth rib, which outlasts it.
  <Piece x={254} y={46} left={piece_left(0.85, share)}>
    <path d="M-14-32L38-58 40-4-4 4Z" fill="var(--pink)"/>
  </Piece>
  <g clip-path="url(#silhouette)">
    for i, tile in trunk_tiles key i {
      <Piece x={tile.x} y={tile.y} left={piece_left(F64(i) / F64(trunk_tiles.size), share)}>
        <Triangle tile={tile} is_gold={spread(i) < oiliness}/>
      </Piece>
    }
  </g>
  <Piece x={40} y={120} left={piece_left(0.2, share)}>
    <path d="M-34-1H12L26-9 16 4H-32Z" fill="var(--ink)"/>
  </Piece>
  <Piece x={180} y={128} left={piece_left(0.25, share)}>
    <path d="M-30-26A40 40 0 0 0 40 14Z" fill="var(--indigo)"/>
  </Piece>
  <Piece x={84} y={88} left={piece_left(0.3, share)}>
    <path d="M-17-6a17 17 0 0 0 34 0Z" fill="var(--ink)"/>
    <path d="M-12-6.5a12 12 0 0 0 24 0Z" fill="var(--blue)"/>
  </Piece>
}

// The tail has no bones to hold it up, so it can't crumble as the trunk does. The flukes shrink
// into its tip, and then it shrinks in one piece toward the seabed.
view Tail(share: F64, oiliness: F64) {
  <Piece x={tail_root} y={160} left={piece_left(0.65, share)}>
    <g transform="translate({-tail_root} -160)">
      <Piece x={452} y={46} left={piece_left(0.9, share)}>
        <path d="M4 0A36 36 0 0 0-52-46Z" fill="var(--pink)"/>
        <path d="M-4 0A36 36 0 0 1 52-46Z" fill="var(--sky)"/>
        <path d="M-16-5L0-34 16-5Z" fill="var(--indigo)"/>
      </Piece>
      <g clip-path="url(#silhouette)">
        for i, tile in tail_tiles key i {
          <g transform="translate({tile.x} {tile.y})">
            <Triangle tile={tile} is_gold={spread(i) < oiliness}/>
          </g>
        }
      </g>
    </g>
  </Piece>
}

// Shrinks a shape toward its own origin as it's eaten.
view Piece(x: Int, y: Int, left: F64, children: view()) {
  if left > 0.0 {
    <g class="flesh" transform="translate({x} {y}) scale({left})">children()</g>
  }
}

view Triangle(tile: Tile, is_gold: Bool) {
  <g transform="rotate({tile.angle})">
    // It's a little larger than its half of the square, so that no seam shows.
    <path d="M-20.6-20.6H22L-20.6 22Z" fill={paint(tile.letter)}/>
    if tile.has_spot {
      <path d="M-11 11A15.5 15.5 0 0 1 11-11Z" fill={if is_gold { "var(--oil)" } else { "white" }}/>
    }
  </g>
}
