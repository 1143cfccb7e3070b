// The whale's bones, which lie inside the body that flesh.stet draws, in the same units.
import ./scatter { between, piece_left, spread }

const rib_count = 8
const vertebra_count = 13

// The skull is a long snout over an open jaw, which has four teeth.
const skull = "M-94-38A150 150 0 0 1 4-74A42 74 0 0 1 44 0H-36L-82-20"
  + "l7-9 6 11 9-9 6 11 9-9 6 11 9-9 6 11L-4-34Z"

// `share` is how much of the bone is left, and `oiliness` is how much of what stands is oil. The
// oil is drawn as a gold core in each bone.
pub view Skeleton(share: F64, oiliness: F64) {
  for rib in 0..rib_count {
    left = piece_left(between(0.3, 1.0, spread(rib)), share)
    if left > 0.0 { <Rib rib={rib} left={left} oiliness={oiliness}/> }
  }
  for vertebra in 0..vertebra_count {
    size = between(1.0, 0.6, F64(vertebra) / F64(vertebra_count))
    <Bone
      shape="M-12 0a12 15 0 0 1 24 0Z M-5-12L5-32 7-10Z"
      x={155 + vertebra * 20 - vertebra * vertebra / 3}
      size={size * piece_left(spread(vertebra + 3), share)}
      oiliness={oiliness}
    />
  }
  <Skull size={min(1.0, share * 2.0).sqrt()} oiliness={oiliness * 0.7}/>
}

// A rib wears down from its tip.
view Rib(rib: Int, left: F64, oiliness: F64) {
  live height = 128 - (rib - 1) * (rib - 1) * 3 / 2
  live arc = "M{155 + rib * 21} 150a{@height * 3 / 4} {@height * 3 / 4} 0 0 0 -6 {-@height}"

  <g class="bone rib" fill="none" stroke-linecap="round" stroke-dasharray="{left} 2">
    <path d={@arc} pathLength="1" stroke="var(--cream)" stroke-width="10"/>
    <path d={@arc} pathLength="1" stroke="var(--oil)" stroke-width={8.0 * oiliness}/>
  </g>
}

view Skull(size: F64, oiliness: F64) {
  <Bone shape={skull} x={104} size={size} oiliness={oiliness}/>
  <path d="M4-46a9 9 0 0 0 18 0Z" transform="translate(104 159) scale({size})" fill="var(--ink)"/>
}

view Bone(shape: Str, x: Int, size: F64, oiliness: F64) {
  if size > 0.0 {
    <g class="bone" transform="translate({x} 159) scale({size})">
      <path d={shape} fill="var(--cream)"/>
      <path d={shape} fill="var(--oil)" transform="scale({oiliness})"/>
    </g>
  }
}
