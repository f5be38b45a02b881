// The table itself: a ring for each pitch, and a spoke for each beat.
import ../drawing/geometry { Spot, cloth_radius, on_spoke, ring_gap, ring_radius, table_radius }
import ../rules/scale { Scale, pitches }

pub view Cloth(beats: Int) {
  <defs>
    <radialGradient id="linen">
      <stop offset="0.2" stop-color="#fffaec"/>
      <stop offset="1" stop-color="#f0e1c1"/>
    </radialGradient>
    <linearGradient id="oak" x2="1" y2="1">
      <stop offset="0" stop-color="#94602f"/>
      <stop offset="1" stop-color="#5e3719"/>
    </linearGradient>
  </defs>
  <circle class="shadow" cy="12" r={table_radius + 4.0}/>
  <circle class="rim" fill="url(#oak)" r={table_radius}/>
  <circle class="linen" fill="url(#linen)" r={cloth_radius}/>
  for pitch in pitches {
    if pitch % 2 == 0 {
      <circle class="band" r={ring_radius(pitch)} stroke-width={ring_gap}/>
    }
    <circle class="ring" r={ring_radius(pitch)}/>
  }
  for beat in 0..beats { <Spoke beat={beat} beats={beats}/> }
}

// These go over the threads. All the halos come first, so that none covers a neighboring name.
pub view RingNames(beats: Int, scale: Scale) {
  for is_halo in [true, false] {
    <g class="ring-names" aria-hidden={is_halo}>
      for pitch in pitches {
        at = Spot { beat: -0.5, radius: ring_radius(pitch) }.point(beats)
        <text class={if is_halo { "halo" } else { "ring-name" }} x={at.x} y={at.y}>
          {scale.syllable(pitch).name}
        </text>
      }
    </g>
  }
}

view Spoke(beat: Int, beats: Int) {
  inner = on_spoke(beat, beats, ring_radius(0) - ring_gap / 2.0)
  on_rim = on_spoke(beat, beats, (cloth_radius + table_radius) / 2.0)

  <path class="spoke" d="M {inner.svg()} {on_spoke(beat, beats, cloth_radius).svg()}"/>
  <text class="beat-number" x={on_rim.x} y={on_rim.y}>"{beat + 1}"</text>
}
