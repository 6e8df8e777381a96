// The drawing of a trunk, which is used at every size from a thumbnail to the workbench.
import ../rules/outline
import ../rules/pieces { Piece }
import ../rules/stem { Stem }

const grain_levels = [-0.72, -0.42, -0.12, 0.2, 0.5, 0.76]

// How far along a trunk a place is, for placing things over its picture.
pub fn percent_along(place: Int, wood: Stem) -> F64 { 100.0 * F64(place) / F64(wood.length()) }

pub view Picture(wood: Stem, pieces: [Piece], ...svg) {
  <svg
    class="picture"
    viewBox="0 0 {wood.length()} {outline.height}"
    preserveAspectRatio="none"
    ...
  >
    for index, piece in pieces key index {
      <polygon
        class="piece"
        data-grade={if piece.verdict is :log(log) { log.grade.name } else { "waste" }}
        class.uncut={piece.verdict == :waste(:too_long)}
        points={outline.strip(wood, piece.from, piece.to)}
      />
    }
    <Surface wood={wood}/>
    for index, piece in pieces if index > 0 key index {
      <polygon class="kerf" points={outline.strip(wood, piece.from - piece.sawdust, piece.from)}/>
    }
  </svg>
}

// This is a view of its own so that it isn't worked out again while a cut is dragged.
view Surface(wood: Stem) {
  <polygon class="light" points={outline.strip(wood, 0, wood.length(), upper: -0.8, lower: -0.3)}/>
  <polygon class="shade" points={outline.strip(wood, 0, wood.length(), upper: 0.45)}/>
  for index, level in grain_levels key index {
    <polyline class="grain" points={outline.grain(wood, level)}/>
  }
  for index, defect in wood.defects key index {
    match defect.kind {
      :surface_rot => <polygon class="rot" points={outline.patch(wood, defect, -0.62, 0.36)}/>
      :heart_rot => <polygon class="rot deep" points={outline.patch(wood, defect, 0.0, 0.62)}/>
      :slight_bend | :sharp_bend => {}
    }
  }
}
