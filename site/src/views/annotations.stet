// The rows of labels that run above and below the picture of a trunk, lined up with it.
import locale
import ../rules/bill { Line, TrunkLines }
import ../rules/buyer { Buyer }
import ../rules/outline
import ../rules/pieces { Piece, Tally }
import ../rules/stem { Stem }
import ../wording { cubic_metres, defect_name, grade_name, metres, refusal_reason, rupiah }
import ../words { say }
import ./picture { percent_along }

// A narrow piece shows only as much of its label as fits. The table has the rest.
pub view PieceLabels(wood: Stem, pieces: [Piece], terms: Buyer, lines: TrunkLines) {
  <ol class="piece-labels">
    for index, piece in pieces key index {
      <li
        style.left="{percent_along(piece.from, wood)}%"
        style.width="{percent_along(piece.length(), wood)}%"
      >
        if lines.get(piece.from) is some(line) {
          log = line.log
          <div class="heading">
            <LogNumber line={line}/>
            <span class="class">
              " {terms.prices.classes[log.row].name} · {grade_name(log.grade)}"
            </span>
          </div>
          <div class="sizes">
            "{metres(log.length)} · {cubic_metres(log.volume, terms.scaling)}"
          </div>
          <div class="price">{rupiah(log.price)}</div>
        } else if piece.verdict is :waste(why) {
          <div class="waste">
            {say(if why == :too_long { :still_to_cut } else { :waste })}
          </div>
          <div class="sizes" class.left-behind={why == :not_worth_hauling}>
            "{metres(piece.length())} · {refusal_reason(why)}"
          </div>
        }
      </li>
    }
  </ol>
}

// What a proposal's logs would be. They have no numbers, since they aren't on the list yet.
pub view ProposedLogs(wood: Stem, pieces: [Piece], terms: Buyer) {
  <div class="proposed-logs">
    for index, piece in pieces key index {
      :log(log) = piece.verdict else continue
      <div
        style.left="{percent_along(piece.from, wood)}%"
        style.width="{percent_along(piece.length(), wood)}%"
      >
        <p><b>{terms.prices.classes[log.row].name}</b></p>
        <p><span>{grade_name(log.grade)}</span></p>
        <p><span>{metres(log.length)}</span></p>
        <p><b>{rupiah(log.price)}</b></p>
      </div>
    }
  </div>
}

// Just the numbers, to lay over a small picture.
pub view LogNumbers(wood: Stem, lines: TrunkLines) {
  for _, line in lines {
    <span class="over" style.left="{percent_along((line.from + line.to) / 2, wood)}%">
      <LogNumber line={line}/>
    </span>
  }
}

view LogNumber(line: Line) {
  <span class="log-number" data-grade={line.log.grade.name}>{line.number}</span>
}

pub view DefectLabels(wood: Stem) {
  live rows = outline.label_rows(wood)

  <ul class="defect-labels" style.height="{((@rows.max() else -1) + 1) * 24}px">
    for index, defect in wood.defects key index {
      <li
        data-kind={defect.kind.name}
        style.left="{percent_along(defect.from, wood)}%"
        style.width="{percent_along(defect.to - defect.from, wood)}%"
        style.top="{@rows[index] * 24}px"
      >
        {defect_name(defect.kind)}
      </li>
    }
  </ul>
}

// The girths, each where it was measured.
pub view Tapes(wood: Stem) {
  for measured in wood.measurements key measured.at {
    <span class="tape" style.left="{percent_along(measured.at, wood)}%">
      "{locale.number(F64(measured.girth) / 10.0)} cm"
    </span>
  }
}

pub view Ruler(wood: Stem) {
  live gap = if wood.length() > 2000 { 200 } else { 100 }

  <div class="ruler" aria-hidden="true">
    for place in 0..=wood.length() by @gap {
      <span style.left="{percent_along(place, wood)}%">"{place / 100} m"</span>
    }
  </div>
}

// Shows that nothing is lost or counted twice.
pub view LengthSum(sums: Tally, wood: Stem) {
  <p class="length-sum">
    <span>{say(:logs_length(metres(sums.logs)))}</span>
    " + "
    <span>{say(:sawdust_length(metres(sums.sawdust)))}</span>
    " + "
    <span>{say(:waste_length(metres(sums.waste)))}</span>
    " = "
    <strong>{metres(wood.length())}</strong>
  </p>
}
