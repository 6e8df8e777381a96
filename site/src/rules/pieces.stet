// The pieces that a trunk falls into when it's sawn at its marks.
import ./buyer { Buyer, Verdict }
import ./costs { CostKind, Costs }
import ./stem { Place, Stem }
import ./trunk { Trunk, are_cuts_of }

// `sawdust` is the wood that the saw took just below this piece.
pub data Piece { sawdust: Place, from: Place, to: Place, verdict: Verdict } where from <= to

pub fn Piece.length(self) -> Place { @to - @from }
pub fn Piece.price(self) -> Int { @verdict.price() }
pub fn Piece.is_log(self) -> Bool { @verdict is :log(_) }

pub fn Piece.hauling(self, costs: Costs) -> Int {
  if @verdict is :log(log) { costs.hauling_for(log.volume) } else { 0 }
}

// What the piece leaves her once it's loaded and hauled.
pub fn Piece.margin(self, costs: Costs) -> Int {
  if @is_log() { @price() - costs.loading - @hauling(costs) } else { 0 }
}

// The claims about sums all call those five, so this says what they have to mean.
pub proof fn only_logs_are_paid(piece: Piece, costs: Costs) {
  claim piece.from + piece.length() == piece.to
  claim match piece.verdict {
    :log(log) => piece.is_log() and piece.price() == log.price
    :waste(_) => not piece.is_log() and piece.price() == 0
  }

  claim match piece.verdict {
    :log(log) => piece.hauling(costs) == costs.hauling * log.volume / 10_000
      and piece.margin(costs) == log.price - costs.loading - piece.hauling(costs)
    :waste(_) => piece.hauling(costs) == 0 and piece.margin(costs) == 0
  }
}

// The saw takes its width from above a mark. The butt was cut when the tree was felled, so nothing
// is lost there.
pub fn piece_between(wood: Stem, terms: Buyer, mark: Place, next_mark: Place) -> Piece {
  require mark < next_mark <= wood.length()
  claim result.from == mark + result.sawdust and result.to == next_mark
  claim result.sawdust == if mark == 0 { 0 } else { min(terms.kerf, next_mark - mark) }
  claim result.verdict == terms.appraise(wood, result.from, result.to)

  from = if mark == 0 { 0 } else { min(mark + terms.kerf, next_mark) }
  Piece {
    sawdust: from - mark,
    from,
    to: next_mark,
    verdict: terms.appraise(wood, from, next_mark),
  }
}

// What the wood up to `top` leaves her after costs, when it's sawn at these cuts.
pub spec fn worth(wood: Stem, terms: Buyer, cuts: [Place], top: Place) -> Int {
  require 0 < top <= wood.length() and are_cuts_of(cuts, top)

  costs = terms.costs
  last = cuts.last() else return piece_between(wood, terms, 0, top).margin(costs) - costs.felling
  worth(wood, terms, cuts[..cuts.size - 1], last)
    - costs.sawing
    + piece_between(wood, terms, last, top).margin(costs)
}

pub spec fn trunk_worth(tree: Trunk, terms: Buyer) -> Int {
  worth(tree.wood, terms, tree.cuts, tree.wood.length())
}

// Raising a cost never raises the worth of the same cuts, even where it leaves a log behind.
pub proof fn dearer_is_never_better(
  wood: Stem,
  terms: Buyer,
  dearer: Costs,
  cuts: [Place],
  top: Place,
) {
  require 0 < top <= wood.length() and are_cuts_of(cuts, top)
  require every kind: CostKind { dearer.rate(kind) >= terms.costs.rate(kind) }
  claim worth(wood, Buyer { ..terms, costs: dearer }, cuts, top) <= worth(wood, terms, cuts, top)

  if cuts.last() is some(last) {
    dearer_is_never_better(wood, terms, dearer, cuts[..cuts.size - 1], last)
  }

  dearer_piece_is_never_better(wood, terms, dearer, cuts.last() else 0, top)
}

proof fn dearer_piece_is_never_better(
  wood: Stem,
  terms: Buyer,
  dearer: Costs,
  mark: Place,
  top: Place,
) {
  require mark < top <= wood.length()
  require dearer.loading >= terms.costs.loading and dearer.hauling >= terms.costs.hauling
  claim piece_between(wood, Buyer { ..terms, costs: dearer }, mark, top).margin(dearer)
    <= piece_between(wood, terms, mark, top).margin(terms.costs)
}

pub fn saw(tree: Trunk, terms: Buyer) -> List<Piece> {
  spec marks = [0] + tree.cuts + [tree.wood.length()]

  // There's a piece between each mark and the next, so none overlap and no wood is left out.
  claim result.size == tree.cuts.size + 1
  claim every index, piece in result {
    piece == piece_between(tree.wood, terms, marks[index], marks[index + 1])
  }

  claim result.sum(piece => piece.sawdust + piece.length()) == tree.wood.length()
  claim result.sum(piece => piece.margin(terms.costs))
    == trunk_worth(tree, terms) + terms.costs.felling + terms.costs.sawing * tree.cuts.size

  var pieces = List<Piece>(), mark: Place = 0
  for index, cut in tree.cuts {
    invariant pieces.size == index and mark == if index == 0 { 0 } else { tree.cuts[index - 1] }
    invariant pieces.sum(piece => piece.sawdust + piece.length()) == mark
    invariant pieces.sum(piece => piece.margin(terms.costs))
      == if index == 0 {
        0
      } else {
        worth(tree.wood, terms, tree.cuts[..index - 1], mark)
          + terms.costs.felling
          + terms.costs.sawing * (index - 1)
      }

    pieces.push(piece_between(tree.wood, terms, mark, cut))
    mark = cut
  }

  pieces.push(piece_between(tree.wood, terms, mark, tree.wood.length()))
  pieces
}

// Where a trunk's length goes, in centimetres, what its logs fetch, and what that leaves her
// after costs.
pub data Tally { logs: Int, sawdust: Int, waste: Int, price: Int, worth: Int }

pub fn tally(tree: Trunk, terms: Buyer) -> Tally {
  claim result.logs + result.sawdust + result.waste == tree.wood.length()
  claim result.logs == saw(tree, terms).filter(it => it.is_log()).sum(it => it.length())
  claim result.sawdust == saw(tree, terms).sum(it => it.sawdust)
  claim result.price == saw(tree, terms).sum(it => it.price())

  // Its worth is that price, less its felling, sawing, loading and hauling.
  claim result.worth
    == result.price
      - terms.costs.felling
      - terms.costs.sawing * tree.cuts.size
      - terms.costs.loading * saw(tree, terms).count(it => it.is_log())
      - saw(tree, terms).sum(it => it.hauling(terms.costs))

  claim result.worth == trunk_worth(tree, terms)

  labour = terms.costs.felling + terms.costs.sawing * tree.cuts.size
  var sums = Tally { logs: 0, sawdust: 0, waste: 0, price: 0, worth: -labour }
  pieces = saw(tree, terms)
  for index, piece in pieces {
    invariant sums.logs == pieces[..index].filter(it => it.is_log()).sum(it => it.length())
    invariant sums.logs + sums.sawdust + sums.waste
      == pieces[..index].sum(it => it.sawdust + it.length())

    if piece.is_log() { sums.logs += piece.length() } else { sums.waste += piece.length() }
    sums.sawdust += piece.sawdust
    sums.price += piece.price()
    sums.worth += piece.margin(terms.costs)
  }

  sums
}

// The sawn length of the pieces that count for nothing until they're cut shorter.
pub fn still_to_cut(tree: Trunk, terms: Buyer) -> Int {
  claim result == saw(tree, terms).filter(it => is_overlong(it, terms)).sum(it => it.length())

  pieces = saw(tree, terms)
  prove every piece in pieces {
    (piece.verdict == :waste(:too_long)) == is_overlong(piece, terms)
  }

  pieces.filter(it => it.verdict == :waste(:too_long)).sum(it => it.length())
}

// Whether it's longer than every accepted length, once it's rounded the buyer's way.
spec fn is_overlong(piece: Piece, terms: Buyer) -> Bool {
  bands = terms.prices.bands
  not bands.is_empty() and bands.all(it => terms.scaling.paid_length(piece.length()) > it.longest)
}

pub data Choice { at: Place, margin: Int }

// What the two pieces between a pair of marks would leave her, for each step that could divide
// them. The felling and the sawing are the same wherever the cut goes.
pub fn payoffs(wood: Stem, terms: Buyer, below: Place, above: Place, step: Size) -> List<Choice> {
  require step > 0 and above <= wood.length()

  var choices = List<Choice>()
  for at in (below / step + 1) * step..above by step {
    lower = piece_between(wood, terms, below, at)
    upper = piece_between(wood, terms, at, above)
    choices.push(Choice { at, margin: lower.margin(terms.costs) + upper.margin(terms.costs) })
  }

  choices
}
