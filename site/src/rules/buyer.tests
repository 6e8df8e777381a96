import ./costs { max_cost }
import ./fixtures { plain_buyer, plain_stem }
import ./rounding { Bark, Rounding }
import ./stem { Defect, Girth, Measurement }

fn grade_of(defects: [Defect], from: Place, to: Place) -> Grade {
  var wood = plain_stem()
  for defect in defects { wood.mark(defect) }
  Grading {}.grade(wood, from, to)
}

test "a log is priced by its thinner end and its rounded length" {
  // The girth at 2.19 m is 98.1 cm, or 31.2 cm across. 0.7854 × 0.31² × 2.1 is 0.1585 m³.
  expect plain_buyer().appraise(plain_stem(), 0, 219) == :log(Log {
    diameter: 31,
    length: 210,
    volume: 1580,
    row: 1,
    grade: :a,
    rate: 6_000_000,
    price: 948_000,
  })
}

test "the thinner end is the lower one where the trunk swells" {
  var wood = plain_stem()
  wood.measure(Measurement { at: 200, girth: 1500 })
  expect plain_buyer().diameter(wood, 0, 200) == 38
}

test "a girth between two measurements is rounded down to the millimetre before the buyer's rounding" {
  var wood = Stem(400, 1400, 1140)
  wood.measure(Measurement { at: 200, girth: 1230 })

  // An even taper gives 122.55 cm at 2.10 m, or 39.009 cm across. 122.5 cm is 38.993 cm across.
  expect wood.girth_at(210) == 1225
  expect plain_buyer().diameter(wood, 0, 210) == 38
}

test "the mean gives a log's volume, and its thinner end still gives its class" {
  // Its ends are 35 and 28 cm, and the dearer class starts at 30. 0.7854 × 0.31² × 2 is 0.1509 m³.
  expect plain_buyer(volume_at: :mean).appraise(plain_stem(), 100, 300) == :log(Log {
    diameter: 28,
    mean: 31,
    length: 200,
    volume: 1500,
    row: 0,
    grade: :a,
    rate: 2_000_000,
    price: 300_000,
  })

  expect plain_buyer(volume_at: :mean).appraise(Stem(200, 1200, 400), 0, 200) == :waste(:too_thin)
}

test "the mean is what a calculator gives from the two ends, whatever lies between them" (
  girths: (Girth, Girth, Girth),
  bark: Bark,
  rule: Rounding,
) {
  var wood = Stem(200, girths.0, girths.2)
  wood.measure(Measurement { at: 100, girth: girths.1 })
  terms = Buyer { ..plain_buyer(), scaling: Scaling { bark, diameter: rule, volume_at: :mean } }
  ends = [girths.0, girths.2].map(girth => F64(girth) / 31.41592653589793 - F64(bark))
  both = ends.sum(end => slowly_rounded(max(end, 0.0), rule))
  expect terms.mean(wood, 0, 200).map(mean => F64(mean)) == slowly_rounded(both / 2.0, rule)
}

fn slowly_rounded(size: F64, rule: Rounding) -> F64 {
  steps = size / F64(rule.step)
  F64(rule.step) * if rule.direction == :down { steps.floor() } else { steps.round() }
}

test "the worst defect decides the grade, whichever was marked first" {
  bend = Defect { kind: :slight_bend, from: 50, to: 100 }
  rot = Defect { kind: :surface_rot, from: 150, to: 160 }
  expect grade_of([bend], 0, 200) == :b
  expect grade_of([bend, rot], 0, 200) == :c
  expect grade_of([rot, bend], 0, 200) == :c
}

test "each kind of defect has its own grade, and choosing one leaves the others" {
  var chosen = Grading { slight_bend: :a, sharp_bend: :b, surface_rot: :c, heart_rot: :rejected }
  expect DefectKind.all.map(kind => chosen.grade_with(kind)) == [:a, :b, :c, :rejected]
  chosen.set(:sharp_bend, :rejected)
  expect chosen
    == Grading { slight_bend: :a, sharp_bend: :rejected, surface_rot: :c, heart_rot: :rejected }
}

test "a defect counts once a centimetre of it is in the log" {
  rot = Defect { kind: :heart_rot, from: 200, to: 250 }
  expect grade_of([rot], 0, 200) == :a
  expect grade_of([rot], 0, 201) == :rejected
  expect grade_of([rot], 249, 400) == :rejected
  expect grade_of([rot], 250, 400) == :a
}

test "each piece that isn't bought says why" {
  var wood = Stem(900, 1200, 300)
  wood.mark(Defect { kind: :heart_rot, from: 0, to: 10 })
  wood.mark(Defect { kind: :sharp_bend, from: 300, to: 310 })
  merchant = plain_buyer()
  expect merchant.appraise(wood, 10, 109) == :waste(:too_short)
  expect merchant.appraise(wood, 10, 170) == :waste(:between_lengths)
  expect merchant.appraise(wood, 10, 310) == :waste(:too_long)
  expect merchant.appraise(wood, 0, 200) == :waste(:defective)
  expect merchant.appraise(wood, 200, 400) == :waste(:no_price)
  expect merchant.appraise(wood, 700, 900) == :waste(:too_thin)
  expect Buyer { prices: PriceTable() }.appraise(wood, 10, 210) == :waste(:no_price)
}

test "a log is sold if its price just covers its loading and hauling, and otherwise left behind" {
  // Hauling its 0.158 m³ comes to Rp 790,000.948, which is rounded down.
  var terms = Buyer { ..plain_buyer(), costs: Costs { loading: 158_000, hauling: 5_000_006 } }
  expect terms.appraise(plain_stem(), 0, 219) == plain_buyer().appraise(plain_stem(), 0, 219)
  terms.costs.loading += 1
  expect terms.appraise(plain_stem(), 0, 219) == :waste(:not_worth_hauling)
}

test "no other cost leaves a log behind, and other waste keeps its own reason" {
  dear = Buyer {
    ..plain_buyer(),
    costs: Costs { felling: max_cost, sawing: max_cost, papers: max_cost },
  }

  expect dear.appraise(plain_stem(), 0, 219).price() == 948_000
  far = Buyer { ..plain_buyer(), costs: Costs { loading: max_cost } }
  expect far.appraise(plain_stem(), 0, 90) == :waste(:too_short)
}
