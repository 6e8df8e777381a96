import ./fixtures { plain_buyer, sawn_at, usual_costs }

test "logs are numbered across the trunks, and waste gets no number" {
  bill = Bill([sawn_at([200, 405]), sawn_at([]), sawn_at([50, 251])], plain_buyer())
  listed = bill.lines.map(line => "{line.number}: trunk {line.position} from {line.from}")
  expect listed == ["1: trunk 0 from 0", "2: trunk 0 from 201", "3: trunk 2 from 51"]
  expect [0, 1, 2].map(
    position => bill.lines_of(position).map((from, line) => "{from}: {line.number}")
  ) == [["0: 1", "201: 2"], [], ["51: 3"]]
  expect bill.volume() == 1500 + 980 + 1410
  expect bill.price == 900_000 + 196_000 + 846_000
}

test "each cost comes off the logs' total once" {
  terms = Buyer { ..plain_buyer(), costs: usual_costs }
  bill = Bill([sawn_at([200, 405]), sawn_at([]), sawn_at([50, 251, 290])], terms)
  expect bill.charges == [
    Charge { kind: :felling, quantity: 3, rate: 75_000, amount: 225_000 },
    Charge { kind: :sawing, quantity: 5, rate: 10_000, amount: 50_000 },
    Charge { kind: :loading, quantity: 3, rate: 15_000, amount: 45_000 },
    Charge { kind: :hauling, quantity: 3890, rate: 400_000, amount: 155_600 },
    Charge { kind: :papers, quantity: 1, rate: 300_000, amount: 300_000 },
  ]

  expect bill.worth() == 1_942_000 - 775_600
  expect Bill([], terms).worth() == -300_000
}

test "a sale with no trunks is worth nothing" { expect Bill([], plain_buyer()).price == 0 }

expect compare(750, 1000) == :short(250, 75)
expect compare(999_999, 1_000_000) == :short(1, 99)
expect compare(1000, 1000) == :exact
expect compare(1200, 0) == :over(1200)
expect compare(1200, -300) == :over(1500)
