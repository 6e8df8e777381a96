// What the grower pays if she sells by the log, and is spared if she takes the lump sum.
import ./rounding { Volume, volume_units_per_m3 }

pub const max_cost = 100_000_000

pub type Cost = Int where 0 <= it <= max_cost
pub type CostKind = felling | sawing | loading | hauling | papers

pub data Costs {
  felling: Cost = 0,  // For each trunk.
  sawing: Cost = 0,   // For each cut.
  loading: Cost = 0,  // For each log that's sold.
  hauling: Cost = 0,  // For each cubic metre that's sold.
  papers: Cost = 0,   // Once for the sale.
}

pub fn Costs.rate(self, kind: CostKind) -> Cost {
  claim if kind == :felling { result == @felling }
  claim if kind == :sawing { result == @sawing }
  claim if kind == :loading { result == @loading }
  claim if kind == :hauling { result == @hauling }
  claim if kind == :papers { result == @papers }

  match kind {
    :felling => @felling
    :sawing => @sawing
    :loading => @loading
    :hauling => @hauling
    :papers => @papers
  }
}

pub fn Costs.set(edit self, kind: CostKind, rate: Cost) {
  claim every other: CostKind {
    @rate(other) == if other == kind { rate } else { (old self).rate(other) }
  }

  match kind {
    :felling => @felling = rate
    :sawing => @sawing = rate
    :loading => @loading = rate
    :hauling => @hauling = rate
    :papers => @papers = rate
  }
}

pub fn Costs.are_any(self) -> Bool {
  claim result == any kind: CostKind { @rate(kind) > 0 }

  self != Costs {}
}

// What it costs to haul one log of this volume, rounded down to the rupiah.
pub fn Costs.hauling_for(self, volume: Volume) -> Int {
  claim result * 10_000 <= @hauling * volume < (result + 1) * 10_000

  @hauling * volume / volume_units_per_m3
}
