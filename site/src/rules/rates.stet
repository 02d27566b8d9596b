// What the work costs, in CFA francs. The defaults are placeholders for a mason's own prices.
import ./condition { Condition }

pub type Francs = Int
  where 0 <= it <= 10_000_000, "Give a whole number of francs, up to 10 million."

pub table Work | label: Str            | unit: Str  | usual: Francs {
  replaster    | "Replaster"           | "per m²"   | 500
  patch        | "Patch and replaster" | "per m²"   | 2000
  rebuild      | "Rebuild"             | "per m²"   | 7500
  spout        | "Spout work"          | "per job"  | 3000
  slope        | "New roof slope"      | "per roof" | 25_000
  drain        | "Courtyard drain"     | "each"     | 15_000
}

pub table work_for(state: Condition) -> Work? {
  :sound or :unknown => none
  :worn              => :replaster
  :damaged           => :patch
  :failing           => :rebuild
}

pub data Rates { chosen: Map<Work, Francs> = Map() }

pub fn Rates.price(self, work: Work) -> Francs { @chosen.get(work) else work.usual }

// Divides a cost evenly. The odd francs go to the first few.
pub fn split(cost: Int, ways: Int) -> List<Int> {
  require cost >= 0 and ways > 0
  claim result.size == ways and result.sum() == cost
  claim every share in result { cost / ways <= share <= cost / ways + 1 }

  var shares = List<Int>()
  for index in 0..ways {
    invariant shares.sum() == cost / ways * index + min(index, cost % ways)

    shares.push(cost / ways + if index < cost % ways { 1 } else { 0 })
  }

  shares
}

expect split(1000, 3) == [334, 333, 333]
