// A made-up block, which shows a first visitor most of what a survey can find.
import ./condition { Grade }
import ./face { Crack, Entry, Material }
import ./geometry { Outline, Spot }
import ./height { Height }
import ./house { House, Slope, Spout }
import ./survey { Pair, Plot, Survey, Use }
import ./walls

pub const example_name = "Example block"

pub fn example_block() -> Survey {
  var block = Survey(example_name)
  lay_out(edit block) catch _ { panic("the example's plots overlap") }
  for _, wall in walls.find_walls(block) {
    for stretch in wall.stretches() {
      beyond = stretch.beyond else panic("the example has no undrawn ground")
      for entry in entries_for(block.name_of(stretch.owner), block.name_of(beyond)) {
        block.enter(stretch.owner, stretch.span, entry)
      }
    }
  }

  block.set_shared(Pair(named(block, "Kontao").id, named(block, "Tapo").id), false)
  block.set_remarks(named(block, "Nientao").id, "The east rooms are locked until market day.")
  block
}

fn lay_out(edit block: Survey) {
  plots: List<(Text, Int, Int, Int, Int, Use)> = [
    ("Maïga", 0, 0, 10, 9, roofed(6.2, :south, [2, 7])),
    ("Touré", 10, 0, 11, 6, roofed(3.2, :north, [2, 8])),
    ("Cissé", 21, 0, 11, 8, roofed(3.6, :south, [9])),
    ("Nientao", 10, 6, 11, 8, roofed(5.6, :south, [8])),
    ("Diarra", 21, 8, 6, 7, roofed(3.0, :east, [5])),
    ("Traoré", 0, 14, 12, 8, roofed(3.0, :south, [3], spout: :broken)),
    ("Kontao", 12, 14, 9, 8, roofed(4.0, :west, [5])),
    ("Tapo", 21, 15, 11, 7, roofed(3.4, :south, [7])),
    ("Well court", 0, 9, 10, 5, :courtyard(true)),
    ("Goat yard", 27, 8, 5, 7, :courtyard(false)),
    ("Mosque Street", -3, -4, 38, 4, :street),
    ("Market Street", -3, 22, 38, 4, :street),
    ("Potters' Lane", -3, 0, 3, 22, :street),
    ("River Lane", 32, 0, 3, 22, :street),
  ]

  for (name, x, y, width, depth, use) in plots {
    _ = block.add(name, Outline { x, y, width, depth }, use)
  }
}

fn entries_for(name: Str, toward: Str) -> List<Entry> {
  gaping = Crack { meter: 4, width: :gaping, course: :diagonal }
  match (name, toward) {
    ("Touré", "Maïga") => seen(:failing, cracks: [Crack { meter: 1 }, gaping])
    ("Maïga", "Touré") => seen(:worn, cracks: [Crack { meter: 1 }])
    ("Traoré", "Market Street") => seen(:damaged, cracks: [Crack { meter: 4, width: :open }])
    ("Tapo", "Goat yard") => seen(:damaged, cracks: [Crack { meter: 8, course: :horizontal }])
    ("Diarra", "Goat yard") | ("Cissé", "River Lane") => seen(:worn)
    ("Kontao", "Traoré") => seen(:worn, material: :molded_brick)
    ("Nientao", "Diarra") | ("Nientao", "Cissé") => [:not_seen(:no_entry)]
    ("Maïga", "Potters' Lane") => []
    else => seen(:sound)
  }
}

fn named(block: Survey, name: Str) -> Plot {
  block.plots.values().first_where(plot => plot.name == name) else panic("no plot has this name")
}

fn roofed(height: Height, slope: Slope, spouts_at: [Int], spout: Spout = :clear) -> Use {
  var built = House()
  built.set_height(height)
  built.slope = slope
  side = slope.low_side else panic("the example's roofs all slope")
  for meter in spouts_at { built.spouts[Spot { side, meter }] = spout }
  :house(built)
}

fn seen(grade: Grade, cracks: [Crack] = [], material: Material = :round_brick) -> List<Entry> {
  entries: List<Entry> = [:grade(grade), :material(material), :thickness(45)]
  entries + cracks.map(crack => Entry.crack(crack))
}
