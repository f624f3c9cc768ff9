// What a search is asked to find.
import ./chance { Breadth }
import ./counts { Minimum }
import ./index { Index }
import ./ranking { Places }

pub type CombinationSize = Int where 1 <= it <= 4

pub data Goal {
  minimum: Minimum,
  max_size: CombinationSize,
  places: Places,
  // A job counts its combinations once it has this many. It only affects time and memory.
  batch_size: Size = 1 << 17,
  // How many shared circumstances make a branch tangled. It only affects time.
  min_shared: Size = 24,
}

pub fn Goal.breadth(self, index: Index) -> Breadth {
  Breadth { attribute_count: index.attributes.size, max_size: @max_size }
}
