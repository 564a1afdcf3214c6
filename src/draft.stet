// The files that a pattern could be packed as, and the one rule that chooses among them.
import ./helpers { Depth }
import ./marking { Packed }
import ./pattern { Crease }

// How a file was made. A depth is the most helpers that the search could fold for one line.
pub type Method = searched(Depth) | outright | with_rails(Depth)

pub data Draft { packed: Packed, method: Method }

// A file's size, and then its place in a tie. The lowest rank wins.
pub type Rank = (Size, (Int, Int))

pub fn Draft.rank(self) -> Rank { rank(@packed.file.size, @method) }

pub fn rank(size: Size, method: Method) -> Rank { (size, place_in_a_tie(method)) }

fn place_in_a_tie(method: Method) -> (Int, Int) {
  match method {
    // Folding beats measuring, so the search with the most helpers comes first.
    :searched(depth) => (0, -depth)
    :outright => (1, 0)
    // Rails only change a file if they make it smaller, and so do more helpers for them.
    :with_rails(depth) => (2, depth)
  }
}

pub fn best(take drafts: List<Draft>) -> Draft {
  require drafts.size > 0
  claim any each in old drafts { identical(result, each) }
  claim every each in old drafts { result.packed.file.size <= each.packed.file.size }

  drafts.swap_remove(drafts.find_min_by(each => each.rank()) else never)
}

pub spec fn all_have(drafts: [Draft], creases: [Crease]) -> Bool {
  every each in drafts { each.packed.has(creases) }
}
