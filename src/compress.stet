// From a pattern to a packed file, and back.
import ./draft
import ./format
import ./helpers { Depth }
import ./marking { Packed }
import ./pattern { Pattern, same_creases_are_equal }
import ./plan { Plan }
import ./search
import ./sheet { Sheet }

// Searches with up to `depth` helpers for each line.
pub fn pack(pattern: Pattern, depth: Depth) -> Packed {
  // Whatever plan was chosen, the file unpacks to the same creases.
  claim unpack(result.file) == pattern

  // Helpers never make the file larger, and nor does searching at all.
  claim is_small_enough(result.file.size, pattern, depth)
  claim if format.encode(outright_plan(pattern)) returns file { result.file.size <= file.size }

  // A greedy search can be led astray by a helper, so it's also run with fewer.
  found = draft.best(search.drafts(pattern, List.filled_by(depth + 1, fewer => Depth(fewer))))

  // The file that stores every crease outright is only written if it wins.
  best = if draft.rank(format.outright_size(pattern.creases), :outright) < found.rank() {
    plan = outright_plan(pattern)
    Packed { file: format.encode(plan), plan }
  } else {
    take found.packed
  }

  check(best, pattern)
  best
}

spec fn is_small_enough(size: Int, pattern: Pattern, depth: Depth) -> Bool {
  searched = search.size_without_helpers(pattern) else return false
  limit = min(searched, format.outright_size_spec(pattern.creases))
  if depth == 0 { size == limit } else { size <= limit }
}

// A file may become the only copy of a design, so it's unpacked once even though this can't fail.
fn check(packed: Packed, pattern: Pattern) {
  proved require packed.has(pattern.creases)
  claim never panics
  claim unpack(packed.file) == pattern

  unpacked = unpack(packed.file) catch _ { panic("a file that was just packed can't be unpacked") }
  proof same_creases_are_equal(unpacked, pattern)
  if unpacked != pattern { panic("a file that was just packed has the wrong creases") }
}

// No file is larger than the one that `--helpers 0` gives.
pub proof fn helpers_never_cost(pattern: Pattern, depth: Depth) {
  claim if pack(pattern, depth) returns helped and pack(pattern, 0) returns plain {
    helped.file.size <= plain.file.size
  }
}

pub fn unpack(file: [u8]) -> Pattern {
  claim never panics
  claim terminates

  format.decode(file).pattern()
}

fn outright_plan(pattern: Pattern) -> Plan {
  claim result.is_outright() and result.outright == pattern.creases

  var plan = Plan(Sheet())
  plan.add_outright(pattern.creases)
  plan
}
