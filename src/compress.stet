// From a pattern to a packed file, and back.
import ./format
import ./helpers { Depth }
import ./marking { Packed }
import ./pattern { Pattern }
import ./plan { Plan }
import ./search
import ./sheet { Sheet }

// Searches with up to `depth` helpers for each line.
pub fn pack(pattern: Pattern, depth: Depth) -> Packed {
  // Whatever plan was chosen, the file unpacks to the same creases.
  claim unpack(result.file) == pattern

  // Helpers never make the file larger, and nor does searching at all.
  claim search.size_without_helpers(pattern) is some(size)
    and result.file.size <= min(size, format.size_outright(pattern.creases))
    and (depth > 0 or result.file.size == min(size, format.size_outright(pattern.creases)))
  claim if format.encode(outright_plan(pattern)) returns file { result.file.size <= file.size }

  // A greedy search can be led astray by a helper, so it's also run with fewer.
  var best = search.smallest(pattern, List.filled_by(depth + 1, fewer => Depth(fewer)))
  if format.outright_size(pattern.creases) < best.file.size {
    plan = outright_plan(pattern)
    best = Packed { file: format.encode(plan), plan }
  }

  unpacked = unpack(best.file) catch _ { panic("a file that was just packed can't be unpacked") }
  if unpacked != pattern { panic("a file that was just packed has the wrong creases") }
  best
}

pub proof fn helpers_never_cost(pattern: Pattern, depth: Depth) {
  claim if pack(pattern, depth) returns helped and pack(pattern, 0) returns plain {
    helped.file.size <= plain.file.size
  }
}

pub fn unpack(file: [u8]) -> Pattern {
  claim never panics
  claim terminates

  format.decode(file).pattern()
}

fn outright_plan(pattern: Pattern) -> Plan {
  claim result.is_outright() and result.loose == pattern.creases

  var plan = Plan(Sheet())
  plan.add_loose(pattern.creases)
  plan
}
