// From a pattern to a packed file, and back.
import ./format
import ./pattern { Pattern }
import ./plan { Plan }
import ./search
import ./sheet { Sheet }

pub data Packed { file: List<u8>, plan: Plan }

fn Packed.new(take plan: Plan) -> Packed { Packed { file: format.encode(plan), plan } }

pub fn pack(pattern: Pattern) -> Packed {
  // Whatever plan was chosen, the file unpacks to the same creases.
  claim unpack(result.file) == pattern

  searched = Packed(search.plan_for(pattern))
  outright = Packed(outright_plan(pattern))
  best = if searched.file.size <= outright.file.size { searched } else { outright }
  unpacked = unpack(best.file) catch _ { panic("a file that was just packed can't be unpacked") }
  if unpacked != pattern { panic("a file that was just packed has the wrong creases") }
  best
}

pub fn unpack(file: [u8]) -> Pattern { format.decode(file).pattern() }

fn outright_plan(pattern: Pattern) -> Plan {
  var plan = Plan(Sheet())
  for crease in pattern.creases { plan.add_loose(crease) }
  plan
}
