import random
import ./fixtures { grid_design }
import ./samples
import ./sheet { Sheet }

// Tries every pair of lines.
fn plain_ways(lines: [Line]) -> Set<Way> {
  var ways = Set<Way>()
  for mirror, m in lines {
    for one, l in lines {
      image = geometry.reflect(l, m) else continue
      other = lines.find(image) else continue
      if one == other or not m.lays(l, image) { continue }
      is_first = geometry.line_onto_line(l, image, false) == m
      onto: Role = if is_first { :onto_other } else { :onto_other_second }
      traced: Role = if is_first { :traced } else { :traced_second }
      ways.add(Way { target: mirror, line: one, other, role: onto })
      ways.add(Way { target: other, line: one, other: mirror, role: traced })
      if geometry.reflect(image, m) == l {
        ways.add(Way { target: one, line: mirror, other, role: :mirror })
      }
    }
  }

  ways
}

test "the links give every way to make a line from two others, however it was added" (seed: u16) {
  var rng = random.new(seed)
  var all = Set.of(samples.random_sheet(edit rng, 60).lines)
  all.extend(grid_design(edit rng, 6, 30).creases.filter_map(crease => sheet.line_along(crease)))
  lines = all.keys()
  var atlas = Atlas.of(lines[..rng.below(lines.size + 1)])
  for id, line in lines { expect atlas.find_or_add(line) == id }

  var to = Set<Way>(), from = Set<Way>()
  for id, links in atlas.links {
    for link in links {
      link.each_way_to(id, way => { to.add(way) })
      link.each_way_from(id, way => { from.add(way) })
    }

    var square = List<Line>()
    atlas.each_square_to(lines[id], other => square.push(lines[other]))
    expect square == lines.filter(other => other.is_square_to(lines[id]))
  }

  expect to == plain_ways(lines) and from == to
}

test "a line and its image have the same class" (seed: u16) {
  var rng = random.new(seed)
  (line, mirror) = (fixtures.random_line(edit rng), fixtures.random_line(edit rng))
  if geometry.reflect(line, mirror) is some(image) { expect class_of(image) == class_of(line) }
}
