import random
import ./fixtures { board_of, cheapest_folds }
import ./plain/landmarks as plain
import ./samples

fn landmarks_of(sheet: Sheet) -> Landmarks {
  var board = Board([]), landmarks = Landmarks(board)
  for index, step in sheet.steps {
    (id, at) = (edge_count + index, board.add(step))
    var fresh = List<LineId>()
    for start, entry in board.atlas.crossings.rows[at] {
      if entry.is_repeat() { continue }
      junction = board.junction(at, start)
      if junction.next > 0 {
        landmarks.rename(sheet, junction, id)
      } else {
        fresh.push(id_of(junction.best))
      }
    }

    for dot in landmarks.add(sheet, id, fresh) { expect dot.w <= (sheet.point(dot.spot)?.w else 0) }
  }

  landmarks
}

test "the prints find the plain search's pair, which is as cheap as trying every pair finds" {
  (folds, seed) = each((0, 0), (2, 1), (4, 2), (6, 3), (6, 4), (9, 5), (14, 6))
  var rng = random.new(seed)
  sheet = samples.random_sheet(edit rng, folds)
  (landmarks, expected, count) = (landmarks_of(sheet), plain.Landmarks.of(sheet), sheet.lines.size)
  for target, bits in cheapest_folds(sheet, fold => fold is :point_onto_point(_, _)) {
    board = board_of(sheet, [target])
    offer = landmarks.best_pair(board, 4, Prices(count), bits) else panic("there is a pair")
    expect offer.bits == bits and sheet.line_from(:fold(offer.fold)) == target
    expect offer.fold == expected.best_pair(target, 0, count)?.fold
    expect landmarks.best_pair(board, 4, Prices(count), 99) == offer
  }
}
