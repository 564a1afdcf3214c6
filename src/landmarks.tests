import random
import ./fixtures { cheapest_folds }
import ./samples

test "the fingerprints find as cheap a pair as trying every pair does" {
  (folds, seed) = each((0, 0), (2, 1), (4, 2), (6, 3), (6, 4), (9, 5), (14, 6))
  var rng = random.new(seed)
  sheet = samples.random_sheet(edit rng, folds)
  landmarks = Landmarks.of(sheet)
  for target, bits in cheapest_folds(sheet, fold => fold is :point_onto_point(_, _)) {
    offer = landmarks.best_pair(target, 0, sheet.lines.size) else panic("there is a pair")
    expect offer.bits == bits and sheet.line_from(:fold(offer.fold)) == target
  }
}

test "an inverse undoes a multiplication" (number: Residue) {
  if number > 0 { expect times(number, inverse(number)) == 1 }
}
