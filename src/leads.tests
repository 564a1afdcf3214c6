import random
import ./fixtures { cheapest_folds }
import ./samples

test "the search finds a fold as cheap as trying every fold does" {
  // The largest sheet has enough lines for references to change their code.
  (folds, seed) = each((0, 0), (2, 1), (4, 2), (6, 3), (6, 4), (9, 5), (14, 6))
  var rng = random.new(seed)
  sheet = samples.random_sheet(edit rng, folds)
  for target, bits in cheapest_folds(sheet, fold => fold is not :point_onto_point(_, _)) {
    offer = Leads.survey(sheet, target).best(sheet.lines.size) else panic("there is a fold")
    expect offer.bits == bits and sheet.line_from(:fold(offer.fold)) == target
  }
}

test "a line that no fold makes gets no offer" {
  target = sheet.line_along(fixtures.crease("M 0 1/3 1 2/5")) else panic("it fits")
  expect Leads.survey(Sheet(), target).best(4) is none
}
