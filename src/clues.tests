import random
import ./fixtures { board_of, cheapest_folds }
import ./plain/leads { Leads }
import ./samples

test "a survey finds the plain one's fold, which is as cheap as trying every fold finds" {
  // The largest sheet has enough lines for references to change their code.
  (folds, seed) = each((0, 0), (2, 1), (4, 2), (6, 3), (6, 4), (9, 5), (14, 6))
  var rng = random.new(seed)
  sheet = samples.random_sheet(edit rng, folds)
  for target, bits in cheapest_folds(sheet, fold => fold is not :point_onto_point(_, _)) {
    offer = survey(board_of(sheet, [target]), 4, Prices(sheet.lines.size))
        .best(Prices(sheet.lines.size))
      else panic("there is a fold")
    expect offer.bits == bits and sheet.line_from(:fold(offer.fold)) == target
    expect offer.fold == Leads.survey(sheet, target).best(sheet.lines.size)?.fold
  }
}

test "a line that no fold makes gets no offer" {
  expect survey(Board([fixtures.line("M 0 1/3 1 2/5")]), 4, Prices(4)).best(Prices(4)) is none
}
