import random
import ./grid { Grid }
import ./plain/kits { subtract }
import ./rechoice { Rechooser }
import ./samples { fresh_wants, lifelike_hospital, random_policy }
import ./trims { Trimmer }

test "after trims and new choices, each opener's lines are what its other trays leave" (seed: Int) {
  var rng = random.new(seed)
  hospital = lifelike_hospital(edit rng, 6, 20)
  var draft = Draft.of_today(hospital, random_policy(edit rng))
  all_needs = Grid.of(hospital.instruments.size, 20, id => hospital.procedures[id].needs)
  var wants = fresh_wants(draft)
  var trimmer = Trimmer.new(draft)
  var rechooser = Rechooser.new(draft, all_needs)
  for _ in 0..3 {
    trimmer.trim(edit draft, edit wants, :costly)
    rechooser.rechoose(edit draft, all_needs)
  }

  for tray, edit own in wants {
    own.refresh(draft, tray)
    expect own.openers.map(opener => ProcedureId(opener.id)) == draft.openers[tray]
    for opener in own.openers {
      var lacking = copy draft.needs(opener.id)
      for other in draft.setups[opener.id].opened {
        if other != tray { lacking = subtract(lacking, draft.shelf.trays[other]) }
      }

      expect own.lines_of(opener) == lacking.lines
      expect opener.supplied == lacking.pieces - subtract(lacking, draft.shelf.trays[tray]).pieces
    }
  }
}
