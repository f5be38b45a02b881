// Links that carry a whole round in their fragment.
import browser
import router
import widgets/toasts
import ../rules/draft { Draft }
import ../rules/envelope
import ../rules/puzzle { Puzzle }
import ../rules/puzzle_code
import ./game

// The player's own round becomes the answer to their friend's puzzle, so it has to pass.
pub fn code_of(draft: Draft) -> Text? {
  puzzle = try Puzzle.from_round(draft.round, draft.puzzle.required_places)
  envelope.wrap(puzzle_code.write(puzzle))
}

fn puzzle_in(code: Str) -> Puzzle? { puzzle_code.read(try envelope.unwrap(code)) }

pub fn link_to(code: Str) -> Text { "{window.origin}{window.location.pathname}#{code}" }

task open_link {
  restart on router.fragment()

  code = router.fragment()
  if code.is_empty() { return }
  if puzzle_in(code) is some(puzzle) {
    game.lay(:friend, Draft.solved(puzzle))
  } else {
    toasts.show("That link doesn't hold a round. It may have been cut short.", kind: :warning)
  }

  // Otherwise a reload would open it again, over whatever had been drawn since.
  router.replace("#")
}
