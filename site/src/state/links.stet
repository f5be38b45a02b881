// Links that carry a whole round. A link is the whole address, and its fragment is the part after
// the "#", which has the puzzle's code in an envelope.
import browser
import router
import widgets/toasts
import ../rules/draft { Draft }
import ../rules/envelope
import ../rules/puzzle { Puzzle }
import ../rules/puzzle_code
import ./game

// The player's own round becomes the answer to their friend's puzzle, so it has to pass.
pub fn fragment_of(draft: Draft) -> Text? {
  puzzle = try Puzzle.from_round(draft.round, draft.puzzle.required_places)
  envelope.wrap(puzzle_code.write(puzzle))
}

fn puzzle_in(fragment: Str) -> Puzzle? { puzzle_code.read(try envelope.unwrap(fragment)) }

pub fn link_to(fragment: Str) -> Text { "{window.origin}{window.location.pathname}#{fragment}" }

task open_link {
  restart on router.fragment()

  fragment = router.fragment()
  if fragment.is_empty() { return }
  if puzzle_in(fragment) is some(puzzle) {
    game.lay(:friend, Draft.solved(puzzle))
  } else {
    toasts.show("That link doesn't hold a round. It may have been cut short.", kind: :warning)
  }

  // Otherwise a reload would open it again, over whatever had been drawn since.
  router.replace("#")
}
