// Checks on the game's words. They read the source, so they cover lines that few years ever print.
import ./calendar { sittings }
import ./year { motes_to_mend }

const calendar_source: [u8] = embed "calendar.stet"
const clerk_source: [u8] = embed "clerk.stet"
const game_source: [u8] = embed "game.stet"
const guide_source: [u8] = embed "guide.stet"
const letter_source: [u8] = embed "letter.stet"
const lookahead_source: [u8] = embed "lookahead.stet"
const pleas_source: [u8] = embed "pleas.stet"
const reasons_source: [u8] = embed "reasons.stet"
const recovery_source: [u8] = embed "recovery.stet"
const refusals_source: [u8] = embed "refusals.stet"

// This only catches the plainest slips. New prose still has to be read.
const shaming_words = """
  ashamed calories diet disgusting fat fattening fussy greedy gross guilt guilty junk naughty picky
  rotten shame shameful sinful unhealthy unwholesome yuck yucky
  """

const not_letters = ascii_set_where(c => c is not 'a'..='z')

test "no word shames a food, or Wren for eating it" {
  source = each(
    calendar_source, clerk_source, game_source, guide_source, letter_source, lookahead_source,
    pleas_source, reasons_source, recovery_source, refusals_source,
  )
  words = source.utf8_lossy().lower_ascii().split_in(not_letters).map(word => "{word}")
  expect shaming_words.words().filter(word => words.has(word)) == []
}

test "the Motes' speeches give the number that it really takes" {
  expect motes_to_mend == 10
  sitting = sittings[each(1, 9, 11)]
  expect sitting.speeches.any(((family, speech)) => {
    family == :motes and speech.replace("\n", " ").contains(" ten of us")
  })
}
