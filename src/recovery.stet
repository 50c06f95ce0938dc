// The night on which Wren gets better.
import ./families { Family }
import ./page { Page }
import ./year { motes_to_mend }

pub fn tell(edit page: Page, mender: Family, motes: Int) {
  page.heading("That Night")
  page.paragraph(
    if mender == :motes {
      "The Clerk counts the back bench twice. There are {motes} Motes. {mending(mender)}"
    } else {
      """
        The Motes number {motes}, and it takes {motes_to_mend}. So they do the bravest thing that
        they have ever done, which is to ask for help, and pass their needles to the {mender.title}.
        {mending(mender)}
        """
    }
  )
  page.paragraph(if mender == :motes { quick_recovery } else { slow_recovery })
}

table mending(mender: Family) -> Str {
  :oodles   => """
    The Oodles do it very fast, and then, after a word from the Motes, do it again.
    """
  :pippins  => """
    The Pippins turn out to have been taught embroidery, and add a small border.
    """
  :rumbles  => """
    The Rumbles work until dawn, and to general astonishment, do so in silence.
    """
  :dollops  => """
    The Dollops hum as they go, the same tune that they hummed when she was new.
    """
  :brambles => """
    The Brambles lay it like a hedge, and never once stop to find a rhyme.
    """
  :motes    => """
    They come down the aisle in single file, apologizing, each with a reel of barley thread. They
    have been putting a little by from every bowl of Grandpa's soup. All night there is a sound
    like very small knitting, and the whole house holds the lamps.
    """
}

const quick_recovery = """
  In the morning Wren feels better. She lies still for a moment, to be sure. Then she jumps on the
  bed. "(it was nothing,)" say the Motes, and are carried twice around the chamber.
  """

const slow_recovery = """
  It takes a week, and some of the stitches are on the large side, but they hold. On Saturday Wren
  feels better, and by noon she has been asked to get down off the sofa.
  """
