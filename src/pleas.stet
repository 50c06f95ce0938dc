// What each family says about its petition.
//
// A plea may be read after any earlier results, and an answer after a near miss or a wide one, so
// neither says how large a family is. Nobody reproaches the chair, Wren or a food.
import ./petitions { Petition }

pub table plea(petition: Petition) -> Str {
  :rumbles  => """
    We beg leave to petition for eighteen seats by May, that being the least number that can carry
    our spring report into the chamber without putting it down.
    """
  :brambles => """
    We beg, while summer's at its best, / two berry lunches. Choose the rest.
    """
  :oodles   => """
    We've done a PETITION! It's very long! It says noodles TWICE by November, please! Starting
    NOW!
    """
  :dollops  => """
    We don't like to ask, dear. But the holidays are coming, and it would be nice to be seven at
    table in December. We have seven of the good spoons.
    """
  :pippins  => """
    One hardly likes to mention it, Chair, but the house sits for its portrait in February, and
    the largest family is painted in front. We have already chosen the hats.
    """
  :motes    => """
    (we've got one too. it isn't just for us. could every family have four seats on her birthday?
    it's so that nobody has to sing on their own.)
    """
}

pub table answer(petition: Petition, is_granted: Bool) -> Str {
  :rumbles  | true  => """
    We are almost at a loss for words, and shall now describe the sensation in detail.
    """
  :rumbles  | false => """
    No matter, Chair. We shall bring the report in by chapters, which has the merit of taking
    longer.
    """

  :brambles | true  => "Our thanks, our thanks! Our dream came true. / The very Clerk is slightly blue."
  :brambles | false => "No harm is done. We're happy, Chair. / A poet thrives on wish and air."

  :oodles   | true  => "WE GOT IT! We're going to FRAME the petition! We need a longer wall!"
  :oodles   | false => "That's all right! We loved ASKING! We're using the petition as a slide!"

  :dollops  | true  => "Every one of the good spoons out, dear. We shan't cry. Well, only a little."
  :dollops  | false => "Never you mind, dear. Spoons keep, and there's more elbow room this way."

  :pippins  | true  => "In front? Us? What a complete surprise. Somebody fetch the hats."
  :pippins  | false => "Think nothing of it, Chair. The hats can be seen from any row."

  :motes    | true  => "(oh. everybody's got somebody. thank you. we might even sing.)"
  :motes    | false => "(that's all right. we'll go and stand next to whoever needs it.)"
}
