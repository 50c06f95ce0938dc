// Wren's year: each sitting's scene, speeches and menu.
//
// Any of this may be read after any earlier results, so it mustn't say how large a family is, or
// which dishes have won.
import ./chamber { Cause }
import ./dishes { Dish }
import ./families { Family }

pub data Sitting {
  heading: Text,
  scene: Text,
  season: Cause? = none,  // This changes the seats before the vote.
  speeches: List<(Family, Text)>,
  menu_stories: List<(Dish, Text)>,  // Each dish on the menu, and what Wren does if it wins.
  ends_earache: Bool = false,
}

pub fn Sitting.month(self) -> Str { @heading.cut(':').0 }

pub fn Sitting.menu(self) -> List<Dish> { @menu_stories.map(((dish, _)) => dish) }

pub fn Sitting.lunch_story(self, winner: Dish) -> Text {
  (_, story) =
    @menu_stories.first_where(((dish, _)) => dish == winner) else panic("winners are on the menu")
  story
}

pub const sittings: List<Sitting> = spring + summer + autumn + winter

const spring: List<Sitting> = [
  Sitting {
    heading: "March: Six and a Day",
    scene: """
      Wren turned six yesterday, and is lying on the kitchen floor to see if it feels any
      different. Far overhead, Mum asks what she would like for lunch. The house comes to order.
      """,
    speeches: [
      (:oodles, "Noodles! They're long! You start eating one and it's STILL GOING!"),
      (:pippins, "Pears, Chair. One likes a lunch that has taken a summer to get ready."),
      (
        :rumbles,
        """
          We favor lentils on nineteen grounds, of which the first is that they take all day to
          digest, and the second, which has four parts, is that so do our speeches.
          """,
      ),
      (:dollops, "We came with her first milk, dear. Failing yogurt, noodles. Nice and soft."),
      (:brambles, "No berries yet on any vine? / Then noodles, which at least can twine."),
      (:motes, "(we were hoping for soup. but noodles sometimes come in some. so, noodles.)"),
    ],
    menu_stories: [
      (:noodles, "She sucks up one so long that it flicks her on the nose."),
      (:pears, "She eats one under the table, and plants the pips in a boot."),
      (:lentils, "She tries to count them, gets to forty-twelve, and eats the evidence."),
    ],
  },
  Sitting {
    heading: "April: Grandpa's Pot",
    scene: """
      It has rained for nine days. Grandpa arrives on the bus with a dented pot of barley soup on
      his knees. At the very back of the chamber, somebody puts up a hand, takes it down, and puts
      it up again.
      """,
    speeches: [
      (
        :motes,
        """
          (sorry. it's only that barley is what we live on. we do the mending, you see. if she were
          ever poorly, ten of us could darn her whole lining. it may never come up.)
          """,
      ),
      (
        :dollops,
        """
          Yogurt for us. But do listen to the little ones, Chair. It took them all winter to work up
          to that.
          """,
      ),
    ],
    menu_stories: [
      (
        :soup,
        """
          "It's got little pillows in," she says. Grandpa has to look out of the window for a bit.
          """,
      ),
      (:noodles, "She and Grandpa race one each. Grandpa is held up by his mustache."),
      (:lentils, "She digs a harbor in them, and sails a crust into it."),
      (:yogurt, "She licks the lid first. There is a proper way to do things."),
    ],
  },
  Sitting {
    heading: "May: The Wobbly Tooth",
    scene: """
      A front tooth has come loose, and Wren has shown it to the postman twice. There is a jar of
      Grandpa's soup in the fridge, labeled WREN, OR ANYBODY.
      """,
    speeches: [
      (:oodles, "You don't even NEED teeth for noodles! We've never had any and look at us!"),
      (:pippins, "A ripe pear, thinly sliced, has never troubled a tooth in its life."),
      (:motes, "(we're anybody.)"),
    ],
    menu_stories: [
      (:soup, "The tooth goes clink on the spoon. She rings Grandpa so that he can hear the gap."),
      (:noodles, "The tooth drops out, and leaves a gap exactly one noodle wide."),
      (:pears, "The tooth comes out in the second slice. She is thrilled, and finishes the pear."),
      (:lentils, "The tooth drops into the bowl. The search takes the whole family."),
    ],
  },
]

const summer: List<Sitting> = [
  Sitting {
    heading: "June: The Allotment",
    scene: """
      Wren is helping at Grandpa's allotment, chiefly by naming the snails. The first strawberries
      are in, and there's a flask in the shed. The nearest noodle is two miles away.
      """,
    speeches: [
      (:brambles, "All winter long we sat and sighed. / The berries come! Now open wide!"),
      (:oodles, "TWO MILES? Right. Fine. We're being brave. Berries, please!"),
    ],
    menu_stories: [
      (:soup, `She drinks it from the lid of the flask and says "Ahh," just as he does.`),
      (:pears, "Grandpa opens a tin with his penknife. She is allowed to drink the juice."),
      (
        :lentils,
        """
          She eats them cold, with mint that she picked herself, sitting in the wheelbarrow.
          """,
      ),
      (:berries, "She picks twenty strawberries. Three of them reach the basket."),
    ],
  },
  Sitting {
    heading: "July: The Raspberry Glut",
    scene: """
      Every raspberry in the county has ripened on the same Tuesday. Neighbors leave them on the
      step and run. Wren has been grazing since breakfast.
      """,
    season: :berry_glut,
    speeches: [
      (:brambles, "Shove up, shove up, and pass the cream! / Our cousins have arrived downstream!"),
      (
        :rumbles,
        """
          While welcoming the new members, several of whom are sitting on us, we would remind the
          house that the raspberry is here for three weeks, whereas the lentil, kept dry, is to all
          practical purposes eternal.
          """,
      ),
    ],
    menu_stories: [
      (:noodles, "She has them cold, in the paddling pool. One gets away and is named Eel."),
      (:pears, "She finds one at the back of the fridge, and cools her forehead on it first."),
      (:lentils, `"In this heat?" says Mum, and then has some too.`),
      (:berries, "She puts one on each finger, and eats the whole choir."),
    ],
  },
  Sitting {
    heading: "August: Camping",
    scene: """
      Grandpa has pitched the tent beside a hedge so heavy with blackberries that Wren is purple
      to the elbows. He is now lighting the stove, and has been for some time.
      """,
    season: :berry_glut,
    speeches: [
      (
        :pippins,
        """
          We do not camp, as a rule. But we understand that there is a pear in the glove box.
          """,
      ),
      (:motes, "(he brought the pot. all this way. it had its own seat belt.)"),
    ],
    menu_stories: [
      (:soup, "It's ready at three. They eat it in the tent, listening to the rain begin."),
      (:pears, "It is warm from the car. She gives the core to a pony, with a flat hand."),
      (:lentils, "They taste of smoke. She asks why they can't be burnt like this at home."),
      (:berries, "She goes back into the hedge. Only her boots can be seen."),
    ],
  },
]

const autumn: List<Sitting> = [
  Sitting {
    heading: "September: The Big Canteen",
    scene: """
      New shoes, new teacher, new peg. This year Wren has to carry her own tray, and say what she
      wants out loud. The queue is moving. The house is asked to hurry.
      """,
    speeches: [
      (
        :dollops,
        """
          Her own tray! It seems only yesterday she was wearing her dinner. Let her have yogurt,
          Chair. It's good to see a face you know.
          """,
      ),
      (
        :rumbles,
        """
          We shall be brief. Brevity, as our late great-grandmother observed only this morning, in
          the course of some remarks that we now propose to read in full, is... we are told that we
          mean lentils.
          """,
      ),
    ],
    menu_stories: [
      (
        :noodles,
        """
          So does the girl behind her, who is called Priya. That settles it: best friends.
          """,
      ),
      (:pears, "She gives the sticker to a girl called Priya, who wears it all week."),
      (:lentils, `"My nani makes those," says a girl called Priya, and moves her bag off a chair.`),
      (:yogurt, "The lid sticks. A girl called Priya knows a trick. They both need new jumpers."),
    ],
  },
  Sitting {
    heading: "October: Grandpa's Birthday",
    scene: """
      Grandpa is seventy-four. Wren has helped to bake the cake, and has taken personal charge of
      the bowl. He says that on his birthday people may have lunch in any order they like.
      """,
    season: :cake_batter,
    speeches: [
      (
        :dollops,
        """
          Cake, dear. There's a crumb in it for every bench, and how often can one say that?
          """,
      ),
      (
        :motes,
        """
          (soup first, if it's no trouble. but we do like cake. everyone sings, so nobody looks at
          us.)
          """,
      ),
    ],
    menu_stories: [
      (:soup, "She has stirred it herself, on a chair. He says it's the best present he's had."),
      (:pears, "They're off Grandpa's own tree. She sticks a candle in his."),
      (
        :lentils,
        """
          She arranges hers into a 74. The 4 is backward, and he won't hear of changing it.
          """,
      ),
      (:cake, "She gets the slice that says PY BIR, and helps him with the last thirty candles."),
    ],
  },
  Sitting {
    heading: "November: Priya Comes Over",
    scene: """
      Priya is coming to lunch. Wren has tidied her room by moving everything into the bath. The
      house is in a flutter, for there will be another parliament just across the table.
      """,
    speeches: [
      (
        :pippins,
        """
          A foreign delegation! Pears, naturally. We will not have it said that we don't know how to
          entertain.
          """,
      ),
      (:brambles, "The hedge is bare, the year is late. / Try yogurt: it's a berry's mate."),
    ],
    menu_stories: [
      (:noodles, "They both have noodle mustaches, and are both called Grandpa."),
      (:pears, "They share one. Wren cuts and Priya chooses, so it is cut very, very carefully."),
      (:lentils, "Priya shows her how to scoop them up with bread. Forks are over."),
      (:yogurt, "Priya makes her laugh at just the wrong moment. Some of it does arrive."),
    ],
  },
]

const winter: List<Sitting> = [
  Sitting {
    heading: "December: Everybody's Here",
    scene: """
      The kitchen is full of cousins, and everyone has brought a dish. Wren is a little quiet, and
      keeps tugging at her left ear.
      """,
    speeches: [
      (
        :dollops,
        """
          We know that tug. She had it at two. There'll be medicine by January, Chair, and it will
          take half of every bench. It can't tell us from the earache, poor thing.
          """,
      ),
      (
        :motes,
        """
          (we've got our needles out, just in case. it takes ten of us, counted after lunch on the
          day the medicine ends.)
          """,
      ),
    ],
    menu_stories: [
      (:soup, "Grandpa fills her bowl, feels her forehead, and has a word with Mum."),
      (:noodles, "She eats them on Mum's lap, though she is much too big, and stays there."),
      (:pears, "They're baked, with cinnamon. She falls asleep holding the spoon."),
      (
        :lentils,
        """
          An aunt says that they bring luck for the new year. She has seconds, to be safe.
          """,
      ),
      (:yogurt, "She takes it under the table, where it's quieter, and leans on the dog."),
    ],
  },
  Sitting {
    heading: "January: The Earache",
    scene: """
      It hurt all night. The doctor has a small torch and warm hands, and prescribes a pink
      medicine, which is just what the ear needs. It comes through the chamber like a tide.
      Afterward there is a good deal of room.
      """,
    season: :medicine,
    speeches: [
      (:oodles, "It's very echoey. We don't feel like shouting. Noodles, if she's up to it."),
      (:rumbles, "Pears. That is the whole speech."),
      (
        :dollops,
        """
          Chins up, all of you. It's making her better, and that's what we'd have voted for.
          """,
      ),
    ],
    menu_stories: [
      (:soup, "Grandpa has come on the first bus. He holds the bowl, and she holds his sleeve."),
      (:noodles, "She has them plain, on the sofa, one at a time."),
      (
        :pears,
        """
          Mum stews them, and does the airplane. Wren is too old for it, and asks for it again.
          """,
      ),
      (:yogurt, "It's cool, and needs no chewing. She manages the whole pot."),
    ],
  },
  Sitting {
    heading: "Late January: The Last Spoonful",
    scene: """
      The ear is better, and the bottle is empty. But the tide has left the chamber's lining
      threadbare, and Wren says that her tummy feels like a Sunday. She will mend, whatever is
      decided. The question is who gets to help.
      """,
    speeches: [
      (
        :pippins,
        """
          We shall vote for pears, as one does. But barley is our second choice, Chair, should
          anyone wish to make use of that.
          """,
      ),
      (
        :motes,
        """
          (it's tonight. if there are ten of us we'll do it. if not, we'll show the others how.)
          """,
      ),
    ],
    menu_stories: [
      (:soup, "She finishes the bowl, and asks if there are any more pillows."),
      (:noodles, "Halfway down the bowl there is a small slurp. Mum looks up and smiles."),
      (:pears, "She eats three slices, and makes the fourth into a smile."),
      (:lentils, "They're cooked very soft. She digs a small harbor, for a small boat."),
    ],
    ends_earache: true,
  },
  Sitting {
    heading: "February: Snow",
    scene: """
      School is shut. Wren has been outside since eight, building a snow Grandpa, and has come in
      as hungry as a wolf. Nobody here has ever heard a lovelier noise.
      """,
    speeches: [
      (:oodles, "SHE'S BACK! WE'RE SHOUTING AGAIN! NOODLES!"),
      (
        :rumbles,
        """
          We find that our voice has returned, and with it the seventeen grounds for lentils that
          were held over from March. Thirdly, they are warm.
          """,
      ),
    ],
    menu_stories: [
      (:noodles, "She saves some for the snow Grandpa's mustache."),
      (:pears, "She eats one in her mittens, along with a certain amount of mitten."),
      (:lentils, "She has two bowls, steaming gently, and goes straight back out."),
      (
        :yogurt,
        """
          She stands it in the snow for ten minutes, and announces that she has invented ice cream.
          """,
      ),
    ],
  },
  Sitting {
    heading: "March Again: Seven",
    scene: """
      Wren is seven at teatime. There will be candles then, whatever happens now, and she has
      already seen to the bowl. Grandpa has brought the pot, with a bow on it. This is the last
      lunch of six.
      """,
    season: :cake_batter,
    speeches: [
      (
        :pippins,
        """
          It has been a well-conducted year, Chair. We noticed what you did with the order. We
          always noticed.
          """,
      ),
      (:brambles, "One lunch is left of being six. / Go on, then, Chair. Perform your tricks."),
      (:motes, "(we don't mind what wins. well. soup. but we don't mind.)"),
    ],
    menu_stories: [
      (:soup, `"Of all the things you could have had," says Grandpa, and blows his nose.`),
      (:noodles, "Long ones, for a long life. She has to stand on her chair to find the end."),
      (:pears, "She saves the pips. She has plans for an orchard, now that she's older."),
      (:lentils, "She counts them to a hundred without a slip, and then gets a bigger spoon."),
      (:cake, "It's shaped like a snail. She has the first slice early, to check it."),
    ],
  },
]
