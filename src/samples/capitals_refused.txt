  ANYWHERE DOWN THE ROAD, 9 January 2027

  "Διάβασε" is still ahead, but it won't go back on the sign in those words.

  What's a stop on the way to "Διάβασε"? Look for one that takes a few
  minutes.

  (Write it, or say road for another road, reword or did. Enter leaves it.)

  What should "Kitabı oku" say now?

  Those words have stood by the road twice already. Try different ones.

  What should "Kitabı oku" say now?

  Those words have stood by the road twice already. Try different ones.

  What should "Kitabı oku" say now?

  Those words have stood by the road twice already. Try different ones.

  What should "Kitabı oku" say now?

  How long would that take?
    1  a few minutes
    2  about an hour
    3  most of a day
    4  days or weeks

  What kind of step is it? Press Enter if it's none of these.
    1  making something
    2  learning something
    3  asking someone
    4  practicing
    5  arranging things

  Stop 2 now reads "Kitabı bitir".

  Your sign for tomorrow:

      +------------------+
      |   KITABI BITIR   |
      +------------------+

  That's a few minutes of learning something, on the way to "Gig".

  (map, story, help or quit)

  THE MAP. Each stop is on the way to the one that it's indented under.

  [ ] 1. Gig
    [>] 2. Kitabı bitir (a few minutes of learning something)
    [ ] 3. Διάβασε (a few minutes of learning something; off the sign)

  [>] on the sign, [x] reached, [-] dropped, [.] no longer needed

  (map, story, help or quit)

  See you down the road.

