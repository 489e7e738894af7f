  ANYWHERE DOWN THE ROAD, 4 January 2027

  A fellow traveler sets down a pack beside you, and hands you a marker and
  a piece of cardboard. You can say help or quit at any time.

  Where do you hope to get to? It can be as far off as you like.

  That's on the map, and it's a long way. Drivers stop more for a nearer
  town.

  What's a stop on the way to "Greek"? Look for one that takes a few
  minutes.

  (Write it, or say did if you've arrived. Enter leaves it.)

  How long would that take?
    1  a few minutes
    2  about an hour
    3  most of a day
    4  days or weeks

  What kind of step is it? Press Enter if it's none of these.
    1  making something
    2  learning something
    3  asking someone
    4  practicing
    5  arranging things

  That's on the map as stop 2.

  Your sign for tomorrow:

      +----------+
      |   ΩΙΔΗ   |
      +----------+

  That's most of a day of learning something, on the way to "Greek".

  (map, story, help or quit)

  See you down the road.

  ANYWHERE DOWN THE ROAD, 5 January 2027

  Your sign from 4 January 2027:

      +----------+
      |   ΩΙΔΗ   |
      +----------+

  That's most of a day of learning something, on the way to "Greek".

  Did you get to "ΩΙΔΗ"? Say yes, some if you moved part of the way, or no.
  Press Enter if you'd rather not say.

  What should "ΩΙΔΗ" say now?

  How long would that take?
    1  a few minutes
    2  about an hour
    3  most of a day
    4  days or weeks

  What kind of step is it? Press Enter if it's none of these.
    1  making something
    2  learning something
    3  asking someone
    4  practicing
    5  arranging things

  Stop 2 now reads "ᾠδή".

  Your sign from 4 January 2027:

      +----------+
      |   ὨΙΔΉ   |
      +----------+

  That's most of a day of learning something, on the way to "Greek".

  Did you get to "ᾠδή"? Say yes, some if you moved part of the way, or no.
  Press Enter if you'd rather not say.

  Some days the cars all go by. A nearer town often does it.

  What's a stop on the way to "ᾠδή"? Look for one that takes about an hour.

  (Write it, or say road for another road, reword or did. Enter leaves it.)

  Your sign for tomorrow:

      +----------+
      |   ὨΙΔΉ   |
      +----------+

  That's most of a day of learning something, on the way to "Greek".

  (map, story, help or quit)

  See you down the road.

