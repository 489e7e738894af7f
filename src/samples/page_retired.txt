  ANYWHERE DOWN THE ROAD, 4 January 2027

  A fellow traveler sets down a pack beside you, and hands you a marker and
  a piece of cardboard. You can say help or quit at any time.

  Where do you hope to get to? It can be as far off as you like.

  The map is blank so far.

  Where do you hope to get to? It can be as far off as you like.

  I don't know your pace yet. Until you report on a nearer stop, I'll favor
  small steps.

  Where do you hope to get to? It can be as far off as you like.

  There's no story yet. It starts with a sign.

  Where do you hope to get to? It can be as far off as you like.

  There's no sign up.

  Where do you hope to get to? It can be as far off as you like.

  That's on the map, and it's a long way. Drivers stop more for a nearer
  town.

  What's a stop on the way to "Write a novel"? Look for one that takes a few
  minutes.

  (Write it, or say did if you've arrived. Enter leaves it.)

  Put it in a few words for the sign.

  What's a stop on the way to "Write a novel"? Look for one that takes a few
  minutes.

  (Write it, or say did if you've arrived. Enter leaves it.)

  How long would that take?
    1  a few minutes
    2  about an hour
    3  most of a day
    4  days or weeks

  We'll leave that one unwritten.

  Your sign for tomorrow:

      +-------------------+
      |   WRITE A NOVEL   |
      +-------------------+

  That's the destination itself.

  (map, story, help or quit)

  What's a stop on the way to "Write a novel"? Look for one that takes a few
  minutes.

  (Write it, or say did if you've arrived. Enter leaves it.)

  How long would that take?
    1  a few minutes
    2  about an hour
    3  most of a day
    4  days or weeks

  Give me a number, or say skip.

  How long would that take?
    1  a few minutes
    2  about an hour
    3  most of a day
    4  days or weeks

  What kind of step is it? Press Enter if it's none of these.
    1  making something
    2  learning something
    3  asking someone
    4  practicing
    5  arranging things

  Give me one of the numbers.

  What kind of step is it? Press Enter if it's none of these.
    1  making something
    2  learning something
    3  asking someone
    4  practicing
    5  arranging things

  That's on the map as stop 2.

  Your sign for tomorrow:

      +------------------+
      |   WRITE A PAGE   |
      +------------------+

  That's about an hour, on the way to "Write a novel".

  (map, story, help or quit)

  What's a stop on the way to "Write a page"? Look for one that takes a few
  minutes.

  (Write it, or say road for another road, reword or did. Enter leaves it.)

  How long would that take?
    1  a few minutes
    2  about an hour
    3  most of a day
    4  days or weeks

  "Find a pen" was only half written, so it isn't on the map.

  See you down the road.

  ANYWHERE DOWN THE ROAD, 5 January 2027

  Your sign from 4 January 2027:

      +------------------+
      |   WRITE A PAGE   |
      +------------------+

  That's about an hour, on the way to "Write a novel".

  Did you get to "Write a page"? Say yes, some if you moved part of the way,
  or no. Press Enter if you'd rather not say.

  I didn't catch that. Say help to see what I understand.

  Did you get to "Write a page"? Say yes, some if you moved part of the way,
  or no. Press Enter if you'd rather not say.

  There's nothing to take back.

  Did you get to "Write a page"? Say yes, some if you moved part of the way,
  or no. Press Enter if you'd rather not say.

  There's an unfinished stop before "Write a novel". Say map to see it.

  Did you get to "Write a page"? Say yes, some if you moved part of the way,
  or no. Press Enter if you'd rather not say.

  Then we'll just watch the road. Nothing is written down, and the sign
  stays up.

  (map, story, help or quit)

  Nobody stopped for that one. It may just be too far from here.

  What's a stop on the way to "Write a page"? Look for one that takes a few
  minutes.

  (Write it, or say road for another road, reword or did. Enter leaves it.)

  Your sign for tomorrow:

      +------------------+
      |   WRITE A PAGE   |
      +------------------+

  That's about an hour, on the way to "Write a novel".

  (map, story, help or quit)

  See you down the road.

  ANYWHERE DOWN THE ROAD, 6 January 2027

  Your sign from 5 January 2027:

      +------------------+
      |   WRITE A PAGE   |
      +------------------+

  That's about an hour, on the way to "Write a novel".

  Did you get to "Write a page"? Say yes, some if you moved part of the way,
  or no. Press Enter if you'd rather not say.

  That's twice for "Write a page", so I won't hand you those words again.
  It's the sign that needs changing, and not you.

  What's a stop on the way to "Write a page"? Look for one that takes a few
  minutes.

  (Write it, or say road for another road, reword or did. Enter leaves it.)

  "Write a page" has stood by the road twice. Reword it, and it can go back
  up.

  What's a stop on the way to "Write a page"? Look for one that takes a few
  minutes.

  (Write it, or say road for another road, reword or did. Enter leaves it.)

  "Write a page" is let go, with any stops that were still to come on the
  way to it.

  Your sign for tomorrow:

      +-------------------+
      |   WRITE A NOVEL   |
      +-------------------+

  That's the destination itself.

  (map, story, help or quit)

  "Write a page" is back on the map.

  "Write a page" has stood by the road twice. Reword it, and it can go back
  up.

  "Write a page" is still ahead, but it won't go back on the sign in those
  words.

  What's a stop on the way to "Write a page"? Look for one that takes a few
  minutes.

  (Write it, or say road for another road, reword or did. Enter leaves it.)

  There's no sign up.

  (map, story, help or quit)

  THE MAP. Each stop is on the way to the one that it's indented under.

  [ ] 1. Write a novel
    [ ] 2. Write a page (about an hour; off the sign)

  [>] on the sign, [x] reached, [-] dropped, [.] no longer needed

  There's no sign up.

  (map, story, help or quit)

  See you down the road.

