  ANYWHERE DOWN THE ROAD, 4 January 2027

  A fellow traveler sets down a pack beside you, and hands you a marker and
  a piece of cardboard. You can say help or quit at any time.

  Where do you hope to get to? It can be as far off as you like.

  That's on the map, and it's a long way. Drivers stop more for a nearer
  town.

  What's a stop on the way to "Reopen the bakery"? Look for one that takes a
  few minutes.

  (Write it, or say did if you've arrived. Enter leaves it.)

  How long would that take?
    1  a few minutes
    2  about an hour
    3  most of a day
    4  days or weeks

  What kind of step is it? Press Enter if it's none of these.
    1  making something
    2  learning something
    3  asking someone
    4  practicing
    5  arranging things

  That's on the map as stop 2.

  Your sign for tomorrow:

      +-------------------+
      |   BAKE ONE LOAF   |
      +-------------------+

  That's about an hour of making something, on the way to "Reopen the
  bakery".

  (map, story, help or quit)

  What could you do in place of "Bake one loaf"? Look for one that takes a
  few minutes.

  How long would that take?
    1  a few minutes
    2  about an hour
    3  most of a day
    4  days or weeks

  What kind of step is it? Press Enter if it's none of these.
    1  making something
    2  learning something
    3  asking someone
    4  practicing
    5  arranging things

  Another road it is. That's on the map as stop 3.

  Your sign for tomorrow:

      +------------------+
      |   CALL A BAKER   |
      +------------------+

  That's a few minutes of asking someone, on the way to "Reopen the bakery".

  (map, story, help or quit)

  "Call a baker" is still ahead.

  (map, story, help or quit)

  Which stop? Say map to see their numbers.

  (map, story, help or quit)

  See you down the road.

  ANYWHERE DOWN THE ROAD, 5 January 2027

  Your sign from 4 January 2027:

      +------------------+
      |   CALL A BAKER   |
      +------------------+

  That's a few minutes of asking someone, on the way to "Reopen the bakery".

  Did you get to "Call a baker"? Say yes, some if you moved part of the way,
  or no. Press Enter if you'd rather not say.

  "Call a baker" is still ahead.

  Did you get to "Call a baker"? Say yes, some if you moved part of the way,
  or no. Press Enter if you'd rather not say.

  "Bake one loaf" is back on the map.

  Your sign for tomorrow:

      +-------------------+
      |   BAKE ONE LOAF   |
      +-------------------+

  That's about an hour of making something, on the way to "Reopen the
  bakery".

  (map, story, help or quit)

  There's nothing to ask about until tomorrow. If you've finished a stop,
  say did.

  (map, story, help or quit)

  THE MAP. Each stop is on the way to the one that it's indented under.

  [ ] 1. Reopen the bakery
    [>] 2. Bake one loaf (about an hour of making something)
    [ ] 3. Call a baker (a few minutes of asking someone)

  [>] on the sign, [x] reached, [-] dropped, [.] no longer needed

  (map, story, help or quit)

  See you down the road.

  ANYWHERE DOWN THE ROAD, 6 January 2027

  Your sign from 5 January 2027:

      +-------------------+
      |   BAKE ONE LOAF   |
      +-------------------+

  That's about an hour of making something, on the way to "Reopen the
  bakery".

  Did you get to "Bake one loaf"? Say yes, some if you moved part of the
  way, or no. Press Enter if you'd rather not say.

  That's a ride! "Bake one loaf" is behind you.

  Your sign for tomorrow:

      +------------------+
      |   CALL A BAKER   |
      +------------------+

  That's a few minutes of asking someone, on the way to "Reopen the bakery".

  (map, story, help or quit)

  "Bake one loaf" is already behind you.

  (map, story, help or quit)

  See you down the road.

  THE ROAD SO FAR

  Week 1, from 4 January 2027: 1 ride

  On Monday you wrote "Reopen the bakery" on a piece of cardboard, and
  walked out to the road. After that the traveler lent you the marker, and
  you wrote "Bake one loaf". Next you folded up the sign for "Bake one
  loaf". Then you found another road, by way of "Call a baker". On Tuesday
  you unfolded the sign for "Bake one loaf" again. On Wednesday a nurse
  coming off shift dropped you at "Bake one loaf".

  In all: 1 ride. The sign now reads "Call a baker".

