  ANYWHERE DOWN THE ROAD, 4 January 2027

  A fellow traveler sets down a pack beside you, and hands you a marker and
  a piece of cardboard. You can say help or quit at any time.

  Where do you hope to get to? It can be as far off as you like.

  That's on the map, and it's a long way. Drivers stop more for a nearer
  town.

  What's a stop on the way to "Gig"? Look for one that takes a few minutes.

  (Write it, or say did if you've arrived. Enter leaves it.)

  How long would that take?
    1  a few minutes
    2  about an hour
    3  most of a day
    4  days or weeks

  What kind of step is it? Press Enter if it's none of these.
    1  making something
    2  learning something
    3  asking someone
    4  practicing
    5  arranging things

  That's on the map as stop 2.

  Your sign for tomorrow:

      +----------+
      |   SONG   |
      +----------+

  That's a few minutes of practicing, on the way to "Gig".

  (map, story, help or quit)

  What's a stop on the way to "Song"? Look for one that takes a few minutes.

  (Write it, or say road for another road, reword or did. Enter leaves it.)

  How long would that take?
    1  a few minutes
    2  about an hour
    3  most of a day
    4  days or weeks

  What kind of step is it? Press Enter if it's none of these.
    1  making something
    2  learning something
    3  asking someone
    4  practicing
    5  arranging things

  That's on the map as stop 3.

  Your sign for tomorrow:

      +------------+
      |   SCALES   |
      +------------+

  That's a few minutes of practicing, on the way to "Gig".

  (map, story, help or quit)

  "Gig" is let go, with any stops that were still to come on the way to it.

  Where do you hope to get to? It can be as far off as you like.

  "Scales" is on the way to "Gig". Say reopen 1 first.

  Where do you hope to get to? It can be as far off as you like.

  "Gig" is back on the map.

  Your sign for tomorrow:

      +---------+
      |   GIG   |
      +---------+

  That's the destination itself.

  (map, story, help or quit)

  "Song" is back on the map.

  Your sign for tomorrow:

      +----------+
      |   SONG   |
      +----------+

  That's a few minutes of practicing, on the way to "Gig".

  (map, story, help or quit)

  Hop in! "Song" is behind you.

  What's a stop on the way to "Gig"? Look for one that takes about an hour.
  Lately, practicing gets you rides.

  (Write it, or say did if you've arrived. Enter leaves it.)

  "Scales" is on the way to "Song", which you've reached, so it stays
  closed.

  What's a stop on the way to "Gig"? Look for one that takes about an hour.
  Lately, practicing gets you rides.

  (Write it, or say did if you've arrived. Enter leaves it.)

  THE MAP. Each stop is on the way to the one that it's indented under.

  [ ] 1. Gig
    [x] 2. Song
      [.] 3. Scales

  [>] on the sign, [x] reached, [-] dropped, [.] no longer needed

  What's a stop on the way to "Gig"? Look for one that takes about an hour.
  Lately, practicing gets you rides.

  (Write it, or say did if you've arrived. Enter leaves it.)

  Your sign for tomorrow:

      +---------+
      |   GIG   |
      +---------+

  That's the destination itself.

  See you down the road.

