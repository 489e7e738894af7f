  ANYWHERE DOWN THE ROAD, 4 January 2027

  A fellow traveler sets down a pack beside you, and hands you a marker and
  a piece of cardboard. You can say help or quit at any time.

  Where do you hope to get to? It can be as far off as you like.

  That's on the map, and it's a long way. Drivers stop more for a nearer
  town.

  What's a stop on the way to "Play a gig"? Look for one that takes a few
  minutes.

  (Write it, or say did if you've arrived. Enter leaves it.)

  How long would that take?
    1  a few minutes
    2  about an hour
    3  most of a day
    4  days or weeks

  What kind of step is it? Press Enter if it's none of these.
    1  making something
    2  learning something
    3  asking someone
    4  practicing
    5  arranging things

  That's on the map as stop 2.

  Your sign for tomorrow:

      +---------------------+
      |   PRACTICE SCALES   |
      +---------------------+

  That's a few minutes of practicing, on the way to "Play a gig".

  (map, story, help or quit)

  How many rides should "Practice scales" take in all? Enter leaves it.

  Stop 2 is marked for 10 rides.

  Your sign for tomorrow:

      +---------------------+
      |   PRACTICE SCALES   |
      +---------------------+

  That's a few minutes of practicing, on the way to "Play a gig". Ride 1 of
  10 is next.

  (map, story, help or quit)

  That's ride 1 of 10 to "Practice scales".

  Your sign for tomorrow:

      +---------------------+
      |   PRACTICE SCALES   |
      +---------------------+

  That's a few minutes of practicing, on the way to "Play a gig". Ride 2 of
  10 is next.

  (map, story, help or quit)

  "Play a gig" is let go, with any stops that were still to come on the way
  to it.

  Where do you hope to get to? It can be as far off as you like.

  "Play a gig" is back on the map.

  Your sign for tomorrow:

      +----------------+
      |   PLAY A GIG   |
      +----------------+

  That's the destination itself.

  (map, story, help or quit)

  Taken back.

  Where do you hope to get to? It can be as far off as you like.

  See you down the road.

  ANYWHERE DOWN THE ROAD, 20 January 2027

  Good to see you again. The road has kept, and there's nothing to make up.

  Where do you hope to get to? It can be as far off as you like.

  "Play a gig" is back on the map.

  Your sign for tomorrow:

      +----------------+
      |   PLAY A GIG   |
      +----------------+

  That's the destination itself.

  (map, story, help or quit)

  THE MAP. Each stop is on the way to the one that it's indented under.

  [>] 1. Play a gig
    [.] 2. Practice scales (1 of 10 rides)

  [>] on the sign, [x] reached, [-] dropped, [.] no longer needed

  (map, story, help or quit)

  "Practice scales" is back on the map.

  Your sign for tomorrow:

      +---------------------+
      |   PRACTICE SCALES   |
      +---------------------+

  That's a few minutes of practicing, on the way to "Play a gig". Ride 2 of
  10 is next.

  (map, story, help or quit)

  THE MAP. Each stop is on the way to the one that it's indented under.

  [ ] 1. Play a gig
    [>] 2. Practice scales (a few minutes of practicing; 1 of 10 rides)

  [>] on the sign, [x] reached, [-] dropped, [.] no longer needed

  (map, story, help or quit)

  See you down the road.

  ANYWHERE DOWN THE ROAD, 21 January 2027

  Your sign from 20 January 2027:

      +---------------------+
      |   PRACTICE SCALES   |
      +---------------------+

  That's a few minutes of practicing, on the way to "Play a gig". Ride 2 of
  10 is next.

  Did you get to "Practice scales"? Say yes, some if you moved part of the
  way, or no. Press Enter if you'd rather not say.

  That's ride 2 of 10 to "Practice scales".

  Your sign for tomorrow:

      +---------------------+
      |   PRACTICE SCALES   |
      +---------------------+

  That's a few minutes of practicing, on the way to "Play a gig". Ride 3 of
  10 is next.

  (map, story, help or quit)

  THE ROAD SO FAR

  Week 1, from 4 January 2027: 1 ride

  On Monday you wrote "Play a gig" on a piece of cardboard, and walked out
  to the road. After that the traveler lent you the marker, and you wrote
  "Practice scales". Next you marked "Practice scales" for 10 rides. After
  that you let "Play a gig" go, and the pack was lighter for it. The regular
  run to "Practice scales" gave you 1 ride. The week also had 6 quiet days
  of hills in the distance.

  1 quiet week went by, and the road kept.

  Week 3, from 18 January 2027: 1 ride

  On Wednesday you unfolded the sign for "Play a gig" again. After that you
  unfolded the sign for "Practice scales" again. The regular run to
  "Practice scales" gave you 1 ride. The week also had 2 quiet days of rain
  on a bus shelter.

  In all: 2 rides. The sign now reads "Practice scales".

  (map, story, help or quit)

  See you down the road.

