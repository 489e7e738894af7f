  ANYWHERE DOWN THE ROAD, 4 January 2027

  A fellow traveler sets down a pack beside you, and hands you a marker and
  a piece of cardboard. You can say help or quit at any time.

  Where do you hope to get to? It can be as far off as you like.

  That's on the map, and it's a long way. Drivers stop more for a nearer
  town.

  What's a stop on the way to "Gig"? Look for one that takes a few minutes.

  (Write it, or say did if you've arrived. Enter leaves it.)

  How long would that take?
    1  a few minutes
    2  about an hour
    3  most of a day
    4  days or weeks

  What kind of step is it? Press Enter if it's none of these.
    1  making something
    2  learning something
    3  asking someone
    4  practicing
    5  arranging things

  That's on the map as stop 2.

  Your sign for tomorrow:

      +------------+
      |   SCALES   |
      +------------+

  That's a few minutes of practicing, on the way to "Gig".

  (map, story, help or quit)

  What's a stop on the way to "Gig"? Look for one that takes a few minutes.

  (Write it, or say did if you've arrived. Enter leaves it.)

  How long would that take?
    1  a few minutes
    2  about an hour
    3  most of a day
    4  days or weeks

  What kind of step is it? Press Enter if it's none of these.
    1  making something
    2  learning something
    3  asking someone
    4  practicing
    5  arranging things

  That's on the map as stop 3.

  (map, story, help or quit)

  Hop in! "Chords" is behind you.

  (map, story, help or quit)

  How many rides should "Scales" take in all? Enter leaves it.

  Scratch that.

  (map, story, help or quit)

  THE MAP. Each stop is on the way to the one that it's indented under.

  [ ] 1. Gig
    [>] 2. Scales (a few minutes of practicing)
    [x] 3. Chords

  [>] on the sign, [x] reached, [-] dropped, [.] no longer needed

  (map, story, help or quit)

  Taken back.

  Your sign for tomorrow:

      +------------+
      |   SCALES   |
      +------------+

  That's a few minutes of practicing, on the way to "Gig".

  (map, story, help or quit)

  THE MAP. Each stop is on the way to the one that it's indented under.

  [ ] 1. Gig
    [>] 2. Scales (a few minutes of practicing)
    [ ] 3. Chords (a few minutes of practicing)

  [>] on the sign, [x] reached, [-] dropped, [.] no longer needed

  (map, story, help or quit)

  See you down the road.

  ANYWHERE DOWN THE ROAD, 5 January 2027

  Your sign from 4 January 2027:

      +------------+
      |   SCALES   |
      +------------+

  That's a few minutes of practicing, on the way to "Gig".

  Did you get to "Scales"? Say yes, some if you moved part of the way, or
  no. Press Enter if you'd rather not say.

  Some days the cars all go by. A nearer town often does it.

  What's a stop on the way to "Scales"? Look for one that takes a few
  minutes.

  (Write it, or say road for another road, reword or did. Enter leaves it.)

  Taken back.

  Your sign from 4 January 2027:

      +------------+
      |   SCALES   |
      +------------+

  That's a few minutes of practicing, on the way to "Gig".

  Did you get to "Scales"? Say yes, some if you moved part of the way, or
  no. Press Enter if you'd rather not say.

  Hop in! "Chords" is behind you.

  Did you get to "Scales"? Say yes, some if you moved part of the way, or
  no. Press Enter if you'd rather not say.

  How many rides should "Scales" take in all? Enter leaves it.

  Stop 2 is marked for 30 rides.

  Your sign from 4 January 2027:

      +------------+
      |   SCALES   |
      +------------+

  That's a few minutes of practicing, on the way to "Gig". Ride 1 of 30 is
  next.

  Did you get to "Scales"? Say yes, some if you moved part of the way, or
  no. Press Enter if you'd rather not say.

  Taken back.

  How many rides should "Scales" take in all? Enter leaves it.

  Scratch that.

  Did you get to "Scales"? Say yes, some if you moved part of the way, or
  no. Press Enter if you'd rather not say.

  What should "Scales" say now?

  How long would that take?
    1  a few minutes
    2  about an hour
    3  most of a day
    4  days or weeks

  Scratch that.

  What should "Scales" say now?

  Scratch that.

  Did you get to "Scales"? Say yes, some if you moved part of the way, or
  no. Press Enter if you'd rather not say.

  THE MAP. Each stop is on the way to the one that it's indented under.

  [ ] 1. Gig
    [>] 2. Scales (a few minutes of practicing)
    [x] 3. Chords

  [>] on the sign, [x] reached, [-] dropped, [.] no longer needed

  Did you get to "Scales"? Say yes, some if you moved part of the way, or
  no. Press Enter if you'd rather not say.

  See you down the road.

