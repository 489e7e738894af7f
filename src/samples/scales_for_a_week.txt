  ANYWHERE DOWN THE ROAD, 4 January 2027

  A fellow traveler sets down a pack beside you, and hands you a marker and
  a piece of cardboard. You can say help or quit at any time.

  Where do you hope to get to? It can be as far off as you like.

  That's on the map, and it's a long way. Drivers stop more for a nearer
  town.

  What's a stop on the way to "Play a gig"? Look for one that takes a few
  minutes.

  (Write it, or say did if you've arrived. Enter leaves it.)

  How long would that take?
    1  a few minutes
    2  about an hour
    3  most of a day
    4  days or weeks

  What kind of step is it? Press Enter if it's none of these.
    1  making something
    2  learning something
    3  asking someone
    4  practicing
    5  arranging things

  That's on the map as stop 2.

  Your sign for tomorrow:

      +---------------------+
      |   PRACTICE SCALES   |
      +---------------------+

  That's a few minutes of practicing, on the way to "Play a gig".

  (map, story, help or quit)

  A destination is reached once. Repeat a stop on the way to it.

  (map, story, help or quit)

  How many rides should "Practice scales" take in all? Enter leaves it.

  Give me a number from 1 to 999, or say skip.

  How many rides should "Practice scales" take in all? Enter leaves it.

  Stop 2 is marked for 5 rides.

  Your sign for tomorrow:

      +---------------------+
      |   PRACTICE SCALES   |
      +---------------------+

  That's a few minutes of practicing, on the way to "Play a gig". Ride 1 of
  5 is next.

  (map, story, help or quit)

  See you down the road.

  ANYWHERE DOWN THE ROAD, 5 January 2027

  Your sign from 4 January 2027:

      +---------------------+
      |   PRACTICE SCALES   |
      +---------------------+

  That's a few minutes of practicing, on the way to "Play a gig". Ride 1 of
  5 is next.

  Did you get to "Practice scales"? Say yes, some if you moved part of the
  way, or no. Press Enter if you'd rather not say.

  How many rides should "Practice scales" take in all? Enter leaves it.

  Stop 2 is marked for 4 rides.

  Your sign from 4 January 2027:

      +---------------------+
      |   PRACTICE SCALES   |
      +---------------------+

  That's a few minutes of practicing, on the way to "Play a gig". Ride 1 of
  4 is next.

  Did you get to "Practice scales"? Say yes, some if you moved part of the
  way, or no. Press Enter if you'd rather not say.

  That's ride 1 of 4 to "Practice scales".

  Your sign for tomorrow:

      +---------------------+
      |   PRACTICE SCALES   |
      +---------------------+

  That's a few minutes of practicing, on the way to "Play a gig". Ride 2 of
  4 is next.

  (map, story, help or quit)

  There's nothing to ask about until tomorrow. If you've finished a stop,
  say did.

  (map, story, help or quit)

  That's ride 2 of 4 to "Practice scales".

  Your sign for tomorrow:

      +---------------------+
      |   PRACTICE SCALES   |
      +---------------------+

  That's a few minutes of practicing, on the way to "Play a gig". Ride 3 of
  4 is next.

  (map, story, help or quit)

  Taken back.

  Your sign for tomorrow:

      +---------------------+
      |   PRACTICE SCALES   |
      +---------------------+

  That's a few minutes of practicing, on the way to "Play a gig". Ride 2 of
  4 is next.

  (map, story, help or quit)

  THE MAP. Each stop is on the way to the one that it's indented under.

  [ ] 1. Play a gig
    [>] 2. Practice scales (a few minutes of practicing; 1 of 4 rides)

  [>] on the sign, [x] reached, [-] dropped, [.] no longer needed

  (map, story, help or quit)

  See you down the road.

  ANYWHERE DOWN THE ROAD, 6 January 2027

  Your sign from 5 January 2027:

      +---------------------+
      |   PRACTICE SCALES   |
      +---------------------+

  That's a few minutes of practicing, on the way to "Play a gig". Ride 2 of
  4 is next.

  Did you get to "Practice scales"? Say yes, some if you moved part of the
  way, or no. Press Enter if you'd rather not say.

  Nobody stopped for that one. It may just be too far from here.

  What's a stop on the way to "Practice scales"? Look for one that takes a
  few minutes.

  (Write it, or say road for another road, reword or did. Enter leaves it.)

  Your sign for tomorrow:

      +---------------------+
      |   PRACTICE SCALES   |
      +---------------------+

  That's a few minutes of practicing, on the way to "Play a gig". Ride 2 of
  4 is next.

  (map, story, help or quit)

  That's ride 2 of 4 to "Practice scales".

  Your sign for tomorrow:

      +---------------------+
      |   PRACTICE SCALES   |
      +---------------------+

  That's a few minutes of practicing, on the way to "Play a gig". Ride 3 of
  4 is next.

  (map, story, help or quit)

  See you down the road.

  ANYWHERE DOWN THE ROAD, 7 January 2027

  Your sign from 6 January 2027:

      +---------------------+
      |   PRACTICE SCALES   |
      +---------------------+

  That's a few minutes of practicing, on the way to "Play a gig". Ride 3 of
  4 is next.

  Did you get to "Practice scales"? Say yes, some if you moved part of the
  way, or no. Press Enter if you'd rather not say.

  How many rides should "Practice scales" take in all? Enter leaves it.

  Did you get to "Practice scales"? Say yes, some if you moved part of the
  way, or no. Press Enter if you'd rather not say.

  No ride, then. Turn the cardboard over, there's room on the back.

  What's a stop on the way to "Practice scales"? Look for one that takes a
  few minutes.

  (Write it, or say road for another road, reword or did. Enter leaves it.)

  Your sign for tomorrow:

      +---------------------+
      |   PRACTICE SCALES   |
      +---------------------+

  That's a few minutes of practicing, on the way to "Play a gig". Ride 3 of
  4 is next.

  (map, story, help or quit)

  See you down the road.

  ANYWHERE DOWN THE ROAD, 8 January 2027

  Your sign from 7 January 2027:

      +---------------------+
      |   PRACTICE SCALES   |
      +---------------------+

  That's a few minutes of practicing, on the way to "Play a gig". Ride 3 of
  4 is next.

  Did you get to "Practice scales"? Say yes, some if you moved part of the
  way, or no. Press Enter if you'd rather not say.

  That's twice for "Practice scales", so I won't hand you those words again.
  It's the sign that needs changing, and not you.

  What's a stop on the way to "Practice scales"? Look for one that takes a
  few minutes.

  (Write it, or say road for another road, reword or did. Enter leaves it.)

  What should "Practice scales" say now?

  How long would that take?
    1  a few minutes
    2  about an hour
    3  most of a day
    4  days or weeks

  What kind of step is it? Press Enter if it's none of these.
    1  making something
    2  learning something
    3  asking someone
    4  practicing
    5  arranging things

  Stop 2 now reads "Play one scale".

  Your sign for tomorrow:

      +--------------------+
      |   PLAY ONE SCALE   |
      +--------------------+

  That's a few minutes of practicing, on the way to "Play a gig". Ride 3 of
  4 is next.

  (map, story, help or quit)

  What's a stop on the way to "Play a gig"? Look for one that takes a few
  minutes.

  (Write it, or say did if you've arrived. Enter leaves it.)

  How long would that take?
    1  a few minutes
    2  about an hour
    3  most of a day
    4  days or weeks

  What kind of step is it? Press Enter if it's none of these.
    1  making something
    2  learning something
    3  asking someone
    4  practicing
    5  arranging things

  That's on the map as stop 3.

  (map, story, help or quit)

  See you down the road.

  ANYWHERE DOWN THE ROAD, 11 January 2027

  Good to see you again. The road has kept, and there's nothing to make up.

  Your sign from 8 January 2027:

      +--------------------+
      |   PLAY ONE SCALE   |
      +--------------------+

  That's a few minutes of practicing, on the way to "Play a gig". Ride 3 of
  4 is next.

  Did you get to "Play one scale"? Say yes, some if you moved part of the
  way, or no. Press Enter if you'd rather not say.

  That's ride 3 of 4 to "Play one scale".

  Your sign for tomorrow:

      +------------------+
      |   CALL A VENUE   |
      +------------------+

  That's a few minutes of asking someone, on the way to "Play a gig".

  (map, story, help or quit)

  Hop in! "Play one scale" is behind you.

  (map, story, help or quit)

  THE MAP. Each stop is on the way to the one that it's indented under.

  [ ] 1. Play a gig
    [x] 2. Play one scale (4 of 4 rides)
    [>] 3. Call a venue (a few minutes of asking someone)

  [>] on the sign, [x] reached, [-] dropped, [.] no longer needed

  (map, story, help or quit)

  See you down the road.

  THE ROAD SO FAR

  Week 1, from 4 January 2027: 2 rides, 3 waits

  On Monday you wrote "Play a gig" on a piece of cardboard, and walked out
  to the road. After that the traveler lent you the marker, and you wrote
  "Practice scales". Next you marked "Practice scales" for 5 rides. On
  Tuesday you marked "Practice scales" for 4 rides. On Wednesday you waited
  with "Practice scales", and shared a thermos with the traveler. On
  Thursday the traffic toward "Practice scales" was all going the other way.
  On Friday you held up "Practice scales" and watched the cars go by. Then
  you gave an old sign new words, "Play one scale". After that you picked
  out a nearer town, "Call a venue". The regular run to "Practice scales"
  gave you 2 rides. The week also had 2 quiet days of hills in the distance.

  Week 2, from 11 January 2027: 2 rides

  On Monday a nurse coming off shift dropped you at "Play one scale". The
  regular run to "Play one scale" gave you 1 ride.

  In all: 4 rides, 3 waits. The sign now reads "Call a venue".

