  ANYWHERE DOWN THE ROAD, 4 January 2027

  A fellow traveler sets down a pack beside you, and hands you a marker and
  a piece of cardboard. You can say help or quit at any time.

  Where do you hope to get to? It can be as far off as you like.

  That's on the map, and it's a long way. Drivers stop more for a nearer
  town.

  What's a stop on the way to "Gig"? Look for one that takes a few minutes.

  (Write it, or say did if you've arrived. Enter leaves it.)

  How long would that take?
    1  a few minutes
    2  about an hour
    3  most of a day
    4  days or weeks

  What kind of step is it? Press Enter if it's none of these.
    1  making something
    2  learning something
    3  asking someone
    4  practicing
    5  arranging things

  That's on the map as stop 2.

  Your sign for tomorrow:

      +------------------+
      |   BOOK A VENUE   |
      +------------------+

  That's a few minutes of practicing, on the way to "Gig".

  (map, story, help or quit)

  What's a stop on the way to "Gig"? Look for one that takes a few minutes.

  (Write it, or say did if you've arrived. Enter leaves it.)

  How long would that take?
    1  a few minutes
    2  about an hour
    3  most of a day
    4  days or weeks

  What kind of step is it? Press Enter if it's none of these.
    1  making something
    2  learning something
    3  asking someone
    4  practicing
    5  arranging things

  That's on the map as stop 3.

  (map, story, help or quit)

  What's a stop on the way to "Gig"? Look for one that takes a few minutes.

  (Write it, or say did if you've arrived. Enter leaves it.)

  How long would that take?
    1  a few minutes
    2  about an hour
    3  most of a day
    4  days or weeks

  What kind of step is it? Press Enter if it's none of these.
    1  making something
    2  learning something
    3  asking someone
    4  practicing
    5  arranging things

  That's on the map as stop 4.

  (map, story, help or quit)

  How many rides should "Scales" take in all? Enter leaves it.

  Stop 3 is marked for 30 rides.

  (map, story, help or quit)

  How many rides should "Chords" take in all? Enter leaves it.

  Stop 4 is marked for 30 rides.

  (map, story, help or quit)

  Your sign for tomorrow:

      +------------+
      |   CHORDS   |
      +------------+

  That's a few minutes of practicing, on the way to "Gig". Ride 1 of 30 is
  next.

  (map, story, help or quit)

  That's ride 1 of 30 to "Chords".

  Your sign for tomorrow:

      +------------+
      |   SCALES   |
      +------------+

  That's a few minutes of practicing, on the way to "Gig". Ride 1 of 30 is
  next.

  (map, story, help or quit)

  That's ride 1 of 30 to "Scales".

  Your sign for tomorrow:

      +------------------+
      |   BOOK A VENUE   |
      +------------------+

  That's a few minutes of practicing, on the way to "Gig".

  (map, story, help or quit)

  See you down the road.

  ANYWHERE DOWN THE ROAD, 5 January 2027

  Your sign from 4 January 2027:

      +------------------+
      |   BOOK A VENUE   |
      +------------------+

  That's a few minutes of practicing, on the way to "Gig".

  Did you get to "Book a venue"? Say yes, some if you moved part of the way,
  or no. Press Enter if you'd rather not say.

  How many rides should "Book a venue" take in all? Enter leaves it.

  Stop 2 is marked for 30 rides.

  Your sign from 4 January 2027:

      +------------------+
      |   BOOK A VENUE   |
      +------------------+

  That's a few minutes of practicing, on the way to "Gig". Ride 1 of 30 is
  next.

  Did you get to "Book a venue"? Say yes, some if you moved part of the way,
  or no. Press Enter if you'd rather not say.

  That's ride 1 of 30 to "Book a venue".

  Your sign for tomorrow:

      +------------+
      |   CHORDS   |
      +------------+

  That's a few minutes of practicing, on the way to "Gig". Ride 2 of 30 is
  next.

  (map, story, help or quit)

  That's ride 2 of 30 to "Chords".

  Your sign for tomorrow:

      +------------+
      |   SCALES   |
      +------------+

  That's a few minutes of practicing, on the way to "Gig". Ride 2 of 30 is
  next.

  (map, story, help or quit)

  That's ride 2 of 30 to "Scales".

  Your sign for tomorrow:

      +------------------+
      |   BOOK A VENUE   |
      +------------------+

  That's a few minutes of practicing, on the way to "Gig". Ride 2 of 30 is
  next.

  (map, story, help or quit)

  See you down the road.

