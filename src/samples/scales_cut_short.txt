  ANYWHERE DOWN THE ROAD, 4 January 2027

  A fellow traveler sets down a pack beside you, and hands you a marker and
  a piece of cardboard. You can say help or quit at any time.

  Where do you hope to get to? It can be as far off as you like.

  That's on the map, and it's a long way. Drivers stop more for a nearer
  town.

  What's a stop on the way to "Play a gig"? Look for one that takes a few
  minutes.

  (Write it, or say did if you've arrived. Enter leaves it.)

  How long would that take?
    1  a few minutes
    2  about an hour
    3  most of a day
    4  days or weeks

  What kind of step is it? Press Enter if it's none of these.
    1  making something
    2  learning something
    3  asking someone
    4  practicing
    5  arranging things

  That's on the map as stop 2.

  Your sign for tomorrow:

      +---------------------+
      |   PRACTICE SCALES   |
      +---------------------+

  That's a few minutes of practicing, on the way to "Play a gig".

  (map, story, help or quit)

  How many rides should "Practice scales" take in all? Enter leaves it.

  Stop 2 is marked for 10 rides.

  Your sign for tomorrow:

      +---------------------+
      |   PRACTICE SCALES   |
      +---------------------+

  That's a few minutes of practicing, on the way to "Play a gig". Ride 1 of
  10 is next.

  (map, story, help or quit)

  That's ride 1 of 10 to "Practice scales".

  Your sign for tomorrow:

      +---------------------+
      |   PRACTICE SCALES   |
      +---------------------+

  That's a few minutes of practicing, on the way to "Play a gig". Ride 2 of
  10 is next.

  (map, story, help or quit)

  That's ride 2 of 10 to "Practice scales".

  Your sign for tomorrow:

      +---------------------+
      |   PRACTICE SCALES   |
      +---------------------+

  That's a few minutes of practicing, on the way to "Play a gig". Ride 3 of
  10 is next.

  (map, story, help or quit)

  How many rides should "Practice scales" take in all? Enter leaves it.

  Give me a number from 2 to 999, or say skip.

  How many rides should "Practice scales" take in all? Enter leaves it.

  Stop 2 is marked for 2 rides.

  "Practice scales" is behind you.

  What's a stop on the way to "Play a gig"? Look for one that takes about an
  hour. Lately, practicing gets you rides.

  (Write it, or say did if you've arrived. Enter leaves it.)

  Your sign for tomorrow:

      +----------------+
      |   PLAY A GIG   |
      +----------------+

  That's the destination itself.

  (map, story, help or quit)

  THE ROAD SO FAR

  Week 1, from 4 January 2027: 2 rides

  On Monday you wrote "Play a gig" on a piece of cardboard, and walked out
  to the road. After that the traveler lent you the marker, and you wrote
  "Practice scales". Next you marked "Practice scales" for 10 rides. Next
  you marked "Practice scales" for 2 rides. The regular run to "Practice
  scales" gave you 2 rides.

  In all: 2 rides. The sign now reads "Play a gig".

  (map, story, help or quit)

  Answer my question, or say one of these at any time:

    hope       write a new destination
    sign       show the sign
    map        show every stop, with its number
    story      retell the weeks so far
    pace       show what the journal has learned about you
    undo       take back your last change in this visit
    help       show this list
    quit       leave for today

  These are about stop N on the map. Leave N out for the one we're talking
  about.

    nearer N   write a nearer stop on the way to it
    road N     drop it, and take another road
    reword N   give it new words
    repeat N   say how many rides it takes
    did N      report that you got there
    pick N     put it on the sign
    drop N     let it go, with the stops that lead to it
    reopen N   take it up again

  (map, story, help or quit)

  See you down the road.

