  ANYWHERE DOWN THE ROAD, 6 January 2027

  Your sign from 5 January 2027:

      +--------------+
      |   SAVE $50   |
      +--------------+

  That's a few minutes of arranging things, on the way to "Bike".

  Did you get to "Save $50"? Say yes, some if you moved part of the way, or
  no. Press Enter if you'd rather not say.

  No ride, then. Turn the cardboard over, there's room on the back.

  What's a stop on the way to "Save $50"? Look for one that takes a few
  minutes.

  (Write it, or say road for another road, reword or did. Enter leaves it.)

  Your sign for tomorrow:

      +--------------+
      |   SAVE $50   |
      +--------------+

  That's a few minutes of arranging things, on the way to "Bike".

  (map, story, help or quit)

  THE MAP. Each stop is on the way to the one that it's indented under.

  [ ] 1. Bike
    [>] 2. Save $50 (a few minutes of arranging things)

  [>] on the sign, [x] reached, [-] dropped, [.] no longer needed

  (map, story, help or quit)

  See you down the road.

