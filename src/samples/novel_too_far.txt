  ANYWHERE DOWN THE ROAD, 5 January 2027

  Your sign from 4 January 2027:

      +-----------+
      |   NOVEL   |
      +-----------+

  That's the destination itself.

  Did you get to "Novel"? Say yes, some if you moved part of the way, or no.
  Press Enter if you'd rather not say.

  No ride, then. Turn the cardboard over, there's room on the back.

  What's a stop on the way to "Novel"? Look for one that takes a few
  minutes.

  (Write it, or say did if you've arrived. Enter leaves it.)

  Your sign for tomorrow:

      +------------+
      |   DRAWER   |
      +------------+

  That's a few minutes of arranging things, on the way to "Tidy".

  (map, story, help or quit)

  I don't know your pace yet. Until you report on a nearer stop, I'll favor
  small steps.

  (map, story, help or quit)

  See you down the road.

  ANYWHERE DOWN THE ROAD, 6 January 2027

  Your sign from 5 January 2027:

      +-----------+
      |   NOVEL   |
      +-----------+

  That's the destination itself.

  Did you get to "Novel"? Say yes, some if you moved part of the way, or no.
  Press Enter if you'd rather not say.

  Nobody stopped for that one. It may just be too far from here.

  What's a stop on the way to "Novel"? Look for one that takes a few
  minutes.

  (Write it, or say did if you've arrived. Enter leaves it.)

  Your sign for tomorrow:

      +------------+
      |   DRAWER   |
      +------------+

  That's a few minutes of arranging things, on the way to "Tidy".

  (map, story, help or quit)

  YOUR PACE, going by your latest reports (up to 30)

    a few minutes        1 wait
    arranging things     1 wait

  For the next step I'd aim at a few minutes.

  (map, story, help or quit)

  See you down the road.

