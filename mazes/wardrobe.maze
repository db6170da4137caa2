title The Wandering Wardrobe
moves 3

# The door at the back of the wardrobe looks for a garden that isn't there. Not yet.
room house
  room bedroom
    start
    door window: up two rooms, into the castle and into the tower
    door skylight: up three rooms
    door mirror: through the mirror
    room wardrobe
      door back: up two rooms and into the garden

room castle
  room tower
    door slide: up two rooms, into the house and into the bedroom
  room garden
    treasure
