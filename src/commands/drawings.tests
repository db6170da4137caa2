// Drawings that the tests of several commands use.

// Its recorded solution doesn't win.
pub const long_way = """
  title The Long Way Round
  moves 5
  room house
    room bedroom
      start
      door window: up 2, into castle, into tower
      door skylight: up 3, into rooms, into castle, into garden
      room wardrobe
        door back: up 2, into garden
  room castle
    room tower
      door stairs: up, into hall
    room hall
      door arch: up, into yard
    room yard
      door gate: up, into garden
      door well: up 2, into cellar
    room garden
      treasure
  room cellar
  solution
    walk window

  """

pub const locked = """
  moves 1000000
  room hall
    start
    door out: up, into yard
  room yard
    door in: up, into hall
    door mirror: through mirror
  room vault
    treasure

  """

pub const attic = """
  title The Attic
  moves 3
  room house
    room attic
      start
      door ladder: up two rooms and into the yard
      room trunk
        door lid: up two rooms and into the shed
  room yard
    room shed
      treasure

  """

pub const attic_with_tin = attic.replace("door lid: up two rooms and into the shed", "room tin")

pub const toy_shop = """
  title The Toy Shop
  moves 2
  room shop
    start
    door street: up, into square
    door loft: up two rooms
    door mirror: through the mirror
    door spin: up, into shop
    room crate
      door hatch: up, into bank
  room square
    room bank
      treasure

  """
