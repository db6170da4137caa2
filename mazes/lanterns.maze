title The Two Lanterns
moves 3

# The gate's directions visit a lantern on each post. But there's only one lantern.
room cottage
  start
  door path: up, into the woods and into the west-post
  door chimney: up two rooms
  room lantern

room woods
  room west-post
    door bridge: up and into the east-post
  room east-post
    door bridge: up and into the west-post
    door gate: into the lantern, up, through the bridge, into the lantern, up three, into the cave

room cave
  treasure

solution Y2FycnkgbGFudGVybiB0aHJvdWdoIHBhdGgKY29weSBsYW50ZXJuIHRocm91Z2ggYnJpZGdlCndhbGsgZ2F0ZQ==
