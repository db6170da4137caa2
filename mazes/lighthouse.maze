title The Kite and the Lighthouse
moves 7

# You can only carry one room at a time. But a room can hold another.
room beach
  start
  door tide: up, into the island and into the cove
  door swim: up and into the sea
  room boat
    door hatch: up
    door gangplank: up two rooms, into the lighthouse and into the stairs
  room kite
    door string: up two rooms and into the lamp
    door gust: up five rooms

room sea
  door wave: up and into the beach
  door whirlpool: through the eddy
  door eddy: through the whirlpool

room island
  room cove
    door dive: up two rooms and into the sea
  room lighthouse
    room stairs
      door tumble: up two rooms and into the cove
    room lamp
      treasure

solution Y2Fycnkga2l0ZSB0aHJvdWdoIGJvYXQKd2FsayBoYXRjaApjYXJyeSBib2F0IHRocm91Z2ggdGlkZQp3YWxrIGJvYXQKY2Fycnkga2l0ZSB0aHJvdWdoIGdhbmdwbGFuawp3YWxrIGtpdGUKd2FsayBzdHJpbmc=
