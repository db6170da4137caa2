# The Maze of Moving Rooms

A puzzle built from real folders and relative links, where carrying a room somewhere else changes
where all its doors lead.
