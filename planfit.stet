// Replays a household's real usage through hundreds of phone plans at once.

pub module
