# Adapted Controller Reach

An HTTP service, on Postgres, that checks whether a limited range of motion can still play a game.
